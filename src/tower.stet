// The register, as every neighbor may see it.
import extra/text_order
import server/backend { User }
import ../share/places { Apartment, Place }
import ./state { State }

pub data Home { key id: Text, apartment: Apartment, place: Place }

// Lists the households from the lowest floor up.
export query homes(_: User, db: State) -> List<Home> {
  var listed = db.households.all().map(row => {
    household = row.value()
    Home { id: row.key(), apartment: household.apartment, place: household.place }
  })

  text_order.sort_by(edit listed, home => home.apartment)
  listed.sort_by(home => home.place.floor)
  listed
}
