// The register, as every neighbor may see it.
import extra/text_order
import server/backend { User }
import ../share/places { Apartment, Place }
import ./access
import ./state { Household, State }

pub data Home { key id: Text, apartment: Apartment, place: Place, is_on_board: Bool }

// Lists the households from the lowest floor up.
export query homes(user: User, db: State) -> List<Home> {
  _ = access.reader(db, user)
  var listed = db.households.all().map(row => {
    (id, Household { apartment, place }) = (row.key(), row.value())
    Home { id, apartment, place, is_on_board: db.is_on_board(id) }
  })

  text_order.sort_by(edit listed, home => home.apartment)
  listed.sort_by(home => home.place.floor)
  listed
}
