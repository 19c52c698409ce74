// The register, as every neighbor may see it.
import fields
import extra/text_order
import server/backend { User }
import ../share/places { Apartment, Place }
import ./access
import ./state { Household, State }

pub data Home { key id: Text, apartment: Apartment, place: Place, is_on_board: Bool }

pub Home is fields.Fields

pub fn home(db: State, id: Str, household: Household) -> Home {
  Home {
    id,
    apartment: household.apartment,
    place: household.place,
    is_on_board: db.is_on_board(id),
  }
}

// Lists the households from the lowest floor up.
pub fn list_homes(db: State) -> List<Home> {
  var listed = db.households.all().map(row => home(db, row.key(), row.value()))
  text_order.sort_by(edit listed, it => it.apartment)
  listed.sort_by(it => it.place.floor)
  listed
}

export query homes(user: User, db: State) -> List<Home> {
  _ = access.reader(db, user)
  list_homes(db)
}
