// The register, as every neighbor may see it.
import fields
import extra/text_order
import server/backend { User }
import ../share/agreement { Agreement }
import ../share/bylines { Floors }
import ../share/places
import ../share/places { Apartment, Place }
import ./access
import ./paging
import ./rows { Household }
import ./state { State }

pub data Home { key id: Text, apartment: Apartment, place: Place, is_on_board: Bool }

pub Home is fields.Fields

pub fn home(db: State, id: Str, household: Household) -> Home {
  Home {
    id,
    apartment: household.apartment,
    place: household.place,
    is_on_board: db.is_on_board(id),
  }
}

// Lists the households from the lowest floor up.
pub fn list_homes(db: State) -> List<Home> {
  var listed = db.households.all().map(row => home(db, row.key(), row.value()))
  text_order.sort_by(edit listed, it => it.apartment)
  listed.sort_by(it => it.place.floor)
  listed
}

export query homes(user: User, db: State) -> List<Home> {
  _ = access.reader(db, user)
  list_homes(db)
}

// The tower's shape, which is enough to draw a thumbnail of it.
pub data Outline { floors: Floors, stairwells: List<Text> }

export query outline(user: User, db: State) -> Outline {
  _ = access.reader(db, user)
  households = db.households.all().values()
  Outline { floors: db.floors(), stairwells: places.stairwells(households.map(it => it.place)) }
}

export query agreement(user: User, db: State) -> Agreement {
  _ = access.reader(db, user)
  db.agreement()
}

pub data Change { key number: Int, at: Moment, text: Text }
pub data History { changes: List<Change>, page: Size, page_count: Size }

// Gives the latest changes first.
export query history(user: User, db: State, page: Int) -> History {
  _ = access.reader(db, user)
  total = db.history.size()
  shown = paging.page(page, total, 10)
  rows = db.history.all().from(total - shown.end).before(total - shown.start).reversed()
  changes =
    rows.map(row => Change { number: row.key(), at: row.value().at, text: row.value().text })
  History { changes, page: shown.number, page_count: shown.count }
}
