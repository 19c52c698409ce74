// The steward's changes to the register of households.
import calls { Edit, Seen }
import unicode
import server/backend { Staff, Tx }
import ../share/agreement { Agreement }
import ../share/places
import ../share/places { Apartment, Floor, Place, Stairwell }
import ./rows { Household }
import ./state { State }
import ./tower
import ./tower { Home }

const max_households = 1_000

pub type PerLanding = Int where 1 <= it <= 12, "Enter a number from 1 to 12."

export query homes(_: Staff, db: State) -> List<Home> { tower.list_homes(db) }

export mutation add(
  _: Staff,
  edit db: State,
  edit tx: Tx,
  apartment: Apartment,
  floor: Floor,
  stairwell: Stairwell,
) {
  place = Place { floor, stairwell: as_registered(db, stairwell) }
  enter(edit db, apartment, place)
  db.record(tx, "{unicode.trim(apartment)} was added on {place.label()}.")
}

// Adds whole floors that are laid out alike. `stairwells` has commas between its names. Floor 7's
// apartments are called 701, 702 and so on, and the ground floor's G01.
export mutation add_floors(
  _: Staff,
  edit db: State,
  edit tx: Tx,
  lowest: Floor,
  highest: Floor,
  stairwells: Text,
  per_landing: PerLanding,
) {
  if highest < lowest {
    fail calls.invalid("That's below the lowest floor.", field: "highest")
  }

  names = read_stairwells(db, stairwells)
  for floor in lowest..=highest {
    prefix: Text = if floor == 0 { "G" } else { "{floor}" }
    for index in 0..names.size * per_landing {
      place = Place { floor, stairwell: names[index / per_landing] }
      enter(edit db, "{prefix}{(index + 1).zero_pad(2)}", place)
    }
  }

  added = (highest - lowest + 1) * names.size * per_landing
  subject = added.with_noun("household was", "households were")
  db.record(tx, "{subject} added on {places.floors_label(lowest, highest)}.")
}

// Mends a floor or a stairwell that was entered wrongly.
export mutation correct(
  _: Staff,
  edit db: State,
  edit tx: Tx,
  id: Text,
  change: Edit<Place>,
) -> Place {
  saved = find(db, id)
  typed = change.over(saved.place)
  place = Place { floor: typed.floor, stairwell: as_registered(db, typed.stairwell) }
  if place == saved.place { return place }
  db.households.put(id, Household { ..saved, place, since: db.next_alias() })
  db.record(tx, "{saved.apartment} was corrected from {saved.place.label()} to {place.label()}.")
  place
}

export mutation remove(_: Staff, edit db: State, edit tx: Tx, seen: Seen<Home>) {
  id = seen.value.id
  saved = find(db, id)
  seen.check_unchanged(tower.home(db, id, saved))
  if db.is_on_board(id) {
    fail calls.invalid("Someone in {saved.apartment} is on the board. Move them out first.")
  }

  db.households.remove(id)
  db.record(tx, "{saved.apartment} was removed.")
}

export mutation agree(_: Staff, edit db: State, edit tx: Tx, change: Edit<Agreement>) -> Agreement {
  earlier = db.agreement()
  agreed = change.over(earlier)
  if agreed == earlier { return agreed }
  (db.agreed_households, db.band_floors) = (agreed.households, agreed.band_floors)
  terms = "{agreed.households} households, and a band is {agreed.band_floors} floors"
  db.record(
    tx,
    "A byline must now fit {terms}. It was {earlier.households} and {earlier.band_floors}.",
  )
  agreed
}

fn find(db: State, id: Str) -> Household {
  db.households.get(id) else fail calls.not_found("That apartment isn't in the register.")
}

fn enter(edit db: State, typed: Str, place: Place) {
  apartment = Apartment.of(Text(unicode.trim(typed))) else fail calls.invalid("Name the apartment.")
  id = unicode.name_key(apartment)
  if db.households.has(id) {
    fail calls.invalid("Apartment {apartment} is already in the register.")
  }

  if db.households.size() >= max_households {
    fail calls.invalid("The register holds up to 1,000 households.")
  }

  db.households.insert(id, Household { apartment, place, since: db.next_alias() })
}

fn read_stairwells(db: State, list: Str) -> List<Stairwell> {
  var names = List<Stairwell>()
  for typed in list.split(',') {
    name = Stairwell.of(Text(unicode.trim(typed))) else fail calls.invalid(
      "Give each a name of up to 12 characters, as in A, B.",
      field: "stairwells",
    )

    if names.size >= 8 or names.any(other => unicode.name_key(other) == unicode.name_key(name)) {
      fail calls.invalid("Name up to 8 stairwells, once each.", field: "stairwells")
    }

    names.push(as_registered(db, name))
  }

  names
}

// Spells a stairwell as the register already does, so that "b" isn't a second one beside "B".
fn as_registered(db: State, typed: Stairwell) -> Stairwell {
  key = unicode.name_key(typed)
  for household in db.households.all().values() {
    if unicode.name_key(household.place.stairwell) == key { return household.place.stairwell }
  }

  Stairwell.of(Text(unicode.trim(typed))) else fail calls.invalid("Name the stairwell.")
}
