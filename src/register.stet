// The steward's changes to the register of households.
import calls
import unicode
import server/backend { Staff }
import ../share/places { Apartment, Floor, Place, Stairwell }
import ./state { Household, State }

const max_households = 1_000

export mutation add(
  _: Staff,
  edit db: State,
  apartment: Apartment,
  floor: Floor,
  stairwell: Stairwell,
) {
  name = Apartment.of(Text(unicode.trim(apartment)))
    else fail calls.invalid("Name the apartment.", field: "apartment")
  id = unicode.name_key(name)
  if db.households.has(id) {
    fail calls.invalid("Apartment {name} is already in the register.", field: "apartment")
  }

  if db.households.size() >= max_households {
    fail calls.invalid("The register is full. It holds up to 1,000 households.")
  }

  place = Place { floor, stairwell: as_registered(db, stairwell) }
  db.households.insert(id, Household { apartment: name, place })
}

// Spells a stairwell as the register already does, so that "b" isn't a second one beside "B".
fn as_registered(db: State, typed: Stairwell) -> Stairwell {
  key = unicode.name_key(typed)
  for household in db.households.all().values() {
    if unicode.name_key(household.place.stairwell) == key { return household.place.stairwell }
  }

  Stairwell.of(Text(unicode.trim(typed)))
    else fail calls.invalid("Name the stairwell.", field: "stairwell")
}
