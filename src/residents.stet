// Who lives where. A newcomer says which apartment is theirs, and a steward lets them in.
import calls { Seen }
import server/backend { Staff, Tx, User }
import ../share/places { Apartment }
import ./rows { Resident }
import ./state { State }

// Where someone was when a steward decided what to do with them.
pub data Lodging { person_id: Text, household_id: Text?, asked_for: Apartment? }

pub fn lodging_of(db: State, person_id: Str) -> Lodging {
  Lodging {
    person_id,
    household_id: db.residents.get(person_id)?.household_id,
    asked_for: db.requests.get(person_id),
  }
}

export mutation ask(user: User, edit db: State, apartment: Apartment) {
  if db.residents.has(user.id) { fail calls.invalid("You've already been let in.") }
  db.requests.put(user.id, apartment)
}

// Lets a newcomer into a household, or moves a neighbor to another.
export mutation place(
  _: Staff,
  edit db: State,
  edit tx: Tx,
  seen: Seen<Lodging>,
  household_id: Text,
) {
  id = seen.value.person_id
  member = tx.members.get(id) else fail calls.not_found("There's no such account.")
  if member.disabled {
    fail calls.invalid("That account is blocked. Unblock it first.")
  }

  seen.check_unchanged(lodging_of(db, id))
  household = db.households.get(household_id)
    else fail calls.invalid("That apartment isn't in the register.", field: "household_id")

  if db.residents.get(id)?.household_id == household_id { return }
  move_out(edit db, tx, id)
  db.residents.put(id, Resident { household_id, since: db.next_alias() })
  db.record(tx, "Someone was let into {household.apartment}.")
}

// Takes a neighbor off the board, or turns a newcomer away.
export mutation remove(_: Staff, edit db: State, edit tx: Tx, seen: Seen<Lodging>) {
  id = seen.value.person_id
  seen.check_unchanged(lodging_of(db, id))
  move_out(edit db, tx, id)
}

pub fn move_out(edit db: State, tx: Tx, person_id: Str) {
  db.requests.remove(person_id)
  resident = db.residents.get(person_id) else return
  db.residents.remove(person_id)
  db.record(tx, "Someone in {db.household_of(resident).apartment} left the board.")
}
