// Who lives where. A newcomer says which apartment is theirs, and a steward lets them in.
import calls { Seen }
import server/backend { Staff, Tx, User }
import server/members
import ../share/places { Apartment }
import ./roles
import ./roles { Role }
import ./rows { Resident }
import ./state { database, State }

// Where someone was when a steward decided what to do with them. Their role is part of it, since
// moving out ends that.
pub data Lodging { person_id: Text, household_id: Text?, asked_for: Apartment?, role: Role }

pub fn lodging_of(db: State, member: members.Member) -> Lodging {
  Lodging {
    person_id: member.id,
    household_id: db.residents.get(member.id)?.household_id,
    asked_for: db.requests.get(member.id),
    role: roles.with_rank(member.role),
  }
}

export mutation ask(user: User, edit db: State, apartment: Apartment) {
  if db.residents.has(user.id) { fail calls.invalid("You've already been let in.") }
  db.requests.put(user.id, apartment)
}

// Lets a newcomer into a household, or moves a neighbor to another.
export mutation place(
  _: Staff,
  edit db: State,
  edit tx: Tx,
  seen: Seen<Lodging>,
  household_id: Text,
) {
  id = seen.value.person_id
  member = member_of(tx, id)
  if member.disabled {
    fail calls.invalid("That account is blocked. Unblock it first.")
  }

  seen.check_unchanged(lodging_of(db, member))
  household = db.households.get(household_id)
    else fail calls.invalid("That apartment isn't in the register.", field: "household_id")

  if db.residents.get(id)?.household_id == household_id { return }
  move_out(edit db, tx, id)
  db.residents.put(id, Resident { household_id, since: db.next_alias() })
  db.record(tx, "Someone was let into {household.apartment}.")
}

// Takes a neighbor off the board, or turns a newcomer away. A steward needs no household to read
// the board, so one who is moved out stops being a steward. One who moves themselves out doesn't,
// so that one is always left.
export mutation remove(steward: Staff, edit db: State, edit tx: Tx, seen: Seen<Lodging>) {
  id = seen.value.person_id
  lodging = lodging_of(db, member_of(tx, id))
  seen.check_unchanged(lodging)
  if lodging.role is :steward and db.residents.has(id) and id != tx.user_id {
    members.set_role(edit tx, id, Role.tenant.rank(), members.as_staff(steward), database)
  }

  move_out(edit db, tx, id)
}

fn member_of(tx: Tx, id: Str) -> members.Member {
  tx.members.get(id) else fail calls.not_found("There's no such account.")
}

pub fn move_out(edit db: State, tx: Tx, person_id: Str) {
  db.requests.remove(person_id)
  resident = db.residents.get(person_id) else return
  db.residents.remove(person_id)
  db.record(tx, "Someone in {db.household_of(resident).apartment} left the board.")
}
