// What stewards do to other people's accounts. They can demote or block each other, but not
// themselves, so one is always left.
//
// Nothing here invites anyone or sets a password or an address, since whoever can do that can sign
// in as someone else, and find their aliases.
import fields
import server/backend { Staff, Tx }
import server/members
import ./account
import ./residents
import ./residents { Lodging }
import ./roles { Role }
import ./state { database, State }

// If the role went to whoever joined first, a stranger could take over a new server. If no steward
// can sign in, a new ADMIN_EMAIL adds another, who can then block the old ones.
pub fn add_first_steward() {
  members.add_admin_from_env_with(
    "ADMIN_EMAIL",
    "ADMIN_PASSWORD",
    database,
    Role.steward.rank(),
    (draft, steward) => { draft.state.names.insert(steward.id, "Steward") },
  )
}

// `apartment` is "" for someone who isn't in a household.
pub data Person {
  key id: Text,
  name: Text,
  email: Text,
  apartment: Text,
  lodging: Lodging,
  is_blocked: Bool,
  is_me: Bool,
}

pub Person is fields.Fields

export query list(steward: Staff) -> List<Person> {
  db = database.state()
  database.members().list().items.map(member => describe(steward, db, member))
}

pub fn describe(steward: Staff, db: State, member: members.Member) -> Person {
  lodging = residents.lodging_of(db, member)
  Person {
    id: member.id,
    name: account.name_of(db, member.id),
    email: member.name,
    apartment: db.households.get(lodging.household_id else "")?.apartment else "",
    lodging,
    is_blocked: member.disabled,
    is_me: member.id == steward.id,
  }
}

export mutation set_role(steward: Staff, edit db: State, edit tx: Tx, id: Text, role: Role) {
  // If a total changed, the steward would learn that this person had supported the complaint.
  claim identical(db, old db)

  members.set_role(edit tx, id, role.rank(), members.as_staff(steward), database)
}

// Someone who is blocked is signed out, and can't sign in. They also leave their household, since
// they could no longer be the writer of anything.
export mutation set_blocked(
  steward: Staff,
  edit db: State,
  edit tx: Tx,
  id: Text,
  is_blocked: Bool,
) {
  if is_blocked {
    members.disable(edit tx, id, members.as_staff(steward), database)
    residents.move_out(edit db, tx, id)
  } else {
    members.enable(edit tx, id, members.as_staff(steward), database)
  }
}
