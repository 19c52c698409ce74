// Who may see and do what. Queries and mutations start here, and don't test the user themselves.
import calls { CallError }
import server/backend { Staff, User }
import ../share/complaints
import ../share/places { Place }
import ./roles { Role }
import ./rows { Post, Thread }
import ./state { State }

// Someone who may read the board and the register. Only this module can make one, so a function
// that takes one can't be reached by a stranger.
pub check Reader { pub readonly id: Text }

// Someone who lives in the tower, and so may write and give support. They've lived at `home` since
// the alias with the number `since`.
pub check Neighbor {
  pub readonly reader: Reader,
  pub readonly household_id: Text,
  pub readonly home: Place,
  pub readonly since: Size,
}

pub fn is_steward(user: User) -> Bool { user.role >= Role.steward.rank() }

pub fn is_only_a_steward(db: State, user: User) -> Bool {
  is_steward(user) and not db.residents.has(user.id)
}

pub fn reader(db: State, user: User) -> Reader {
  claim succeeds == (user.role >= Role.steward.rank() or db.residents.row(user.id) is not none)
  claim if succeeds { result.id == user.id }

  if not (is_steward(user) or db.residents.has(user.id)) { fail not_let_in() }
  Reader { id: user.id }
}

pub fn steward(staff: Staff) -> Reader { Reader { id: staff.id } }

pub fn neighbor(db: State, user: User) -> Neighbor {
  resident = db.residents.get(user.id) else fail not_let_in()
  household = db.household_of(resident)
  Neighbor {
    reader: Reader { id: user.id },
    household_id: resident.household_id,
    home: household.place,
    since: max(resident.since, household.since),
  }
}

// A neighbor who may add support, which a steward may not. A press that doesn't raise a total shows
// that the household has pressed already, and a steward can put their own account in any household,
// or anyone in theirs.
pub fn supporter(db: State, user: User) -> Neighbor {
  if is_steward(user) { fail calls.forbidden(complaints.why_stewards_add_no_support) }
  neighbor(db, user)
}

pub fn thread(db: State, _reader: Reader, number: Int) -> Thread {
  db.threads.get(number) else fail calls.not_found("There's no complaint with that number.")
}

// Refuses a thread unless `Thread.takes_more`, and says why.
pub fn thread_taking_more(db: State, reader: Reader, number: Int) -> Thread {
  found = thread(db, reader, number)
  if found.title is none {
    fail calls.invalid("That complaint has been removed, so nothing can be added to it.")
  }

  if found.same_as is some(main) {
    fail calls.invalid("That complaint is the same as No. {main}, so nothing can be added to it.")
  }

  found
}

pub fn post(db: State, _reader: Reader, number: Int, position: Int) -> Post {
  db.posts.get((number, position)) else fail calls.not_found("There's no such post.")
}

pub fn own_post(db: State, reader: Reader, number: Int, position: Int) -> Post {
  found = post(db, reader, number, position)
  if not state.is_signed_by(found, db.held_by(reader, number)) {
    fail calls.forbidden("You can only withdraw your own posts.")
  }

  found
}

fn not_let_in() -> CallError {
  calls.forbidden("A steward hasn't let you into a household yet.").with_code("not_let_in")
}
