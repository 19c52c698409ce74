// Who may see and do what. Queries and mutations start here, and don't test the user themselves.
import calls { CallError }
import server/backend { User }
import ./roles { Role }
import ./state { State }

// Someone who may read the board and the register. Only this module can make one, so a function
// that takes one can't be reached by a stranger.
pub check Reader { pub readonly id: Text }

pub fn is_steward(user: User) -> Bool { user.role >= Role.steward.rank() }

pub fn reader(db: State, user: User) -> Reader {
  claim succeeds == (user.role >= Role.steward.rank() or db.residents.row(user.id) is not none)
  claim if succeeds { result.id == user.id }

  if not (is_steward(user) or db.residents.has(user.id)) { fail not_let_in() }
  Reader { id: user.id }
}

fn not_let_in() -> CallError {
  calls.forbidden("A steward hasn't let you into a household yet.").with_code("not_let_in")
}
