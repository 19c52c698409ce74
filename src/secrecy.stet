// Proves that what the board sends one person, even a steward, doesn't depend on which aliases are
// anyone else's. Nothing calls these. Each asks a query, changes someone else's secrets, and asks
// again.
import server/backend { User }
import ./board
import ./desk
import ./removal
import ./state { State, Swap }
import ./support
import ./threads

// A refusal can give a secret away too.
type Outcome<T, E> = replied(T) | refused(E)

fn outcome<T, E>(ask: fn() -> T fails E) -> Outcome<T, E> {
  :replied(ask() catch failure { return :refused(failure) })
}

pub fn thread_keeps_secrets(edit db: State, user: User, number: Int, swap: Swap) -> ProofOnly<Bool>
    fails nothing {
  claim result

  before = outcome(() => threads.read(user, db, number))
  db.swap_secrets(swap)
  after = outcome(() => threads.read(user, db, number))
  proof_only(identical(before, after))
}

pub fn board_keeps_secrets(
  edit db: State,
  user: User,
  filter: board.Filter,
  swap: Swap,
) -> ProofOnly<Bool> fails nothing {
  claim result

  before = outcome(() => board.list(user, db, filter))
  db.swap_secrets(swap)
  after = outcome(() => board.list(user, db, filter))
  proof_only(identical(before, after))
}

pub fn marks_keep_secrets(edit db: State, user: User, number: Int, swap: Swap) -> ProofOnly<Bool>
    fails nothing {
  claim result

  if swap.person_id == user.id { return proof_only(true) }
  before = outcome(() => (removal.mine(user, db, number), support.is_mine(user, db, number)))
  db.swap_secrets(swap)
  after = outcome(() => (removal.mine(user, db, number), support.is_mine(user, db, number)))
  proof_only(identical(before, after))
}

pub fn desk_keeps_secrets(edit db: State, user: User, thread: Int?, swap: Swap) -> ProofOnly<Bool>
    fails nothing {
  claim result

  if swap.person_id == user.id { return proof_only(true) }
  before = outcome(() => desk.open(user, db, thread))
  db.swap_secrets(swap)
  after = outcome(() => desk.open(user, db, thread))
  proof_only(identical(before, after))
}
