// Proves that what the board sends one person, even a steward, doesn't depend on which aliases are
// anyone else's, on which households support a complaint, or on anyone's tally of posts. Nothing
// calls these. Each asks a query, changes those secrets, and asks again.
import server/backend { Now, ServerZone, Staff, User }
import server/members
import ./account
import ./board
import ./deadlines
import ./desk
import ./drafting { Draft }
import ./duplicates
import ./letter_writing
import ./letters
import ./people
import ./register
import ./removal
import ./roles { Role }
import ./state { State, Swap }
import ./support
import ./threads
import ./tower

// A refusal can give a secret away too.
type Outcome<T, E> = replied(T) | refused(E)

fn outcome<T, E>(ask: fn() -> T fails E) -> Outcome<T, E> {
  :replied(ask() catch failure { return :refused(failure) })
}

pub fn thread_keeps_secrets(
  edit db: State,
  user: User,
  number: Int,
  page: Int,
  swap: Swap,
) -> ProofOnly<Bool> fails nothing {
  proved require swap.keeps_totals(db)
  claim result

  before = outcome(() => threads.read(user, db, number, page: page))
  db.swap_secrets(swap)
  after = outcome(() => threads.read(user, db, number, page: page))
  proof_only(identical(before, after))
}

pub fn board_keeps_secrets(
  edit db: State,
  user: User,
  now: Now,
  zone: ServerZone,
  filter: board.Filter,
  swap: Swap,
) -> ProofOnly<Bool> fails nothing {
  proved require swap.keeps_totals(db)
  claim result

  before = outcome(() => board.list(user, db, now, zone, filter))
  db.swap_secrets(swap)
  after = outcome(() => board.list(user, db, now, zone, filter))
  proof_only(identical(before, after))
}

pub fn own_posts_and_support_keep_secrets(
  edit db: State,
  user: User,
  number: Int,
  swap: Swap,
) -> ProofOnly<Bool> fails nothing {
  proved require swap.keeps_totals(db)
  claim result

  if swap.person_id == user.id { return proof_only(true) }
  before = outcome(() => (removal.mine(user, db, number), support.is_mine(user, db, number)))
  db.swap_secrets(swap)
  after = outcome(() => (removal.mine(user, db, number), support.is_mine(user, db, number)))
  proof_only(identical(before, after))
}

pub fn warning_keeps_secrets(
  edit db: State,
  user: User,
  number: Int,
  position: Int,
  swap: Swap,
) -> ProofOnly<Bool> fails nothing {
  claim result

  if swap.person_id == user.id { return proof_only(true) }
  before = outcome(() => removal.would_expose(user, db, number, position))
  db.swap_secrets(swap)
  after = outcome(() => removal.would_expose(user, db, number, position))
  proof_only(identical(before, after))
}

pub fn desk_keeps_secrets(edit db: State, user: User, thread: Int?, swap: Swap) -> ProofOnly<Bool>
    fails nothing {
  proved require swap.keeps_totals(db)
  claim result

  if swap.person_id == user.id { return proof_only(true) }
  before = outcome(() => desk.open(user, db, thread))
  db.swap_secrets(swap)

  // The households that give cover come from the register alone.
  prove every alias: Size {
    identical(db.homes_behind(alias), (old db).homes_behind(alias))
      and identical(db.households_behind(alias), (old db).households_behind(alias))
  }

  after = outcome(() => desk.open(user, db, thread))
  proof_only(identical(before, after))
}

pub fn preview_keeps_secrets(
  edit db: State,
  staff: Staff,
  now: Now,
  zone: ServerZone,
  draft: Draft,
  swap: Swap,
) -> ProofOnly<Bool> fails nothing {
  proved require swap.keeps_totals(db)
  claim result

  before = outcome(() => letter_writing.preview(staff, db, now, zone, draft))
  db.swap_secrets(swap)
  after = outcome(() => letter_writing.preview(staff, db, now, zone, draft))
  proof_only(identical(before, after))
}

pub fn pair_keeps_secrets(
  edit db: State,
  staff: Staff,
  number: Int,
  main: Int,
  swap: Swap,
) -> ProofOnly<Bool> fails nothing {
  claim result

  before = outcome(() => duplicates.preview(staff, db, number, main))
  db.swap_secrets(swap)
  after = outcome(() => duplicates.preview(staff, db, number, main))
  proof_only(identical(before, after))
}

// The other queries have no business with the secrets at all, and these three proofs keep it so.
pub fn letters_keep_secrets(
  edit db: State,
  user: User,
  staff: Staff,
  now: Now,
  zone: ServerZone,
  number: Int,
  swap: Swap,
) -> ProofOnly<Bool> fails nothing {
  claim result

  before = (
    outcome(() => letters.read(user, db, number)),
    outcome(() => letters.list(user, db, page: number)),
    outcome(() => deadlines.read(user, db, now, zone, number)),
    outcome(() => letter_writing.start(staff, db)),
    outcome(() => letter_writing.subject(staff, db, number)),
  )
  db.swap_secrets(swap)
  after = (
    outcome(() => letters.read(user, db, number)),
    outcome(() => letters.list(user, db, page: number)),
    outcome(() => deadlines.read(user, db, now, zone, number)),
    outcome(() => letter_writing.start(staff, db)),
    outcome(() => letter_writing.subject(staff, db, number)),
  )
  proof_only(identical(before, after))
}

pub fn register_keeps_secrets(
  edit db: State,
  user: User,
  staff: Staff,
  page: Int,
  swap: Swap,
) -> ProofOnly<Bool> fails nothing {
  claim result

  before = (
    outcome(() => tower.homes(user, db)),
    outcome(() => tower.outline(user, db)),
    outcome(() => tower.agreement(user, db)),
    outcome(() => tower.history(user, db, page)),
    outcome(() => register.homes(staff, db)),
  )
  db.swap_secrets(swap)
  after = (
    outcome(() => tower.homes(user, db)),
    outcome(() => tower.outline(user, db)),
    outcome(() => tower.agreement(user, db)),
    outcome(() => tower.history(user, db, page)),
    outcome(() => register.homes(staff, db)),
  )
  proof_only(identical(before, after))
}

pub fn accounts_keep_secrets(
  edit db: State,
  user: User,
  staff: Staff,
  member: members.Member,
  swap: Swap,
) -> ProofOnly<Bool> fails nothing {
  claim result

  before = (
    outcome(() => account.me(user, db)),
    outcome(() => account.profile(user, db)),
    people.describe(staff, db, member),
  )
  db.swap_secrets(swap)
  after = (
    outcome(() => account.me(user, db)),
    outcome(() => account.profile(user, db)),
    people.describe(staff, db, member),
  )
  proof_only(identical(before, after))
}

// Nor is anything on the board, in a letter or in the register sent to someone who hasn't been let
// in.
pub fn outsiders_are_refused(
  db: State,
  user: User,
  now: Now,
  zone: ServerZone,
  filter: board.Filter,
  number: Int,
  position: Int,
  thread: Int?,
  page: Int,
) -> Bool fails nothing {
  claim result

  if user.role >= Role.steward.rank() or db.residents.has(user.id) { return true }
  outcome(() => board.list(user, db, now, zone, filter)) is :refused(_)
    and outcome(() => threads.read(user, db, number, page: page)) is :refused(_)
    and outcome(() => removal.mine(user, db, number)) is :refused(_)
    and outcome(() => removal.would_expose(user, db, number, position)) is :refused(_)
    and outcome(() => support.is_mine(user, db, number)) is :refused(_)
    and outcome(() => desk.open(user, db, thread)) is :refused(_)
    and outcome(() => deadlines.read(user, db, now, zone, number)) is :refused(_)
    and outcome(() => letters.read(user, db, number)) is :refused(_)
    and outcome(() => letters.list(user, db, page: page)) is :refused(_)
    and outcome(() => tower.homes(user, db)) is :refused(_)
    and outcome(() => tower.outline(user, db)) is :refused(_)
    and outcome(() => tower.agreement(user, db)) is :refused(_)
    and outcome(() => tower.history(user, db, page)) is :refused(_)
}
