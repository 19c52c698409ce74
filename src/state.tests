// These tests break each rule in `State.rules` on purpose. The mutations never do, so nothing else
// would notice if a rule were weakened or removed.

import time
import ../share/complaints { Title, Words }
import ./rows { Signature }

fn household(apartment: Apartment, floor: Int, stairwell: Str = "A") -> Household {
  Household { apartment, place: Place { floor, stairwell }, since: 0 }
}

const on_floor_2 = Byline { floors: Floors { low: 2, high: 2 } }
const in_stairwell_a = Byline { stairwell: "A" }

// Three households have to fit. Ann, Bo and Cy are on floor 2, and all but Cy are in stairwell A,
// as Di is. Nobody lives in 101. Ann has begun thread 1 as alias 0, "on floor 2".
fn sample_state() -> State {
  var sample = State { agreed_households: 3 }
  sample.households.insert("101", household("101", 1))
  for (id, floor, stairwell) in [("ann", 2, "A"), ("bo", 2, "A"), ("cy", 2, "B"), ("di", 1, "A")] {
    sample.households.insert(id, household(id, floor, stairwell))
    sample.residents.insert(id, Resident { household_id: id, since: 0 })
  }

  sample.history.insert(0, RegisterChange { at: Moment.epoch(), text: "101 was added." })
  sample.threads.insert(1, Thread {
    title: "No heat",
    topic: :heating,
    status: :raised,
    active_on: some_day,
  })

  sample.aliases.insert(0, Alias { thread: 1, shown: on_floor_2, first_post: 0 })
  sample.holders.insert(("ann", 1), Held { current: 0, retired: [] })
  sample.posts.insert((1, 0), post(0, on_floor_2, 3))
  sample
}

const some_day = time.date(Moment.epoch())

fn post(alias: Size, byline: Byline, households: Size) -> Post {
  Post {
    day: some_day,
    signature: Signature { alias, byline, households },
    new_status: none,
    words: :written("It's cold."),
  }
}

// Returns whether the rules let `user_id` make this edit.
fn is_allowed(user_id: Str, role: Int = 0, make_edit: fn(edit State)) -> Bool {
  before = sample_state()
  var after = copy before, tx = saved_state.fake_tx(user_id, Moment.epoch(), role)
  make_edit(edit after)
  saved_state.run_rules(before, after, edit tx)
  tx.broken_rule is none
}

test "nobody sets someone else's name" {
  expect is_allowed("ann", current => current.names.put("ann", "Ann"))
  expect not is_allowed("bo", current => current.names.put("ann", "Ann"))
  expect not is_allowed("bo", Role.steward.rank(), current => current.names.put("ann", "Ann"))
}

// Like `is_allowed`, but adds a line to the register's history as well.
fn is_allowed_on_record(role: Role, make_edit: fn(edit State)) -> Bool {
  is_allowed("sam", role.rank(), db => {
    make_edit(edit db)
    db.history.insert(1, RegisterChange { at: Moment.epoch(), text: "Something changed." })
  })
}

type RegisterEdit = add | correct | remove | let_in | move_out | agree

fn apply(edit db: State, change: RegisterEdit) {
  match change {
    :add => db.households.put("102", household("102", 1))
    :correct => db.households.put("101", household("101", 2))
    :remove => db.households.remove("101")
    :let_in => db.residents.put("sam", Resident { household_id: "101", since: 0 })
    :move_out => db.residents.remove("bo")
    :agree => db.agreed_households = 4
  }
}

test "only a steward changes the register, and only on the record" {
  for change in RegisterEdit.all {
    expect is_allowed_on_record(:steward, db => apply(edit db, change))
    expect not is_allowed_on_record(:tenant, db => apply(edit db, change))
    expect not is_allowed("sam", Role.steward.rank(), db => apply(edit db, change))
  }
}

test "the register's history is never rewritten" {
  rewritten = RegisterChange { at: Moment.epoch(), text: "Nothing happened." }
  expect not is_allowed_on_record(:steward, db => db.history.put(0, rewritten))
  expect not is_allowed_on_record(:steward, db => db.history.remove(0))
}

test "nobody asks to be let in for someone else" {
  expect is_allowed("ann", db => db.requests.put("ann", "101"))
  expect not is_allowed("sam", each(0, Role.steward.rank()), db => db.requests.put("ann", "101"))
}

test "every neighbor's household is in the register" {
  expect not is_allowed_on_record(:steward, db => db.households.remove("bo"))
  expect not is_allowed_on_record(:steward, db => db.residents.put("ann", Resident {
    household_id: "9",
    since: 0,
  }))
}

// Adds a reply to thread 1 under a new alias, with none of the mutations' checks.
fn join_in(edit db: State, user_id: Str, byline: Byline, households: Size) {
  db.aliases.put(1, Alias { thread: 1, shown: byline, first_post: 1 })
  db.holders.put((user_id, 1), Held { current: 1, retired: [] })
  db.posts.put((1, 1), post(1, byline, households))
}

const too_narrow = Byline { ..on_floor_2, stairwell: "A" }

test "a byline fits enough households, and says truly how many" {
  expect is_allowed("bo", db => join_in(edit db, "bo", in_stairwell_a, 3))
  expect not is_allowed("bo", db => join_in(edit db, "bo", in_stairwell_a, 4))
  expect not is_allowed("bo", db => join_in(edit db, "bo", too_narrow, each(2, 3)))
}

test "an alias's bylines are taken together" {
  expect is_allowed("ann", db => db.posts.put((1, 1), post(0, Byline {}, 3)))
  (shown, households) = each((on_floor_2, 3), (in_stairwell_a, 3), (too_narrow, 2))
  expect not is_allowed("ann", db => {
    db.aliases.put(0, Alias { thread: 1, shown, first_post: 0 })
    db.posts.put((1, 1), post(0, in_stairwell_a, households))
  })
}

test "a byline is a neighbor's, and is true of their home" {
  expect not is_allowed("cy", db => join_in(edit db, "cy", in_stairwell_a, 3))
  expect not is_allowed("sam", Role.steward.rank(), db => join_in(edit db, "sam", Byline {}, 4))
}

test "an alias belongs to one person and one thread" {
  anns_alias = Held { current: 0, retired: [] }
  expect not is_allowed("bo", db => db.posts.put((1, 1), post(0, on_floor_2, 3)))
  expect not is_allowed("bo", db => db.holders.put(("bo", 1), anns_alias))
  expect not is_allowed("ann", db => db.holders.put(("ann", 2), anns_alias))
  expect not is_allowed("ann", db => db.posts.put((2, 0), post(0, on_floor_2, 3)))
  expect not is_allowed("bo", db => {
    join_in(edit db, "bo", on_floor_2, 3)
    db.holders.put(("bo", 1), Held { current: 1, retired: [0] })
  })
}

test "an alias is named after its first post, and keeps that name" {
  for first_post in [none, some(0), some(1), some(2)] {
    expect (first_post == 1) == is_allowed("bo", db => {
      join_in(edit db, "bo", on_floor_2, 3)
      db.aliases.put(1, Alias { thread: 1, shown: on_floor_2, first_post })
    })
  }

  (thread, first_post) = each((2, some(0)), (1, some(1)), (1, none))
  expect not is_allowed("ann", db => db.aliases.put(0, Alias {
    thread,
    shown: on_floor_2,
    first_post,
  }))
}

test "nobody rewrites a post" {
  (user_id, role) = each(("ann", 0), ("sam", Role.steward.rank()))
  title: Title? = each(none, some("All is well"))
  expect not is_allowed(user_id, role, db => db.posts.remove((1, 0)))
  expect not is_allowed(user_id, role, db => {
    db.posts.put((1, 0), Post { ..post(0, on_floor_2, 3), words: :written("It's fine.") })
  })

  expect not is_allowed(user_id, role, db => {
    _ = db.threads.update(1, thread => { thread.title = title })
  })
}

// Records support for thread 1, with none of the mutation's checks.
fn force_support(edit db: State, backer: Str, household_id: Str) {
  db.backings.put((backer, 1), Backing { thread: 1, household_id })
  db.support.put((1, household_id), 1)
}

test "a neighbor gives only their own support, from their own household" {
  expect is_allowed("bo", db => force_support(edit db, "bo", "bo"))
  expect not is_allowed("bo", db => force_support(edit db, "cy", each("bo", "cy")))
  expect not is_allowed("bo", db => force_support(edit db, "bo", "101"))
  expect not is_allowed("sam", db => force_support(edit db, "sam", "101"))
}

test "a household counts only while someone in it supports" {
  expect not is_allowed("bo", db => db.support.put((1, "101"), 1))
  expect not is_allowed("bo", db => {
    force_support(edit db, "bo", "bo")
    db.support.put((1, "cy"), 1)
  })
}

test "only a steward posts an update or closes a complaint" {
  update = Post { ..post(0, on_floor_2, 3), signature: none }
  for (role, may) in [(Role.steward, true), (Role.tenant, false)] {
    expect is_allowed("ann", role.rank(), db => db.posts.put((1, 1), update)) == may
    expect may == is_allowed("ann", role.rank(), db => {
      _ = db.threads.update(1, thread => { thread.status = :fixed })
    })
  }
}

test "only its writer withdraws a post, only a steward takes one down, and its byline stays" {
  (user_id, role, words, may) = each(
    ("ann", Role.tenant, Words.withdrawn, true),
    ("bo", Role.tenant, Words.withdrawn, false),
    ("sam", Role.steward, Words.withdrawn, false),
    ("sam", Role.steward, Words.taken_down("Rude."), true),
    ("ann", Role.tenant, Words.taken_down("Rude."), false),
  )
  (emptied, resigned) =
    (Post { ..post(0, on_floor_2, 3), words }, Post { ..post(0, Byline {}, 3), words })
  expect is_allowed(user_id, role.rank(), db => db.posts.put((1, 0), emptied)) == may
  expect not is_allowed(user_id, role.rank(), db => db.posts.put((1, 0), resigned))
}
