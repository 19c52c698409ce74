// These tests break each rule in `State.rules` on purpose. The mutations never do, so nothing else
// would notice if a rule were weakened or removed. They have the same headings as rules.stet.

import ../share/complaints { Status, Title, Words }
import ../share/landlord_letters { Contents, Item }
import ./rows { SavedLetter, Signature }

fn household(apartment: Apartment, floor: Int, stairwell: Str = "A", since: Size = 0) -> Household {
  Household { apartment, place: Place { floor, stairwell }, since }
}

const on_floor_2 = Byline { floors: Floors { low: 2, high: 2 } }
const in_stairwell_a = Byline { stairwell: "A" }

// Three households have to fit. Ann, Bo and Cy are on floor 2, and all but Cy are in stairwell A,
// as Di is. Nobody lives in 101. Ann has begun thread 1 as alias 0, "on floor 2".
fn sample_state() -> State {
  var sample = State { agreed_households: 3 }
  sample.households.insert("101", household("101", 1))
  for (id, floor, stairwell) in [("ann", 2, "A"), ("bo", 2, "A"), ("cy", 2, "B"), ("di", 1, "A")] {
    sample.households.insert(id, household(id, floor, stairwell))
    sample.residents.insert(id, Resident { household_id: id, since: 0 })
  }

  sample.history.insert(0, RegisterChange { at: Moment.epoch(), text: "101 was added." })
  sample.threads.insert(1, Thread {
    title: "No heat",
    topic: :heating,
    status: :raised,
    active_on: some_day,
  })

  sample.aliases.insert(0, Alias { thread: 1, shown: on_floor_2, first_post: 0 })
  sample.holders.insert(("ann", 1), Held { current: 0, retired: [] })
  sample.posts.insert((1, 0), post(0, on_floor_2, 3))
  sample
}

const some_day = time.date(Moment.epoch())

fn post(alias: Size, byline: Byline, households: Size) -> Post {
  Post {
    day: some_day,
    signature: Signature { alias, byline, households },
    new_status: none,
    words: :written("It's cold."),
  }
}

// Returns the name of the first rule that `user_id` would break by making this edit. The tests say
// which they expect, or a second rule could hide that the first had been weakened.
fn verdict(user_id: Str, role: Role = :tenant, make_edit: fn(edit State)) -> Text {
  verdict_from(sample_state(), user_id, role, make_edit)
}

fn verdict_from(before: State, user_id: Str, role: Role, make_edit: fn(edit State)) -> Text {
  var after = copy before, tx = saved_state.fake_tx(user_id, Moment.epoch(), role.rank())
  make_edit(edit after)
  saved_state.run_rules(before, after, edit tx)
  if tx.broken_rule is some(rule) { rule.text() } else { allowed }
}

const allowed = "allowed"

// ## Accounts

test "nobody sets someone else's name" {
  expect verdict("ann", db => db.names.put("ann", "Ann")) == allowed
  expect verdict("bo", each(Role.tenant, Role.steward), db => db.names.put("ann", "Ann"))
    == "nobody sets someone else's name"
}

test "nobody asks to be let in for someone else" {
  expect verdict("ann", db => db.requests.put("ann", "101")) == allowed
  expect verdict("sam", each(Role.tenant, Role.steward), db => db.requests.put("ann", "101"))
    == "nobody asks to be let in for someone else"
}

// ## The register

// Like `verdict`, but adds a line to the register's history as well.
fn verdict_on_record(role: Role, make_edit: fn(edit State)) -> Text {
  verdict("sam", role, db => {
    make_edit(edit db)
    add_to_history(edit db)
  })
}

fn add_to_history(edit db: State) {
  db.history.insert(1, RegisterChange { at: Moment.epoch(), text: "Something changed." })
}

type RegisterEdit = add | correct | remove | let_in | move | move_out | agree

fn apply(edit db: State, change: RegisterEdit, since: Size = 1) {
  match change {
    :add => db.households.put("102", household("102", 1, since: since))
    :correct => db.households.put("101", household("101", 2, since: since))
    :remove => db.households.remove("101")
    :let_in => db.residents.put("sam", Resident { household_id: "101", since })
    :move => db.residents.put("bo", Resident { household_id: "101", since })
    :move_out => db.residents.remove("bo")
    :agree => db.agreed_households = 4
  }
}

const history_rule = "every change to the register is added to its history, and stays there"

test "only a steward changes the register, and only on the record" {
  for change in RegisterEdit.all {
    expect verdict_on_record(:steward, db => apply(edit db, change)) == allowed
    expect verdict_on_record(:tenant, db => apply(edit db, change))
      == "only a steward changes the register"
    expect verdict("sam", :steward, db => apply(edit db, change)) == history_rule
  }
}

test "whoever is moved out by someone else can't go on as a steward" {
  rule = "whoever is moved out by someone else can't go on as a steward"
  (role, is_blocked, expected) = each<(Role, Bool, Text?)>(
    (Role.tenant, false, none),
    (Role.steward, false, some(rule)),
    (Role.steward, true, none),
  )
  var tx = saved_state.fake_tx("sam", Moment.epoch(), Role.steward.rank()), before = sample_state()
  id = members.add_account(edit tx, "gus", members.no_password(), database).to_member().id
  members.set_role(edit tx, id, role.rank(), members.allowed_by_app(), database)
  if is_blocked {
    members.disable(edit tx, id, members.allowed_by_app(), database)
  }

  before.residents.put(id, Resident { household_id: "101", since: 0 })

  var after = copy before
  after.residents.remove(id)
  add_to_history(edit after)
  saved_state.run_rules(before, after, edit tx)
  expect tx.broken_rule.map(it => it.text()) == expected
}

const arrivals_rule = "a household or a resident is saved with when it came to its place"

test "an arrival is dated neither early nor late" {
  for change in [RegisterEdit.add, :correct, :let_in, :move] {
    expect verdict_on_record(:steward, db => apply(edit db, change, each(0, 2))) == arrivals_rule
  }
}

test "a row that stays where it is can't be backdated" {
  var late = sample_state()
  late.households.put("bo", household("bo", 2, since: 1))
  late.residents.put("bo", Resident { household_id: "bo", since: 1 })
  is_household = each(true, false)
  expect arrivals_rule == verdict_from(late, "sam", :steward, db => {
    if is_household {
      db.households.put("bo", household("bo", 2))
    } else {
      db.residents.put("bo", Resident { household_id: "bo", since: 0 })
    }

    add_to_history(edit db)
  })
}

test "the register's history is never rewritten" {
  rewritten = RegisterChange { at: Moment.epoch(), text: "Nothing happened." }
  expect verdict_on_record(:steward, db => db.history.put(0, rewritten)) == history_rule
  expect verdict_on_record(:steward, db => db.history.remove(0)) == history_rule
}

test "a line of history is a steward's, has the true time, and is numbered next" {
  (role, number, at) = each(
    (Role.tenant, 1, Moment.epoch()),
    (Role.steward, 1, Moment.epoch() + 1h),
    (Role.steward, 2, Moment.epoch()),
    (Role.steward, -1, Moment.epoch()),
  )
  line = RegisterChange { at, text: "Something changed." }
  expect verdict("sam", role, db => db.history.put(number, line)) == history_rule
}

test "every neighbor's household is in the register" {
  rule = "every neighbor's household is in the register"
  homeless = Resident { household_id: "9", since: 1 }
  expect verdict_on_record(:steward, db => db.households.remove("bo")) == rule
  expect verdict_on_record(:steward, db => db.residents.put("ann", homeless)) == rule
}

// ## Bylines and aliases

// Adds a reply to thread 1 under a new alias, with none of the mutations' checks.
fn join_in(edit db: State, user_id: Str, byline: Byline, households: Size) {
  db.aliases.put(1, Alias { thread: 1, shown: byline, first_post: 1 })
  db.holders.put((user_id, 1), Held { current: 1, retired: [] })
  db.posts.put((1, 1), post(1, byline, households))
  count_reply(edit db, user_id)
}

fn count_reply(edit db: State, user_id: Str) {
  db.tallies.put((user_id, some_day), Tally { replies: 1 })
}

fn add_anns_reply(edit db: State, reply: Post) {
  db.add_post(1, reply)
  count_reply(edit db, "ann")
}

const too_narrow = Byline { ..on_floor_2, stairwell: "A" }
const cover_rule = "an alias's bylines, taken together, fit enough households when posted"

test "a byline fits enough households, and says truly how many" {
  expect verdict("bo", db => join_in(edit db, "bo", in_stairwell_a, 3)) == allowed
  expect verdict("bo", db => join_in(edit db, "bo", in_stairwell_a, 4)) == cover_rule
  expect verdict("bo", db => join_in(edit db, "bo", too_narrow, each(2, 3))) == cover_rule
}

test "an alias's bylines are taken together" {
  expect verdict("ann", db => add_anns_reply(edit db, post(0, Byline {}, 3))) == allowed
  (shown, households) = each((on_floor_2, 3), (in_stairwell_a, 3), (too_narrow, 2))
  expect cover_rule == verdict("ann", db => {
    db.aliases.put(0, Alias { thread: 1, shown, first_post: 0 })
    db.posts.put((1, 1), post(0, in_stairwell_a, households))
  })
}

const honesty_rule = "a neighbor posts under their own alias, with a byline that's true"

test "a byline is a neighbor's, and is true of their home" {
  expect verdict("cy", db => join_in(edit db, "cy", in_stairwell_a, 3)) == honesty_rule
  expect verdict("sam", :steward, db => join_in(edit db, "sam", Byline {}, 4)) == honesty_rule
}

test "a writer who has moved since an alias began can't go on under it" {
  var moved = sample_state()
  moved.households.put("204", household("204", 2))
  moved.residents.put("ed", Resident { household_id: "204", since: 0 })
  if each(true, false) {
    moved.households.put("ann", household("ann", 2, "B", since: 1))
  } else {
    moved.residents.put("ann", Resident { household_id: "bo", since: 1 })
  }

  expect verdict_from(moved, "ann", :tenant, db => db.add_post(1, post(0, on_floor_2, 3)))
    == honesty_rule
}

test "aliases are numbered with no gaps" {
  expect "aliases are numbered from 0, with no gaps" == verdict("bo", db => {
    db.aliases.put(2, Alias { thread: 1, shown: on_floor_2, first_post: 1 })
    db.holders.put(("bo", 1), Held { current: 2, retired: [] })
    db.add_post(1, post(2, on_floor_2, 3))
    count_reply(edit db, "bo")
  })
}

test "an alias belongs to one person and one thread" {
  rule = "an alias belongs to one person and one thread"
  anns_alias = Held { current: 0, retired: [] }
  expect verdict("bo", db => db.posts.put((1, 1), post(0, on_floor_2, 3))) == honesty_rule
  expect verdict("bo", db => db.holders.put(("bo", 1), anns_alias)) == rule
  expect verdict("ann", db => db.holders.put(("ann", 2), anns_alias)) == rule
  expect verdict("ann", db => db.posts.put((2, 0), post(0, on_floor_2, 3))) == honesty_rule
  expect rule == verdict("bo", db => {
    join_in(edit db, "bo", on_floor_2, 3)
    db.holders.put(("bo", 1), Held { current: 1, retired: [0] })
  })

  // Nor is a new alias held by a second person, or in a second thread.
  expect rule == verdict("bo", db => {
    join_in(edit db, "bo", on_floor_2, 3)
    db.holders.put(each(("cy", 1), ("bo", 2)), Held { current: 1, retired: [] })
  })
}

test "an alias is named after its first post, and keeps that name" {
  rule = "an alias is named after its first post, and keeps that name"
  for first_post in [none, some(0), some(2)] {
    expect rule == verdict("bo", db => {
      join_in(edit db, "bo", on_floor_2, 3)
      db.aliases.put(1, Alias { thread: 1, shown: on_floor_2, first_post })
    })
  }

  for (thread, first_post) in [(2, some(0)), (1, some(1)), (1, none)] {
    renamed = Alias { thread, shown: on_floor_2, first_post }
    expect verdict("ann", db => db.aliases.put(0, renamed)) == rule
  }
}

// ## Support

// Records support for thread 1, with none of the mutation's checks.
fn force_support(edit db: State, supporter: Str, household_id: Str) {
  db.supports.put((supporter, 1), Support { thread: 1, counted_under: household_id })
  db.supporter_counts.put((1, household_id), 1)
}

const own_support_rule = "a neighbor gives only their own support, from their own household"

test "a neighbor gives only their own support, from their own household" {
  expect verdict("bo", db => force_support(edit db, "bo", "bo")) == allowed
  expect verdict("bo", db => force_support(edit db, "cy", each("bo", "cy"))) == own_support_rule
  expect verdict("bo", db => force_support(edit db, "bo", "101")) == own_support_rule
  expect verdict("sam", db => force_support(edit db, "sam", "101")) == own_support_rule
  expect own_support_rule == verdict("bo", db => {
    db.supports.put(("bo", 1), Support { thread: 2, counted_under: "bo" })
    db.supporter_counts.put((2, "bo"), 1)
  })
}

test "only the supporter takes their support back, and it doesn't follow them when they move" {
  var moved = sample_state()
  force_support(edit moved, "bo", "101")
  (user_id, role, expected) = each(
    ("bo", Role.tenant, allowed),
    ("cy", Role.tenant, own_support_rule),
    ("sam", Role.steward, own_support_rule),
  )
  expect expected == verdict_from(moved, user_id, role, db => {
    db.supports.remove(("bo", 1))
    db.supporter_counts.remove((1, "101"))
  })

  expect own_support_rule == verdict_from(moved, "bo", :tenant, db => {
    db.supporter_counts.remove((1, "101"))
    force_support(edit db, "bo", "bo")
  })
}

test "a press doesn't raise the total if a housemate supports, even from an earlier home" {
  var moved = sample_state()
  force_support(edit moved, "bo", "101")
  moved.residents.put("gus", Resident { household_id: "bo", since: 0 })
  expect verdict_from(moved, "gus", :tenant, db => force_support(edit db, "gus", "bo"))
    == "a press doesn't raise the total if a housemate supports already"
  expect verdict_from(moved, "cy", :tenant, db => force_support(edit db, "cy", "cy")) == allowed

  // Only a housemate's support may be joined.
  (user_id, expected) = each(("gus", allowed), ("cy", own_support_rule))
  expect expected == verdict_from(moved, user_id, :tenant, db => {
    force_support(edit db, user_id, "101")
    db.supporter_counts.put((1, "101"), 2)
  })
}

test "a steward never adds support, but can take it back" {
  rule = "a steward never adds support"
  expect verdict("bo", :steward, db => force_support(edit db, "bo", "bo")) == rule

  var supported = sample_state()
  force_support(edit supported, "bo", "bo")
  expect verdict_from(supported, "bo", :steward, db => db.remove_support("bo", 1)) == allowed

  // Nor can they add theirs to a housemate's, where it would keep the household in the total.
  supported.residents.put("sam", Resident { household_id: "bo", since: 0 })
  support = Support { thread: 1, counted_under: "bo" }
  expect verdict_from(supported, "sam", :steward, db => db.insert_support("sam", support)) == rule
}

test "a household counts only while someone in it supports" {
  rule = "a household counts once, and only while it supports"
  expect verdict("bo", db => db.supporter_counts.put((1, "101"), 1)) == rule
  expect rule == verdict("bo", db => {
    force_support(edit db, "bo", "bo")
    db.supporter_counts.put((1, "cy"), 1)
  })
}

// ## Posts and complaints

test "only a steward posts an update or closes a complaint" {
  update = Post { ..post(0, on_floor_2, 3), signature: none }
  (role, expected) = each(
    (Role.steward, allowed),
    (Role.tenant, "only a steward posts an update or closes a complaint"),
  )
  expect verdict("ann", role, db => db.posts.put((1, 1), update)) == expected
  expect expected
    == verdict("ann", role, db => db.add_post(1, Post { ..update, new_status: Status.fixed }))
  expect verdict("ann", db => set_status(edit db, :fixed))
    == "only a steward posts an update or closes a complaint"
}

const posts_rule = "nobody rewrites a post, and only its writer or a steward removes its words"

test "nobody rewrites a post" {
  (user_id, role) = each(("ann", Role.tenant), ("sam", Role.steward))
  title: Title? = each(none, some("All is well"))
  reworded = Post { ..post(0, on_floor_2, 3), words: :written("It's fine.") }
  expect verdict(user_id, role, db => db.posts.remove((1, 0))) == posts_rule
  expect verdict(user_id, role, db => db.posts.put((1, 0), reworded)) == posts_rule
  expect posts_rule == verdict(user_id, role, db => {
    _ = db.threads.update(1, thread => { thread.title = title })
  })
}

test "only its writer withdraws a post, only a steward takes one down, and its byline stays" {
  (user_id, role, words, expected) = each(
    ("ann", Role.tenant, Words.withdrawn, allowed),
    ("bo", Role.tenant, Words.withdrawn, posts_rule),
    ("sam", Role.steward, Words.withdrawn, posts_rule),
    ("sam", Role.steward, Words.taken_down("Rude."), allowed),
    ("ann", Role.tenant, Words.taken_down("Rude."), posts_rule),
  )
  (emptied, resigned) =
    (Post { ..post(0, on_floor_2, 3), words }, Post { ..post(0, Byline {}, 3), words })
  expect verdict(user_id, role, db => remove_opening(edit db, emptied)) == expected
  expect verdict(user_id, role, db => remove_opening(edit db, resigned)) == posts_rule

  // The title can't stay behind.
  expect verdict(user_id, role, db => db.posts.put((1, 0), emptied)) == posts_rule
}

fn remove_opening(edit db: State, emptied: Post) {
  db.posts.put((1, 0), emptied)
  _ = db.threads.update(1, thread => { thread.title = none })
}

const adding_rule =
  "posts and support are only added to a complaint that's neither removed nor a duplicate"

test "a complaint that has been removed takes no post and no support" {
  var removed = sample_state()
  remove_opening(edit removed, Post { ..post(0, on_floor_2, 3), words: :withdrawn })
  update = Post { ..post(0, on_floor_2, 3), signature: none }
  expect verdict_from(removed, "bo", :tenant, db => join_in(edit db, "bo", on_floor_2, 3))
    == adding_rule
  expect verdict_from(removed, "sam", :steward, db => db.add_post(1, update)) == adding_rule
  expect verdict_from(removed, "bo", :tenant, db => force_support(edit db, "bo", "bo"))
    == adding_rule
}

test "a post goes at the end of a thread that exists, and has its words" {
  update = Post { ..post(0, on_floor_2, 3), signature: none }
  for key in [(1, -1), (1, 2), (2, 0)] {
    expect verdict("sam", :steward, db => db.posts.put(key, update)) == adding_rule
  }

  expect verdict("sam", :steward, db => db.add_post(1, Post { ..update, words: :withdrawn }))
    == adding_rule
}

const thread_rule =
  "a complaint keeps its topic, and only a post that says so changes how it stands"

fn set_status(edit db: State, status: Status) {
  _ = db.threads.update(1, thread => { thread.status = status })
}

test "a complaint's topic never changes, and its status and day only do with a post" {
  (user_id, role) = each(("ann", Role.tenant), ("sam", Role.steward))
  saved = sample_state().threads.get(1) else never
  for changed in [
    Thread { ..saved, topic: :noise },
    Thread { ..saved, status: :open },
    Thread { ..saved, active_on: some_day.plus_days(1) else never },
  ] {
    expect verdict(user_id, role, db => db.threads.put(1, changed)) == thread_rule
  }
}

test "a neighbor only reopens a complaint that was fixed, even if they're a steward too" {
  role = each(Role.tenant, Role.steward)
  reopening = Post { ..post(0, on_floor_2, 3), new_status: Status.open }
  var fixed = sample_state()
  set_status(edit fixed, :fixed)
  expect verdict_from(fixed, "ann", role, db => add_anns_reply(edit db, reopening)) == allowed
  expect verdict_from(fixed, "ann", role, db => db.posts.put((1, 1), reopening)) == thread_rule
  expect verdict("ann", role, db => db.add_post(1, reopening)) == thread_rule

  raising = Post { ..reopening, new_status: Status.raised }
  expect verdict_from(fixed, "ann", :steward, db => db.add_post(1, raising)) == thread_rule
}

test "a complaint begins open, with a neighbor's post" {
  (status, is_signed, expected) = each(
    (Status.open, true, allowed),
    (Status.open, false, thread_rule),
    (Status.fixed, true, thread_rule),
  )
  expect expected == verdict("bo", :steward, db => {
    db.threads.put(2, Thread { title: "Mice", topic: :pests, status, active_on: some_day })
    if is_signed { add_bos_opening(edit db) }
  })
}

// Adds the first post of thread 2.
fn add_bos_opening(edit db: State) {
  db.aliases.put(1, Alias { thread: 2, shown: on_floor_2, first_post: 0 })
  db.holders.put(("bo", 2), Held { current: 1, retired: [] })
  db.add_post(2, post(1, on_floor_2, 3))
  db.tallies.put(("bo", some_day), Tally { complaints: 1 })
}

// ## Any change to the board

test "someone who has moved out can't withdraw a post or take back support" {
  var left = sample_state()
  force_support(edit left, "ann", "ann")
  left.residents.remove("ann")
  rule = "only a neighbor or a steward changes anything on the board"
  withdrawn = Post { ..post(0, on_floor_2, 3), words: :withdrawn }
  expect verdict_from(left, "ann", :tenant, db => remove_opening(edit db, withdrawn)) == rule
  expect rule == verdict_from(left, "ann", :tenant, db => {
    db.supports.remove(("ann", 1))
    db.supporter_counts.remove((1, "ann"))
  })
}

type Trace = name | request | history | register

test "posting or changing support leaves no mark on an account or the register" {
  (is_post, trace_left) =
    (each(true, false), each(Trace.name, Trace.request, Trace.history, Trace.register))
  rule = "a change to the board leaves no mark on an account or the register"
  var supported = sample_state()
  force_support(edit supported, "bo", "bo")
  expect rule == verdict_from(supported, "bo", :steward, db => {
    if is_post { join_in(edit db, "bo", on_floor_2, 3) } else { db.remove_support("bo", 1) }
    match trace_left {
      :name => db.names.put("bo", "Bo, who has written")
      :request => db.requests.put("bo", "202")
      :history => add_to_history(edit db)
      :register => {
        db.residents.remove("di")
        add_to_history(edit db)
      }
    }
  })
}

// ## Daily limits

const limits_rule = "no account posts more than 10 complaints or 100 replies in a day"

test "a neighbor's post counts once, as what it is, and only up to the limit" {
  (is_complaint, earlier, later, expected) = each(
    (true, (9, 100), (10, 100), allowed),
    (true, (10, 0), (11, 0), limits_rule),
    (true, (5, 5), (5, 5), limits_rule),
    (true, (5, 5), (5, 6), limits_rule),
    (false, (10, 99), (10, 100), allowed),
    (false, (0, 100), (0, 101), limits_rule),
    (false, (5, 5), (5, 5), limits_rule),
    (false, (5, 5), (5, 7), limits_rule),
  )
  var busy = sample_state()
  busy.tallies.put(("bo", some_day), Tally { complaints: earlier.0, replies: earlier.1 })
  expect expected == verdict_from(busy, "bo", each(Role.tenant, Role.steward), db => {
    if is_complaint {
      db.threads.put(2, Thread { title: "Mice", topic: :pests, status: :open, active_on: some_day })
      add_bos_opening(edit db)
    } else {
      join_in(edit db, "bo", on_floor_2, 3)
    }

    db.tallies.put(("bo", some_day), Tally { complaints: later.0, replies: later.1 })
  })
}

test "a post isn't counted under another day, or as one with another post" {
  reply = post(0, on_floor_2, 3)
  tomorrows = Post { ..reply, day: some_day.plus_days(1) else never }
  expect verdict("ann", db => add_anns_reply(edit db, tomorrows)) == limits_rule

  var in_two = sample_state()
  in_two.threads.put(2, in_two.threads.get(1) else never)
  in_two.aliases.put(1, Alias { thread: 2, shown: on_floor_2, first_post: 0 })
  in_two.holders.put(("ann", 2), Held { current: 1, retired: [] })
  in_two.add_post(2, post(1, on_floor_2, 3))
  expect limits_rule == verdict_from(in_two, "ann", :tenant, db => {
    add_anns_reply(edit db, reply)
    db.add_post(2, post(1, on_floor_2, 3))
  })
}

test "a tally only changes when its own account posts, and never goes down" {
  other_day = some_day.plus_days(1) else never
  var busy = sample_state()
  busy.tallies.put(("bo", other_day), Tally { complaints: 5, replies: 5 })
  expect verdict_from(busy, "bo", :steward, db => count_reply(edit db, "bo")) == limits_rule
  (id, tally) = each(
    ("bo", some(Tally { complaints: 4, replies: 5 })),
    ("bo", some(Tally { complaints: 5, replies: 4 })),
    ("bo", none),
    ("cy", some(Tally { complaints: 10 })),
  )
  expect limits_rule == verdict_from(busy, "bo", :steward, db => {
    join_in(edit db, "bo", on_floor_2, 3)
    db.tallies.remove((id, other_day))
    if tally is some(changed) { db.tallies.put((id, other_day), changed) }
  })
}

// ## Letters and deadlines

fn day(number: Int) -> time.Date { some_day.plus_days(number) else never }

// A letter about thread 1, whose deadline is `days` away.
fn letter(days: Int = 14, households: Int? = none) -> SavedLetter {
  item = Item { complaint: 1, topic: :heating, request: "Heat us", households, earlier: [] }
  contents = Contents { from: "Us", to: "Them", deadline: day(days), items: [item] }
  SavedLetter { day: some_day, body: :sent(contents) }
}

const letters_rule =
  "only a steward records a letter, and it only changes if one cancels it for all to see"

test "only a steward records a letter, under the next number" {
  expect verdict("sam", :steward, db => db.letters.put(1, letter())) == allowed
  expect verdict("ann", db => db.letters.put(1, letter())) == letters_rule
  expect verdict("sam", :steward, db => db.letters.put(each(0, 2), letter())) == letters_rule
}

test "a letter is never rewritten or removed" {
  var sent = sample_state()
  sent.letters.put(1, letter())
  expect verdict_from(sent, "sam", :steward, db => db.letters.remove(1)) == letters_rule
  for changed in [letter(days: 15), SavedLetter { ..letter(), day: day(1) }] {
    expect verdict_from(sent, "sam", :steward, db => db.letters.put(1, changed)) == letters_rule
  }
}

test "a letter shows no total that's small or false" {
  rule = "a letter only shows a total of support that's true, and is at least the agreed number"
  (supporters, shown, expected) = each((3, 3, allowed), (2, 2, rule), (2, 3, rule), (4, 3, rule))
  var supported = sample_state()
  for id in ["ann", "bo", "cy", "di"][..supporters] { force_support(edit supported, id, id) }
  expect expected
    == verdict_from(supported, "sam", :steward, db => db.letters.put(1, letter(households: shown)))
}

const deadlines_rule = "only a new letter gives a deadline, and it lasts until that's cancelled or the complaint is fixed"

fn set_deadlines(edit db: State, deadlines: [(Int, Int)]) {
  listed = deadlines.map(((number, days)) => Deadline { letter: number, day: day(days) })
  _ = db.threads.update(1, thread => { thread.deadlines = listed })
}

// Letter 1 has given thread 1 a deadline in 14 days.
fn state_with_letter() -> State {
  var sent = sample_state()
  sent.letters.put(1, letter())
  set_deadlines(edit sent, [(1, 14)])
  sent
}

test "a reminder adds its own deadline, and takes none away" {
  (deadlines, expected): (List<(Int, Int)>, Str) = each(
    ([(1, 14), (2, 30)], allowed),
    ([(2, 30)], deadlines_rule),
    ([(1, 30), (2, 30)], deadlines_rule),
    ([(1, 14), (2, 3)], deadlines_rule),
    ([(1, 14), (3, 30)], deadlines_rule),
  )
  expect expected == verdict_from(state_with_letter(), "sam", :steward, db => {
    db.letters.put(2, letter(days: 30))
    set_deadlines(edit db, deadlines)
  })
}

test "a deadline goes when its complaint is fixed, and doesn't come back" {
  fixing = Post { ..post(0, on_floor_2, 3), signature: none, new_status: Status.fixed }
  var sent = state_with_letter()
  expect verdict_from(sent, "sam", :steward, db => set_deadlines(edit db, [])) == deadlines_rule
  expect verdict_from(sent, "sam", :steward, db => db.add_post(1, fixing)) == allowed
  expect deadlines_rule == verdict_from(sent, "sam", :steward, db => {
    db.add_post(1, fixing)
    set_deadlines(edit db, [(1, 14)])
  })

  set_deadlines(edit sent, [])
  expect verdict_from(sent, "sam", :steward, db => set_deadlines(edit db, [(1, 14)]))
    == deadlines_rule
}

const cancelled = SavedLetter { day: some_day, body: :cancelled("Never posted") }

fn cancel_letter(edit db: State, left: SavedLetter = cancelled, announced: Int? = 1) {
  db.letters.put(1, left)
  db.add_post(1, Post { ..post(0, on_floor_2, 3), signature: none, landlord_letter: announced })
  set_deadlines(edit db, [])
}

test "a steward cancels a letter for good, and for all to see" {
  var sent = state_with_letter()
  redated = SavedLetter { ..cancelled, day: day(1) }
  expect verdict_from(sent, "sam", :steward, db => cancel_letter(edit db)) == allowed
  expect verdict_from(sent, "sam", :steward, db => cancel_letter(edit db, redated)) == letters_rule
  expect verdict_from(sent, "sam", :steward, db => cancel_letter(edit db, letter(days: 15)))
    == letters_rule
  expect verdict_from(sent, "sam", :steward, db => cancel_letter(edit db, announced: none))
    == letters_rule
  expect verdict("sam", :steward, db => cancel_letter(edit db)) == letters_rule

  cancel_letter(edit sent)
  for again in [letter(), SavedLetter { ..cancelled, body: :cancelled("A new reason") }] {
    expect verdict_from(sent, "sam", :steward, db => cancel_letter(edit db, again)) == letters_rule
  }
}

// ## Duplicates

// Bo has begun thread 2 as well.
fn state_with_two() -> State {
  var two = sample_state()
  two.threads.put(2, Thread { title: "Cold", topic: :heating, status: :open, active_on: some_day })
  add_bos_opening(edit two)
  two
}

fn announce(edit db: State, thread: Int, marking: Marking?) {
  db.add_post(thread, Post { ..post(0, on_floor_2, 3), signature: none, marking })
}

fn set_same_as(edit db: State, number: Int, main: Int?) {
  _ = db.threads.update(number, thread => { thread.same_as = main })
}

// Marks a duplicate, with none of the mutation's checks.
fn force_mark(edit db: State, number: Int = 2, main: Int = 1) {
  announce(edit db, number, Marking.same_as(main))
  announce(edit db, main, Marking.repeated_by(number))
  set_same_as(edit db, number, main)
}

const duplicates_rule = "only a steward marks a duplicate, for good, and both threads show it"

test "only a steward marks a duplicate, and both threads show it" {
  two = state_with_two()
  expect verdict_from(two, "sam", :steward, db => force_mark(edit db)) == allowed
  expect verdict_from(two, "ann", :tenant, db => force_mark(edit db))
    == "only a steward posts an update or closes a complaint"

  (there, here) = (some(Marking.same_as(1)), some(Marking.repeated_by(2)))
  (in_duplicate, in_main, main) = each<(Marking?, Marking?, Int?)>(
    (there, none, some(1)),
    (none, here, some(1)),
    (there, none, none),
    (none, here, none),
  )
  expect duplicates_rule == verdict_from(two, "sam", :steward, db => {
    announce(edit db, 2, in_duplicate)
    announce(edit db, 1, in_main)
    set_same_as(edit db, 2, main)
  })
}

test "a marking is refused if either complaint is fixed, or the duplicate has a deadline" {
  var fixed = state_with_two(), due = state_with_two()
  set_status(edit fixed, :fixed)
  set_deadlines(edit due, [(1, 14)])
  expect verdict_from(due, "sam", :steward, db => force_mark(edit db)) == allowed
  expect verdict_from(due, "sam", :steward, db => force_mark(edit db, 1, 2)) == duplicates_rule
  expect verdict_from(fixed, "sam", :steward, db => force_mark(edit db)) == duplicates_rule
  expect verdict_from(fixed, "sam", :steward, db => force_mark(edit db, 1, 2)) == duplicates_rule
}

test "a duplicate stays one, and takes no post and no support" {
  var marked = state_with_two()
  force_mark(edit marked, 1, 2)
  expect verdict_from(marked, "sam", :steward, db => set_same_as(edit db, 1, each(none, some(3))))
    == duplicates_rule
  expect verdict_from(marked, "sam", :steward, db => announce(edit db, 1, none)) == adding_rule
  expect verdict_from(marked, "bo", :tenant, db => force_support(edit db, "bo", "bo"))
    == adding_rule
}

test "only marking moves another's support, and none is lost, made up or put under another home" {
  var two = state_with_two()
  force_support(edit two, "cy", "cy")
  (given, expected) = each<((Str, Str)?, Str)>(
    (some(("cy", "cy")), allowed),
    (none, own_support_rule),
    (some(("cy", "101")), own_support_rule),
    (some(("di", "di")), own_support_rule),
  )
  expect expected == verdict_from(two, "sam", :steward, db => {
    force_mark(edit db, 1, 2)
    if given?.0 == "di" { db.carry_support(1, 2) } else { db.remove_support("cy", 1) }
    if given is some((supporter, household_id)) {
      db.insert_support(supporter, Support { thread: 2, counted_under: household_id })
    }
  })

  expect verdict_from(two, "sam", :steward, db => db.carry_support(1, 2)) == own_support_rule
}

test "moved support only goes under another's apartment if the two counted as one" {
  (apartment, expected) = each(("cy", allowed), ("di", own_support_rule))
  var two = state_with_two()
  two.insert_support("ann", Support { thread: 1, counted_under: "ann" })
  two.insert_support("ann", Support { thread: 2, counted_under: "cy" })
  two.insert_support("di", Support { thread: 2, counted_under: apartment })
  expect expected == verdict_from(two, "sam", :steward, db => {
    force_mark(edit db)
    for supporter in ["ann", "di"] { db.remove_support(supporter, 2) }
    db.insert_support("di", Support { thread: 1, counted_under: "ann" })
  })
}

test "a steward's earlier support moves with the rest when they mark a duplicate" {
  var two = state_with_two()
  two.residents.put("sam", Resident { household_id: "di", since: 1 })
  two.insert_support("sam", Support { thread: 2, counted_under: "di" })
  (number, main) = each((2, 1), (1, 2))
  expect allowed == verdict_from(two, "sam", :steward, db => {
    force_mark(edit db, number, main)
    db.carry_support(number, main)
  })
}

type Spoiling = total | left_behind | post | letter

test "marking moves all support, lowers no main total, and changes no earlier post or letter" {
  rule = "marking moves all support, lowers no main total, and changes no earlier post or letter"
  spoiling = each(Spoiling.all)
  var two = state_with_two()
  force_support(edit two, "bo", "bo")
  announce(edit two, 1, none)
  if spoiling is :left_behind {
    two.insert_support("cy", Support { thread: 2, counted_under: "cy" })
  }

  expect rule == verdict_from(two, "bo", :steward, db => {
    force_mark(edit db)
    match spoiling {
      :total => {
        db.supports.remove(("bo", 1))
        db.supporter_counts.remove((1, "bo"))
      }
      :left_behind => {}
      :post => _ = db.posts.update((1, 1), it => { it.words = :taken_down("Rude.") })
      :letter => db.letters.put(1, letter())
    }
  })
}
