// These tests break each rule in `State.rules` on purpose. The mutations never do, so nothing else
// would notice if a rule were weakened or removed.

fn household(apartment: Apartment, floor: Int) -> Household {
  Household { apartment, place: Place { floor, stairwell: "A" } }
}

fn sample_state() -> State {
  var sample = State {}
  sample.households.insert("101", household("101", 1))
  sample.households.insert("103", household("103", 1))
  sample.residents.insert("bo", Resident { household_id: "103" })
  sample.history.insert(0, RegisterChange { at: Moment.epoch(), text: "101 was added." })
  sample
}

// Returns whether the rules let `user_id` make this edit.
fn is_allowed(user_id: Str, role: Int = 0, make_edit: fn(edit State)) -> Bool {
  before = sample_state()
  var after = copy before, tx = saved_state.fake_tx(user_id, Moment.epoch(), role)
  make_edit(edit after)
  saved_state.run_rules(before, after, edit tx)
  tx.broken_rule is none
}

test "nobody sets someone else's name" {
  expect is_allowed("ann", current => current.names.put("ann", "Ann"))
  expect not is_allowed("bo", current => current.names.put("ann", "Ann"))
  expect not is_allowed("bo", Role.steward.rank(), current => current.names.put("ann", "Ann"))
}

// Like `is_allowed`, but adds a line to the register's history as well.
fn is_allowed_on_record(role: Role, make_edit: fn(edit State)) -> Bool {
  is_allowed("sam", role.rank(), db => {
    make_edit(edit db)
    db.history.insert(1, RegisterChange { at: Moment.epoch(), text: "Something changed." })
  })
}

type RegisterEdit = add | correct | remove | let_in | move_out | agree

fn apply(edit db: State, change: RegisterEdit) {
  match change {
    :add => db.households.put("102", household("102", 1))
    :correct => db.households.put("101", household("101", 2))
    :remove => db.households.remove("101")
    :let_in => db.residents.put("sam", Resident { household_id: "101" })
    :move_out => db.residents.remove("bo")
    :agree => db.agreed_households = 4
  }
}

test "only a steward changes the register, and only on the record" {
  for change in RegisterEdit.all {
    expect is_allowed_on_record(:steward, db => apply(edit db, change))
    expect not is_allowed_on_record(:tenant, db => apply(edit db, change))
    expect not is_allowed("sam", Role.steward.rank(), db => apply(edit db, change))
  }
}

test "the register's history is never rewritten" {
  rewritten = RegisterChange { at: Moment.epoch(), text: "Nothing happened." }
  expect not is_allowed_on_record(:steward, db => db.history.put(0, rewritten))
  expect not is_allowed_on_record(:steward, db => db.history.remove(0))
}

test "nobody asks to be let in for someone else" {
  expect is_allowed("ann", db => db.requests.put("ann", "101"))
  expect not is_allowed("sam", each(0, Role.steward.rank()), db => db.requests.put("ann", "101"))
}

test "every neighbor's household is in the register" {
  expect not is_allowed_on_record(:steward, db => db.households.remove("103"))
  expect not is_allowed_on_record(:steward, db => db.residents.put("ann", Resident {
    household_id: "9",
  }))
}
