// These tests break each rule in `State.rules` on purpose. The mutations never do, so nothing else
// would notice if a rule were weakened or removed.

fn household(apartment: Apartment, floor: Int) -> Household {
  Household { apartment, place: Place { floor, stairwell: "A" } }
}

fn sample_state() -> State {
  var sample = State {}
  sample.households.insert("101", household("101", 1))
  sample.households.insert("103", household("103", 1))
  sample.residents.insert("bo", Resident { household_id: "103" })
  sample
}

// Returns whether the rules let `user_id` make this edit.
fn is_allowed(user_id: Str, role: Int = 0, make_edit: fn(edit State)) -> Bool {
  before = sample_state()
  var after = copy before, tx = saved_state.fake_tx(user_id, Moment.epoch(), role)
  make_edit(edit after)
  saved_state.run_rules(before, after, edit tx)
  tx.broken_rule is none
}

test "nobody sets someone else's name" {
  expect is_allowed("ann", current => current.names.put("ann", "Ann"))
  expect not is_allowed("bo", current => current.names.put("ann", "Ann"))
  expect not is_allowed("bo", Role.steward.rank(), current => current.names.put("ann", "Ann"))
}

test "only a steward changes the register" {
  id = each("101", "102")
  expect is_allowed("sam", Role.steward.rank(), db => db.households.put(id, household("102", 2)))
  expect not is_allowed("ann", db => db.households.put(id, household("102", 2)))
  expect not is_allowed("ann", db => db.households.remove("101"))
}

test "only a steward lets someone in" {
  resident = Resident { household_id: "101" }
  expect is_allowed("sam", Role.steward.rank(), db => db.residents.put("ann", resident))
  expect not is_allowed("ann", db => db.residents.put("ann", resident))
}

test "nobody asks to be let in for someone else" {
  expect is_allowed("ann", db => db.requests.put("ann", "101"))
  expect not is_allowed("sam", each(0, Role.steward.rank()), db => db.requests.put("ann", "101"))
}

test "every neighbor's household is in the register" {
  steward = Role.steward.rank()
  expect is_allowed("sam", steward, db => db.households.remove("101"))
  expect not is_allowed("sam", steward, db => db.households.remove("103"))
  expect not is_allowed("sam", steward, db => db.residents.put("ann", Resident {
    household_id: "9",
  }))
}
