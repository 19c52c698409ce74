// What a marking does to the totals. These tests work on the rows, since no call can give support
// as it was saved before there were duplicates.

fn State.lodge(edit self, person: Str, apartment: Str) {
  @residents.put(person, Resident { household_id: apartment, since: 0 })
}

// Old support is from before there were duplicates, and doesn't say who lived with its giver.
fn State.press(edit self, person: Str, thread: Int, is_old: Bool = false) {
  if @backings.has((person, thread)) { return }
  home_id = @residents.get(person)?.household_id else return
  @back(saved_state.fake_tx(person, Moment.epoch()), thread, home_id)
  if is_old {
    _ = @backings.update((person, thread), it => { it.lived_with = none })
  }
}

test "a steward can't find an old supporter by moving in with them, and then marking" {
  supporter = each("102", "203")
  var db = State {}
  db.lodge("sam", "302")
  for tenant in ["101", "102", "201", "203"] { db.lodge(tenant, tenant) }
  for person in ["sam", "101"] { db.press(person, 1, is_old: true) }
  for person in ["201", supporter] { db.press(person, 2, is_old: true) }
  expect db.supporters(1) == 2 and db.supporters(2) == 2

  db.lodge("sam", "102")
  db.carry_support(2, 1)
  expect db.supporters(1) == 4
  db.remove_backing("sam", 1)
  expect db.supporters(1) == 3
}

type Person = ann | bo | cy | di | ed
type Flat = a | b | c
type Number = Int where 1 <= it <= 2

// Otherwise a steward could learn who supports what, by moving people just before marking.
test "if nobody moved until all had pressed, a marking counts the apartments that pressed" (
  homes: [Flat; 5],
  presses: List<(Person, Number, Bool)>,
  later_homes: [Flat; 5],
) {
  var db = State {}
  for person in Person.all { db.lodge(person.name, homes[Int(person)].name) }
  for (person, thread, is_old) in presses { db.press(person.name, thread, is_old: is_old) }
  for person in Person.all { db.lodge(person.name, later_homes[Int(person)].name) }
  db.carry_support(2, 1)
  expect db.supporters(1) == Set.of(presses.map(it => homes[Int(it.0)])).size
}
