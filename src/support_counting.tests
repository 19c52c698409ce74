// What a marking does to the totals. These tests work on the rows, since no call can give support
// as it was saved before there were duplicates.
import random

fn State.lodge(edit self, person: Str, apartment: Str) {
  @residents.put(person, Resident { household_id: apartment, since: 0 })
}

// Old support is from before there were duplicates, and doesn't say who lived with its supporter.
fn State.press(edit self, person: Str, thread: Int, is_old: Bool = false) {
  if @supports.has((person, thread)) { return }
  home_id = @residents.get(person)?.household_id else return
  @give_support(saved_state.fake_tx(person, Moment.epoch()), thread, home_id)
  if is_old {
    _ = @supports.update((person, thread), it => { it.lived_with = none })
  }
}

test "a steward can't find an old supporter by moving in with them, and then marking" {
  supporter = each("102", "203")
  var db = State {}
  db.lodge("sam", "302")
  for tenant in ["101", "102", "201", "203"] { db.lodge(tenant, tenant) }
  for person in ["sam", "101"] { db.press(person, 1, is_old: true) }
  for person in ["201", supporter] { db.press(person, 2, is_old: true) }
  expect db.support_total(1) == 2 and db.support_total(2) == 2

  db.lodge("sam", "102")
  db.carry_support(2, 1)
  expect db.support_total(1) == 4
  db.remove_support("sam", 1)
  expect db.support_total(1) == 3
}

// Ann supports No. 2 from 101. She then lives in 102, and supports No. 1 from there.
test "a housemate who counts as one with someone adds nothing, but the apartment's next tenant does" {
  (is_housemate, total) = each((true, 1), (false, 2))
  var db = State {}
  db.lodge("ann", "101")
  db.press("ann", 2)
  if not is_housemate { db.lodge("ann", "102") }
  db.lodge("hal", "101")
  db.press("hal", 2)
  db.lodge("ann", "102")
  db.press("ann", 1)
  expect db.support_total(2) == 1
  db.carry_support(2, 1)
  expect db.support_total(1) == total
}

type Person = ann | bo | cy | di | ed
type Flat = a | b | c
type Number = Int where 1 <= it <= 2

// Otherwise a steward could learn who supports what, by moving people just before marking.
test "if nobody moved until all had pressed, a marking counts the apartments that pressed" (
  homes: [Flat; 5],
  presses: List<(Person, Number, Bool)>,
  later_homes: [Flat; 5],
) {
  var db = State {}
  for person in Person.all { db.lodge(person.name, homes[Int(person)].name) }
  for (person, thread, is_old) in presses { db.press(person.name, thread, is_old: is_old) }
  for person in Person.all { db.lodge(person.name, later_homes[Int(person)].name) }
  db.carry_support(2, 1)
  expect db.support_total(1) == Set.of(presses.map(it => homes[Int(it.0)])).size
}

test "whatever moves came before it, a marking counts no household twice, and joins no strangers" (
  seed: u32,
) {
  var db = State {}, rng = random.new(seed)
  for _ in 0..300 {
    (person, thread) = (Person.all[rng.below(5)].name, rng.below(3))
    match rng.below(12) {
      0..=3 => db.lodge(person, Flat.all[rng.below(3)].name)
      4..=8 => db.press(person, thread, is_old: rng.chance(0.2))
      9 => db.remove_support(person, thread)
      10 => db.residents.remove(person)
      else => db.expect_fair_marking(thread, (thread + 1) % 3)
    }
  }
}

fn State.expect_fair_marking(edit self, duplicate: Int, main: Int) {
  before = copy self
  @carry_support(duplicate, main)
  expect @support_total(main) >= before.support_total(main)

  everyone = Person.all.map(it => Text(it.name))
  for supporter in everyone {
    given = before.supports.get((supporter, duplicate)) else continue
    if before.supports.has((supporter, main)) { continue }
    apartment = @supports.get((supporter, main))?.counted_under else never
    housemates =
      everyone.filter(it => it != supporter and before.share_a_home(supporter, it, duplicate))
    if housemates.is_empty() { expect apartment == given.counted_under }
    for other in housemates {
      if before.supports.get((other, duplicate))?.counted_under != given.counted_under { continue }
      if before.supports.has((other, main)) {
        expect before.supporter_counts.has((main, apartment))
      } else {
        expect @supports.get((other, main))?.counted_under == apartment
      }
    }
  }
}

// Whether they live together, or did when either pressed on this complaint.
fn State.share_a_home(self, one: Str, other: Str, thread: Int) -> Bool {
  [(one, other), (other, one)].any(((a, b)) => {
    home = @residents.get(a)?.household_id
    (home is not none and home == @residents.get(b)?.household_id)
      or @supports.get((a, thread))?.lived_with?.has(b) == true
  })
}
