// How support is counted, from a press to the marking of a duplicate.
// - A supporter is a person. Their support is counted under an apartment, which is usually the one
//   that they pressed from, and it stays there if they move.
// - A complaint's total is the number of apartments that its support is counted under. So a
//   household counts once if all of its support is under the same apartment.
//
// The tables `supports` and `supporter_counts` are as secret as those in secrets.stet. The `pub`
// functions here only ever return a total, or what's under the caller's id.
part of state

// ## What may be shown

pub fn State.support_total(self, thread: Int) -> Int { @supporter_counts.count_under(thread) }

pub fn State.is_supported_by(self, reader: Reader, thread: Int) -> Bool {
  @supports.has((reader.id, thread))
}

// ## Giving support and taking it back

// If someone in the caller's home supports already, that may be counted under an earlier home. The
// caller's support then joins it there.
pub fn State.give_support(edit self, tx: saved_state.Tx, thread: Int, home_id: Str) {
  if @supports.has((tx.user_id, thread)) { return }
  joined = @people_in(home_id).filter_map(id => @supports.get((id, thread))?.counted_under).min()
  counted_under = joined else home_id
  if joined is not none and not @supporter_counts.has((thread, counted_under)) {
    panic("an invariant counts each supporter")
  }

  @insert_support(tx.user_id, Support { thread, counted_under, lived_with: @people_in(home_id) })
}

pub fn State.take_back_support(edit self, tx: saved_state.Tx, thread: Int) {
  @remove_support(tx.user_id, thread)
}

// ## Carrying a duplicate's support to the main complaint
// Each supporter's support stays under its apartment, unless the main complaint already counts
// their household under another. That takes two steps to find out:
// 1. Their group is everyone who counts as one household with them on the duplicate. For this it's
//    enough to live together now or at a press.
// 2. The group joins any support that the main complaint has from a member, or from a member's
//    housemate. For this they have to live together now and at a press.

// Someone who supports both counts once.
pub fn State.carry_support(edit self, duplicate: Int, main: Int) {
  require duplicate != main

  // Groups are looked up in this, so the order of the supporters makes no difference.
  earlier = copy self
  keys = earlier.supports.all_with_key(it => it.thread, duplicate).keys()
  for done, (supporter, _) in keys {
    invariant others_stay(old self, self, duplicate, main)
    invariant @spec_total(main) >= (old self).spec_total(main)
    invariant every id: Text {
      if keys[..done].any(it => it.0 == id) {
        is_carried(old self, self, id, duplicate, main)
      } else {
        identical(@supports.row((id, duplicate)), earlier.supports.row((id, duplicate)))
          and identical(@supports.row((id, main)), earlier.supports.row((id, main)))
      }
    }

    given = @supports.get((supporter, duplicate)) else panic("the index has just listed it")
    if given.thread != duplicate { panic("support is saved under its own thread") }
    @remove_support(supporter, duplicate)
    if @supports.has((supporter, main)) { continue }
    counted_under = earlier.apartment_to_join(supporter, given, main) else given.counted_under
    @insert_support(supporter, Support { ..given, thread: main, counted_under })
  }

  if @supports.count_by(it => it.thread, duplicate) > 0 { panic("the index listed them all") }
}

// The apartment that the main complaint already counts this supporter's group under, if any.
fn State.apartment_to_join(self, supporter: Str, given: Support, main: Int) -> Text? {
  claim if result is some(apartment) { may_join(self, supporter, given, main, apartment) }

  @group_of(supporter, given)
    .filter_map(member => {
      @supports.get((member, main))?.counted_under
        else @apartment_through_housemate(member, given.thread, main)
    })
    .min()
}

// Step 1. Of those who are counted under the same apartment, this has the supporter, their
// housemates, and theirs. That leaves out someone who only had the apartment before or after.
fn State.group_of(self, supporter: Str, given: Support) -> List<Text> {
  claim result.all(id => {
    id == supporter or @supporters_under(given.thread, given.counted_under).has(id)
  })

  var group: List<Text> = [supporter]
  var others = @supporters_under(given.thread, given.counted_under).filter(id => id != supporter)
  while others.find_where(id => group.any(it => @together_now_or_at_a_press(id, it, given.thread)))
      is some(at) {
    group.push(others.swap_remove(at))
  }

  group
}

fn State.together_now_or_at_a_press(self, one: Str, other: Str, thread: Int) -> Bool {
  home_id = @residents.get(one)?.household_id
  (home_id is not none and home_id == @residents.get(other)?.household_id)
    or @pressed_while_living_with(one, thread, other)
    or @pressed_while_living_with(other, thread, one)
}

// Step 2. A household may have moved between one's press on the duplicate and another's on the main
// complaint, so this gives the apartment that the other's support is counted under.
fn State.apartment_through_housemate(self, member: Str, duplicate: Int, main: Int) -> Text? {
  claim if result is some(apartment) { is_with_housemate(self, member, main, apartment) }

  @housemates_now_and_at_a_press(member, duplicate, main)
    .filter_map(id => @supports.get((id, main))?.counted_under)
    .min()
}

// People who only came together after both had pressed are left out, or a steward could find the
// supporters by moving them just before marking.
fn State.housemates_now_and_at_a_press(self, member: Str, duplicate: Int, main: Int) -> List<Text> {
  home_id = @residents.get(member)?.household_id else return []
  @people_in(home_id).filter(id => {
    @pressed_while_living_with(member, duplicate, id)
      or @pressed_while_living_with(id, main, member)
  })
}

// ## The rows

fn State.supporters_under(self, thread: Int, apartment: Str) -> List<Text> {
  keys = @supports.all_with_key(it => it.apartment, (thread, Text(apartment))).keys()
  keys.map(((supporter, _)) => copy supporter)
}

fn State.pressed_while_living_with(self, supporter: Str, thread: Int, other: Str) -> Bool {
  @supports.get((supporter, thread))?.lived_with?.has(other) == true
}

// This and `remove_support` keep `supporter_counts` in step with `supports`.
fn State.insert_support(edit self, supporter: Str, support: Support) {
  claim @supports.differs_only_at(old @supports, (supporter, support.thread))
  claim identical(@supports.row((supporter, support.thread)), some(support))
  claim @spec_total(support.thread) >= (old self).spec_total(support.thread)

  key = (support.thread, copy support.counted_under)
  @supports.insert((supporter, support.thread), support)
  @supporter_counts.put(key, (@supporter_counts.get(key) else 0) + 1)
}

fn State.remove_support(edit self, supporter: Str, thread: Int) {
  claim @supports.differs_only_at(old @supports, (supporter, thread))
  claim @supports.row((supporter, thread)) is none
  claim every other: Int {
    (old @supports).row((supporter, thread))?.thread == other
      or @spec_total(other) == (old self).spec_total(other)
  }

  support = @supports.get((supporter, thread)) else return
  @supports.remove((supporter, thread))
  key = (support.thread, support.counted_under)
  count = @supporter_counts.get(key) else panic("an invariant counts each supporter")
  if count == 1 { @supporter_counts.remove(key) } else { @supporter_counts.put(key, count - 1) }
}

// ## For claims only

// The same as `support_total`.
spec fn State.spec_total(self, thread: Int) -> Int { @supporter_counts.count_in(:under(thread)) }

// The same as `is_supported_by`, of anyone.
pub spec fn State.has_support_from(self, person_id: Str, thread: Int) -> Bool {
  @supports.row((person_id, thread)) is not none
}

// Whether one person's support has left the duplicate, and the main complaint has it once.
spec fn is_carried(before: State, after: State, supporter: Str, duplicate: Int, main: Int) -> Bool {
  (was, is_now) = (before.supports.row((supporter, main)), after.supports.row((supporter, main)))
  after.supports.row((supporter, duplicate)) is none
    and if was is none and before.supports.row((supporter, duplicate)) is some(given) {
      is_now is some(moved)
        and moved.thread == main
        and (moved.counted_under == given.counted_under
          or may_join(before, supporter, given, main, moved.counted_under))
    } else {
      identical(is_now, was)
    }
}

// Whether the support of all other complaints is as it was.
spec fn others_stay(before: State, after: State, duplicate: Int, main: Int) -> Bool {
  every supporter: Text, thread: Int {
    thread == duplicate
      or thread == main
      or identical(
        after.supports.row((supporter, thread)),
        before.supports.row((supporter, thread)),
      )
  }
}
