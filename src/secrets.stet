// The only way to the tables that tie people to their aliases, their support and their tallies.
// Those are private to this module, keys and all, and its `pub` functions only ever return what's
// under the caller's id.
part of state

pub fn State.held_by(self, reader: Reader, thread: Int) -> Held? {
  @holders.get((reader.id, thread))
}

// All that someone's present alias in a thread has shown. Only a claim can call this.
pub spec fn State.shown_by(self, person_id: Str, thread: Int) -> Byline? {
  @aliases.row(try @holders.row((person_id, thread))?.current)?.shown
}

// Gives the caller a new alias for a thread's next post, and retires any that they had there.
pub fn State.issue_alias(edit self, tx: saved_state.Tx, thread: Int, shown: Byline) {
  alias = @next_alias()
  @aliases.insert(alias, Alias { thread, shown, first_post: @posts.count_under(thread) })
  earlier = @holders.get((tx.user_id, thread))
  @holders.put((tx.user_id, thread), Held { current: alias, retired: all_of(earlier) })
}

pub fn is_signed_by(post: Post, held: Held?) -> Bool {
  post.signature is some(signature)
    and held is some(aliases)
    and (aliases.current == signature.alias or aliases.retired.has(signature.alias))
}

fn all_of(held: Held?) -> List<Size> {
  if held is some(aliases) { aliases.retired + [aliases.current] } else { [] }
}

pub fn State.own_tally(self, tx: saved_state.Tx, day: time.Date) -> Tally {
  @tallies.get((tx.user_id, day)) else Tally {}
}

pub fn State.set_own_tally(edit self, tx: saved_state.Tx, day: time.Date, tally: Tally) {
  @tallies.put((tx.user_id, day), tally)
}

// How many households support a complaint.
pub fn State.support_total(self, thread: Int) -> Int { @supporter_counts.count_under(thread) }

pub fn State.is_supported_by(self, reader: Reader, thread: Int) -> Bool {
  @supports.has((reader.id, thread))
}

// The same, of anyone. Only a claim can call this.
pub spec fn State.has_support_from(self, person_id: Str, thread: Int) -> Bool {
  @supports.row((person_id, thread)) is not none
}

// Support stays where it was given, so a housemate's may be counted under an earlier home. The
// caller's then joins it there.
pub fn State.give_support(edit self, tx: saved_state.Tx, thread: Int, home_id: Str) {
  if @supports.has((tx.user_id, thread)) { return }
  joined = @people_in(home_id).filter_map(id => @supports.get((id, thread))?.counted_under).min()
  household_id = joined else home_id
  if joined is not none and not @supporter_counts.has((thread, household_id)) {
    panic("an invariant counts each support")
  }

  @insert_support(tx.user_id, Support {
    thread,
    counted_under: household_id,
    lived_with: @people_in(home_id),
  })
}

pub fn State.take_back_support(edit self, tx: saved_state.Tx, thread: Int) {
  @remove_support(tx.user_id, thread)
}

// Moves all of a duplicate's support to the main complaint. Someone who supports both counts once.
pub fn State.carry_support(edit self, duplicate: Int, main: Int) {
  require duplicate != main

  // Housemates are looked up in this, so the order of the supporters makes no difference.
  earlier = copy self
  keys = earlier.supports.all_with_key(it => it.thread, duplicate).keys()
  for done, (supporter, _) in keys {
    invariant others_stay(old self, self, duplicate, main)
    invariant @total(main) >= (old self).total(main)
    invariant every id: Text {
      if keys[..done].any(it => it.0 == id) {
        is_carried(old self, self, id, duplicate, main)
      } else {
        identical(@supports.row((id, duplicate)), earlier.supports.row((id, duplicate)))
          and identical(@supports.row((id, main)), earlier.supports.row((id, main)))
      }
    }

    given = @supports.get((supporter, duplicate)) else panic("the index has just listed it")
    if given.thread != duplicate { panic("a support is saved under its own thread") }
    @remove_support(supporter, duplicate)
    if @supports.has((supporter, main)) { continue }
    household_id = earlier.household_on_main(supporter, given, main) else given.counted_under
    @insert_support(supporter, Support { ..given, thread: main, counted_under: household_id })
  }

  if @supports.count_by(it => it.thread, duplicate) > 0 { panic("the index listed them all") }
}

// The apartment that the main complaint already counts this supporter's household under, if any.
fn State.household_on_main(self, supporter: Str, given: Support, main: Int) -> Text? {
  claim if result is some(household_id) { may_join(self, supporter, given, main, household_id) }

  @housemates_counted_with(supporter, given)
    .filter_map(id => {
      @supports.get((id, main))?.counted_under else @housemates_support(id, given.thread, main)
    })
    .min()
}

// Everyone whose support of a complaint is counted under the same apartment as this.
fn State.counted_with(self, given: Support) -> List<Text> {
  key = (given.thread, copy given.counted_under)
  @supports.all_with_key(it => it.apartment, key).keys().map(((supporter, _)) => copy supporter)
}

// Those of them who are one household with the supporter, including a housemate's housemates. That
// leaves out someone who only had the apartment before or after.
fn State.housemates_counted_with(self, supporter: Str, given: Support) -> List<Text> {
  claim result.all(id => id == supporter or @counted_with(given).has(id))

  var found: List<Text> = [supporter], others = @counted_with(given).filter(id => id != supporter)
  while others.find_where(id => found.any(it => @are_housemates(id, it, given.thread)))
      is some(at) {
    found.push(others.swap_remove(at))
  }

  found
}

// Whether two people live together, or did when either pressed.
fn State.are_housemates(self, one: Str, other: Str, thread: Int) -> Bool {
  home_id = @residents.get(one)?.household_id
  (home_id is not none and home_id == @residents.get(other)?.household_id)
    or @pressed_with(one, thread, other)
    or @pressed_with(other, thread, one)
}

fn State.pressed_with(self, supporter: Str, thread: Int, housemate: Str) -> Bool {
  @supports.get((supporter, thread))?.lived_with?.has(housemate) == true
}

// The apartment that a housemate's support of the main complaint is counted under, since they may
// have moved house between their presses. People who only came together after both had pressed
// stay apart, or a steward could find the supporters by moving them just before marking.
fn State.housemates_support(self, supporter: Str, duplicate: Int, main: Int) -> Text? {
  claim if result is some(household_id) { is_with_housemate(self, supporter, main, household_id) }

  home_id = try @residents.get(supporter)?.household_id
  @people_in(home_id)
    .filter(id => @pressed_with(supporter, duplicate, id) or @pressed_with(id, main, supporter))
    .filter_map(id => @supports.get((id, main))?.counted_under)
    .min()
}

fn State.insert_support(edit self, supporter: Str, support: Support) {
  claim @supports.differs_only_at(old @supports, (supporter, support.thread))
  claim identical(@supports.row((supporter, support.thread)), some(support))
  claim @total(support.thread) >= (old self).total(support.thread)

  key = (support.thread, copy support.counted_under)
  @supports.insert((supporter, support.thread), support)
  @supporter_counts.put(key, (@supporter_counts.get(key) else 0) + 1)
}

fn State.remove_support(edit self, supporter: Str, thread: Int) {
  claim @supports.differs_only_at(old @supports, (supporter, thread))
  claim @supports.row((supporter, thread)) is none
  claim every other: Int {
    (old @supports).row((supporter, thread))?.thread == other
      or @total(other) == (old self).total(other)
  }

  support = @supports.get((supporter, thread)) else return
  @supports.remove((supporter, thread))
  key = (support.thread, support.counted_under)
  count = @supporter_counts.get(key) else panic("an invariant counts each support")
  if count == 1 { @supporter_counts.remove(key) } else { @supporter_counts.put(key, count - 1) }
}

// The same as `support_total`, for a proof.
spec fn State.total(self, thread: Int) -> Int { @supporter_counts.count_in(:under(thread)) }

// Whether one person's support has left the duplicate, and the main complaint has it once.
spec fn is_carried(before: State, after: State, supporter: Str, duplicate: Int, main: Int) -> Bool {
  (was, is_now) = (before.supports.row((supporter, main)), after.supports.row((supporter, main)))
  after.supports.row((supporter, duplicate)) is none
    and if was is none and before.supports.row((supporter, duplicate)) is some(given) {
      is_now is some(moved)
        and moved.thread == main
        and (moved.counted_under == given.counted_under
          or may_join(before, supporter, given, main, moved.counted_under))
    } else {
      identical(is_now, was)
    }
}

// Whether the support of all other complaints is as it was.
spec fn others_stay(before: State, after: State, duplicate: Int, main: Int) -> Bool {
  every supporter: Text, thread: Int {
    thread == duplicate
      or thread == main
      or identical(
        after.supports.row((supporter, thread)),
        before.supports.row((supporter, thread)),
      )
  }
}

// Any change at all to one person's aliases and support in one thread, and whole other tables of
// which households support what, and of how much everyone has posted.
pub data Swap {
  person_id: Text,
  thread: Int,
  held: Held?,
  support: Support?,
  supporter_counts: store.Table<(Int, Text), SupporterCount>,
  tallies: store.Table<(Text, time.Date), Tally>,
}

// The totals are public, so they're all that has to stay the same.
pub spec fn Swap.keeps_totals(self, db: State) -> Bool {
  every thread: Int {
    @supporter_counts.count_in(:under(thread)) == db.supporter_counts.count_in(:under(thread))
  }
}

// This is for the proofs in secrecy.stet. The rules would stop a mutation from using it.
pub fn State.swap_secrets(edit self, swap: Swap) {
  key = (copy swap.person_id, swap.thread)
  if swap.held is some(held) { @holders.put(key, held) } else { @holders.remove(key) }
  if swap.support is some(support) { @supports.put(key, support) } else { @supports.remove(key) }
  @supporter_counts = copy swap.supporter_counts
  @tallies = copy swap.tallies
}
