// The only way to the tables that tie people to their aliases, their support and their tallies.
// Those are private to this module, keys and all, and its `pub` functions only ever return what's
// under the caller's id.
part of state

pub fn State.held_by(self, reader: Reader, thread: Int) -> Held? {
  @holders.get((reader.id, thread))
}

// All that someone's present alias in a thread has shown. Only a claim can call this.
pub spec fn State.shown_by(self, person_id: Str, thread: Int) -> Byline? {
  @aliases.row(try @holders.row((person_id, thread))?.current)?.shown
}

// Gives the caller a new alias for a thread's next post, and retires any that they had there.
pub fn State.issue_alias(edit self, tx: saved_state.Tx, thread: Int, shown: Byline) {
  alias = @next_alias()
  @aliases.insert(alias, Alias { thread, shown, first_post: @posts.count_under(thread) })
  earlier = @holders.get((tx.user_id, thread))
  @holders.put((tx.user_id, thread), Held { current: alias, retired: all_of(earlier) })
}

pub fn is_signed_by(post: Post, held: Held?) -> Bool {
  post.signature is some(signature)
    and held is some(aliases)
    and (aliases.current == signature.alias or aliases.retired.has(signature.alias))
}

fn all_of(held: Held?) -> List<Size> {
  if held is some(aliases) { aliases.retired + [aliases.current] } else { [] }
}

pub fn State.own_tally(self, tx: saved_state.Tx, day: time.Date) -> Tally {
  @tallies.get((tx.user_id, day)) else Tally {}
}

pub fn State.set_own_tally(edit self, tx: saved_state.Tx, day: time.Date, tally: Tally) {
  @tallies.put((tx.user_id, day), tally)
}

// How many households support a complaint.
pub fn State.supporters(self, thread: Int) -> Int { @support.count_under(thread) }

pub fn State.is_backed_by(self, reader: Reader, thread: Int) -> Bool {
  @backings.has((reader.id, thread))
}

// The same, of anyone. Only a claim can call this.
pub spec fn State.has_support_from(self, person_id: Str, thread: Int) -> Bool {
  @backings.row((person_id, thread)) is not none
}

// Support stays where it was given, so a housemate's may be counted under an earlier home. The
// caller's then joins it there.
pub fn State.back(edit self, tx: saved_state.Tx, thread: Int, home_id: Str) {
  if @backings.has((tx.user_id, thread)) { return }
  joined = @people_in(home_id).filter_map(id => @backings.get((id, thread))?.household_id).min()
  household_id = joined else home_id
  if joined is not none and not @support.has((thread, household_id)) {
    panic("an invariant counts each backing")
  }

  @add_backing(tx.user_id, Backing { thread, household_id, lived_with: @people_in(home_id) })
}

pub fn State.stop_backing(edit self, tx: saved_state.Tx, thread: Int) {
  @remove_backing(tx.user_id, thread)
}

// Moves all of a duplicate's support to the main complaint. Someone who supports both counts once.
pub fn State.carry_support(edit self, duplicate: Int, main: Int) {
  require duplicate != main

  // Housemates are looked up in this, so the order of the givers makes no difference.
  earlier = copy self
  keys = earlier.backings.all_with_key(it => it.thread, duplicate).keys()
  for done, (giver, _) in keys {
    invariant others_stay(old self, self, duplicate, main)
    invariant @total(main) >= (old self).total(main)
    invariant every id: Text {
      if keys[..done].any(it => it.0 == id) {
        is_carried(old self, self, id, duplicate, main)
      } else {
        identical(@backings.row((id, duplicate)), earlier.backings.row((id, duplicate)))
          and identical(@backings.row((id, main)), earlier.backings.row((id, main)))
      }
    }

    given = @backings.get((giver, duplicate)) else panic("the index has just listed it")
    if given.thread != duplicate { panic("a backing is saved under its own thread") }
    @remove_backing(giver, duplicate)
    if @backings.has((giver, main)) { continue }
    household_id = earlier.household_on_main(giver, given, main) else given.household_id
    @add_backing(giver, Backing { ..given, thread: main, household_id })
  }

  if @backings.count_by(it => it.thread, duplicate) > 0 { panic("the index listed them all") }
}

// The apartment that the main complaint already counts this giver's household under, if any.
fn State.household_on_main(self, giver: Str, given: Backing, main: Int) -> Text? {
  claim if result is some(household_id) { may_join(self, giver, given, main, household_id) }

  @housemates_counted_with(giver, given)
    .filter_map(id => {
      @backings.get((id, main))?.household_id else @housemates_support(id, given.thread, main)
    })
    .min()
}

// Everyone whose support of a complaint is counted under the same apartment as this.
fn State.counted_with(self, given: Backing) -> List<Text> {
  key = (given.thread, copy given.household_id)
  @backings.all_with_key(it => it.household, key).keys().map(((giver, _)) => copy giver)
}

// Those of them who are one household with the giver, including a housemate's housemates. That
// leaves out someone who only had the apartment before or after.
fn State.housemates_counted_with(self, giver: Str, given: Backing) -> List<Text> {
  claim result.all(id => id == giver or @counted_with(given).has(id))

  var found: List<Text> = [giver], others = @counted_with(given).filter(id => id != giver)
  while others.find_where(id => found.any(it => @are_housemates(id, it, given.thread)))
      is some(at) {
    found.push(others.swap_remove(at))
  }

  found
}

// Whether two people live together, or did when either pressed.
fn State.are_housemates(self, one: Str, other: Str, thread: Int) -> Bool {
  home_id = @residents.get(one)?.household_id
  (home_id is not none and home_id == @residents.get(other)?.household_id)
    or @pressed_with(one, thread, other)
    or @pressed_with(other, thread, one)
}

fn State.pressed_with(self, giver: Str, thread: Int, housemate: Str) -> Bool {
  @backings.get((giver, thread))?.lived_with?.has(housemate) == true
}

// The apartment that a housemate's support of the main complaint is counted under, since they may
// have moved house between their presses. People who only came together after both had pressed
// stay apart, or a steward could find the supporters by moving them just before marking.
fn State.housemates_support(self, giver: Str, duplicate: Int, main: Int) -> Text? {
  claim if result is some(household_id) { is_with_housemate(self, giver, main, household_id) }

  home_id = try @residents.get(giver)?.household_id
  @people_in(home_id)
    .filter(id => @pressed_with(giver, duplicate, id) or @pressed_with(id, main, giver))
    .filter_map(id => @backings.get((id, main))?.household_id)
    .min()
}

fn State.add_backing(edit self, giver: Str, backing: Backing) {
  claim @backings.differs_only_at(old @backings, (giver, backing.thread))
  claim identical(@backings.row((giver, backing.thread)), some(backing))
  claim @total(backing.thread) >= (old self).total(backing.thread)

  key = (backing.thread, copy backing.household_id)
  @backings.insert((giver, backing.thread), backing)
  @support.put(key, (@support.get(key) else 0) + 1)
}

fn State.remove_backing(edit self, giver: Str, thread: Int) {
  claim @backings.differs_only_at(old @backings, (giver, thread))
  claim @backings.row((giver, thread)) is none
  claim every other: Int {
    (old @backings).row((giver, thread))?.thread == other
      or @total(other) == (old self).total(other)
  }

  backing = @backings.get((giver, thread)) else return
  @backings.remove((giver, thread))
  key = (backing.thread, backing.household_id)
  backers = @support.get(key) else panic("an invariant counts each backing")
  if backers == 1 { @support.remove(key) } else { @support.put(key, backers - 1) }
}

// The same as `supporters`, for a proof.
spec fn State.total(self, thread: Int) -> Int { @support.count_in(:under(thread)) }

// Whether one person's support has left the duplicate, and the main complaint has it once.
spec fn is_carried(before: State, after: State, giver: Str, duplicate: Int, main: Int) -> Bool {
  (was, is_now) = (before.backings.row((giver, main)), after.backings.row((giver, main)))
  after.backings.row((giver, duplicate)) is none
    and if was is none and before.backings.row((giver, duplicate)) is some(given) {
      is_now is some(moved)
        and moved.thread == main
        and (moved.household_id == given.household_id
          or may_join(before, giver, given, main, moved.household_id))
    } else {
      identical(is_now, was)
    }
}

// Whether the support of all other complaints is as it was.
spec fn others_stay(before: State, after: State, duplicate: Int, main: Int) -> Bool {
  every giver: Text, thread: Int {
    thread == duplicate
      or thread == main
      or identical(after.backings.row((giver, thread)), before.backings.row((giver, thread)))
  }
}

// Any change at all to one person's aliases and support in one thread, and whole other tables of
// which households support what, and of how much everyone has posted.
pub data Swap {
  person_id: Text,
  thread: Int,
  held: Held?,
  backing: Backing?,
  support: store.Table<(Int, Text), Backers>,
  tallies: store.Table<(Text, time.Date), Tally>,
}

// The totals are public, so they're all that has to stay the same.
pub spec fn Swap.keeps_totals(self, db: State) -> Bool {
  every thread: Int {
    @support.count_in(:under(thread)) == db.support.count_in(:under(thread))
  }
}

// This is for the proofs in secrecy.stet. The rules would stop a mutation from using it.
pub fn State.swap_secrets(edit self, swap: Swap) {
  key = (copy swap.person_id, swap.thread)
  if swap.held is some(held) { @holders.put(key, held) } else { @holders.remove(key) }
  if swap.backing is some(backing) { @backings.put(key, backing) } else { @backings.remove(key) }
  @support = copy swap.support
  @tallies = copy swap.tallies
}
