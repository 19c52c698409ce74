// The rules that every change has to follow, whichever mutation made it. `State.rules` lists them,
// and state.tests breaks them, under the same headings as here.
part of state

// ## Accounts

fn sets_only_own_name(before: State, after: State, user_id: Str) -> Bool {
  after.names.all_changes(before.names, (member_id, _, _) => member_id == user_id)
}

// A steward can also remove a request, by letting someone in or turning them away.
fn asks_only_for_self(before: State, after: State, user_id: Str, is_steward: Bool) -> Bool {
  after.requests.all_changes(before.requests, (member_id, _, request) => {
    member_id == user_id or (is_steward and request is none)
  })
}

// ## The register

// Whether the households, who is in them, and what's agreed are all as they were.
fn is_register_unchanged(before: State, after: State) -> Bool {
  before.agreement() == after.agreement()
    and after.households.all_changes(before.households, (_, _, _) => false)
    and after.residents.all_changes(before.residents, (_, _, _) => false)
}

// Only a steward adds a line, with the true time. It's numbered next, or no page would list it.
fn history_only_grows(before: State, after: State, now: Moment, is_steward: Bool) -> Bool {
  after.history.all_changes(before.history, (number, old_line, new_line) => {
    is_steward
      and old_line is none
      and new_line?.at == now
      and before.history.size() <= number < after.history.size()
  })
}

// A row that's saved dates from now, unless it stays where it was and keeps its date.
fn arrivals_are_dated(before: State, after: State) -> Bool {
  homes_are_dated = after.households.all_changes(before.households, (_, old_home, new_home) => {
    home = new_home else return true
    home.since == after.next_alias()
      or (old_home?.place == home.place and old_home?.since == home.since)
  })

  homes_are_dated and after.residents.all_changes(before.residents, (_, _, resident) => {
    resident is none or resident?.since == after.next_alias()
  })
}

// Once an alias has been used, it gets no cover from a household that didn't give it cover already,
// in the same place. So one that's added, joins or is corrected onto its floor gives none.
spec fn no_crowd_gains_a_household(before: State, after: State) -> Bool {
  every alias: Int, id: Text {
    if alias < after.next_alias() and after.gives_cover(id, alias) {
      before.gives_cover(id, alias)
        and before.households.row(id)?.place == after.households.row(id)?.place
    }
  }
}

// A steward needs no household to read the board, so leaving one isn't enough.
fn leavers_lose_the_board(
  before: State,
  after: State,
  accounts: members.Members,
  user_id: Str,
) -> Bool {
  after.residents.all_changes(before.residents, (id, _, resident) => {
    if resident is not none or id == user_id { return true }
    member = accounts.get(id) else return true
    member.role < Role.steward.rank() or member.disabled
  })
}

// ## Bylines and aliases

// Each new post's byline is part of what its alias has shown, and enough households fit all of
// that.
fn has_enough_cover(before: State, after: State) -> Bool {
  after.posts.all_changes(before.posts, (_, old_post, new_post) => {
    if old_post is not none { return true }
    signature = new_post?.signature else return true
    alias = after.aliases.get(signature.alias) else return false
    fitting = broadening.count_fitting(before.homes_behind(signature.alias), alias.shown)
    alias.shown.implies(signature.byline)
      and fitting >= before.agreed_households
      and fitting == signature.households
  })
}

fn aliases_forget_nothing(before: State, after: State) -> Bool {
  after.aliases.all_changes(before.aliases, (_, old_alias, new_alias) => {
    earlier = old_alias else return true
    new_alias is some(alias) and alias.shown.implies(earlier.shown)
  })
}

// A person only gains an alias that's brand new, and is for that thread.
fn aliases_are_not_shared(before: State, after: State, user_id: Str) -> Bool {
  after.holders.all_changes(before.holders, ((holder, thread), old_held, new_held) => {
    held = new_held else return false
    holder == user_id
      and not before.aliases.has(held.current)
      and after.aliases.get(held.current)?.thread == thread
      and held.retired == all_of(old_held)
  })
}

// A name is made from an alias's thread and first post, so it's new if that post is.
fn aliases_keep_their_names(before: State, after: State) -> Bool {
  after.aliases.all_changes(before.aliases, (number, old_alias, new_alias) => {
    alias = new_alias else return false
    if old_alias is some(earlier) { return alias == Alias { ..earlier, shown: alias.shown } }
    position = alias.first_post else return false
    not before.posts.has((alias.thread, position))
      and after.posts.get((alias.thread, position))?.signature?.alias == number
  })
}

// A new post is by a neighbor, under their own alias in that thread, and is true of their home.
// They've lived there since the alias was first used, so they're among those that it counts.
fn posts_are_honest(before: State, after: State, user_id: Str) -> Bool {
  after.posts.all_changes(before.posts, ((thread, _), old_post, new_post) => {
    if old_post is not none { return true }
    signature = new_post?.signature else return true
    resident = before.residents.get(user_id) else return false
    household = before.households.get(resident.household_id) else return false
    is_new = not before.aliases.has(signature.alias)
    after.holders.get((user_id, thread))?.current == signature.alias
      and signature.byline.fits(household.place)
      and (is_new or max(resident.since, household.since) <= signature.alias)
  })
}

// ## Support

// Support is counted under its supporter's apartment, or along with a housemate's. Once given, it's
// only ever moved from a duplicate to its main complaint.
fn supports_are_own(before: State, after: State, user_id: Str) -> Bool {
  after.supports.all_changes(before.supports, ((supporter, thread), old_support, new_support) => {
    if newly_same_as(before, after, thread) is some(main) {
      return after.supports.has((supporter, main))
    }

    support = new_support else return supporter == user_id
    if old_support is not none or support.thread != thread { return false }
    if carried_to(before, after, supporter, thread) is some(given) {
      return support.counted_under == given.counted_under
        or may_join(before, supporter, given, thread, support.counted_under)
    }

    supporter == user_id
      and (support.counted_under == before.residents.get(supporter)?.household_id
        or is_with_housemate(before, supporter, thread, support.counted_under))
  })
}

// Whether the main complaint counts this supporter's housemate under that apartment, or someone who
// counts as one with them on the duplicate, or that person's housemate.
fn may_join(state: State, supporter: Str, given: Support, main: Int, apartment: Str) -> Bool {
  (state.supporters_under(given.thread, given.counted_under) + [Text(supporter)]).any(id => {
    state.supports.get((id, main))?.counted_under == apartment
      or is_with_housemate(state, id, main, apartment)
  })
}

// Whether the support of someone who lives with this person is counted under that apartment.
fn is_with_housemate(state: State, person_id: Str, thread: Int, apartment: Str) -> Bool {
  home_id = state.residents.get(person_id)?.household_id else return false
  state.people_in(home_id).any(id => state.supports.get((id, thread))?.counted_under == apartment)
}

// Someone's support of the complaint that this change marks as a duplicate of `main`.
fn carried_to(before: State, after: State, supporter: Str, main: Int) -> Support? {
  :repeated_by(duplicate) = try new_marking(before, after, main) else return none
  before.supports.get((supporter, duplicate))
}

// Wherever they've moved, a press adds nothing if someone in the same household supports already.
fn housemates_count_once(before: State, after: State) -> Bool {
  after.supports.all_changes(before.supports, ((supporter, thread), _, new_support) => {
    if new_support is none or carried_to(before, after, supporter, thread) is not none {
      return true
    }

    resident = before.residents.get(supporter) else return false
    not before.people_in(resident.household_id).any(id => before.supports.has((id, thread)))
      or after.support_total(thread) == before.support_total(thread)
  })
}

// Any support that's new to a complaint has only moved there from a duplicate.
fn adds_no_support(before: State, after: State) -> Bool {
  after.supports.all_changes(before.supports, ((supporter, thread), _, new_support) => {
    new_support is none or carried_to(before, after, supporter, thread) is not none
  })
}

// A complaint's total is its number of rows in `supporter_counts`, whose key is the apartment.
fn is_support_counted(before: State, after: State) -> Bool {
  after.supports.totals_match(
    before.supports,
    key: support => (support.thread, copy support.counted_under),
    amount: _ => 1,
    totals: after.supporter_counts,
    totals_before: before.supporter_counts,
    total: count => count,
  )
}

// ## Posts and complaints

// Every new post is signed with an alias, and no complaint is given any status but open.
fn speaks_only_as_neighbor(before: State, after: State) -> Bool {
  after.posts.all_new_values(
    before.posts,
    post => post.signature is none,
    is_update => not is_update,
  ) and after.threads.all_new_values(before.threads, thread => thread.status, it => it is :open)
}

fn posts_are_not_rewritten(before: State, after: State, user_id: Str, is_steward: Bool) -> Bool {
  after.posts.all_changes(before.posts, ((thread, _), old_post, new_post) => {
    earlier = old_post else return true
    post = new_post else return false
    if earlier.words is not :written(_) or post != (Post { ..earlier, words: post.words }) {
      return false
    }

    match post.words {
      :written(_) => post == earlier
      :withdrawn => is_signed_by(earlier, before.holders.get((user_id, thread)))
      :taken_down(_) => is_steward
    }
  })
}

// A title is never changed, and goes just when its first post's words do.
fn titles_are_not_rewritten(before: State, after: State) -> Bool {
  goes_with_words = after.posts.all_changes(before.posts, ((number, position), _, post) => {
    position != 0 or post?.words is some(:written(_)) or not has_title(after, number)
  })

  goes_with_words
    and after.threads.all_changes(before.threads, (number, old_thread, new_thread) => {
      earlier = old_thread else return true
      thread = new_thread else return false
      is_removed =
        after.posts.get((number, 0)) is some(opening) and opening.words is not :written(_)
      thread.title == earlier.title or (thread.title is none and is_removed)
    })
}

// Whether a complaint exists, and hasn't been removed.
fn has_title(state: State, thread: Int) -> Bool {
  state.threads.get(thread) is some(found) and found.title is not none
}

// A new post has its words, and goes at the end. A title never comes back, so a thread that has one
// after a change also had it before, unless it's new.
fn posts_extend_threads_taking_more(before: State, after: State) -> Bool {
  after.posts.all_changes(before.posts, ((thread, position), old_post, new_post) => {
    if old_post is not none { return true }
    has_title(after, thread)
      and not is_duplicate(before, thread)
      and position == before.posts.count_under(thread)
      and new_post?.words is some(:written(_))
  })
}

fn supports_are_for_threads_taking_more(before: State, after: State) -> Bool {
  after.supports.all_changes(before.supports, ((_, thread), _, new_support) => {
    new_support is none or (has_title(after, thread) and not is_duplicate(after, thread))
  })
}

// A thread begins open, with a neighbor's post. Apart from losing its title, it then only changes
// along with a new post, so its day can't show when it was supported.
fn threads_follow_their_posts(before: State, after: State) -> Bool {
  after.threads.all_changes(before.threads, (number, old_thread, new_thread) => {
    thread = new_thread else return false
    next = (number, before.posts.count_under(number))
    added = if before.posts.has(next) { none } else { after.posts.get(next) }
    earlier = old_thread else return thread.status is :open and added?.signature is not none
    thread.topic == earlier.topic
      and thread.status == (added?.new_status else earlier.status)
      and thread.active_on == (added?.day else earlier.active_on)
  })
}

// A status that a post gives takes effect, and a neighbor's only reopens what was said to be fixed.
fn statuses_are_as_posted(before: State, after: State) -> Bool {
  after.posts.all_changes(before.posts, ((thread, _), old_post, new_post) => {
    if old_post is not none { return true }
    status = new_post?.new_status else return true
    is_reopening = status is :open and before.threads.get(thread)?.status is some(:fixed)
    after.threads.get(thread)?.status == status and (new_post?.signature is none or is_reopening)
  })
}

// ## Any change to the board

// Whether the posts, the support, and who is behind them are all as they were.
fn is_board_unchanged(before: State, after: State) -> Bool {
  after.threads.all_changes(before.threads, (_, _, _) => false)
    and after.posts.all_changes(before.posts, (_, _, _) => false)
    and after.aliases.all_changes(before.aliases, (_, _, _) => false)
    and after.holders.all_changes(before.holders, (_, _, _) => false)
    and after.supports.all_changes(before.supports, (_, _, _) => false)
    and after.supporter_counts.all_changes(before.supporter_counts, (_, _, _) => false)
}

// Whether people's names, their requests and the register's history are all as they were.
fn are_records_unchanged(before: State, after: State) -> Bool {
  after.names.all_changes(before.names, (_, _, _) => false)
    and after.requests.all_changes(before.requests, (_, _, _) => false)
    and after.history.all_changes(before.history, (_, _, _) => false)
}

// ## Daily limits

// A neighbor's post comes by itself, and adds one to their tally for the day that it shows.
fn posts_are_within_limits(before: State, after: State, user_id: Str) -> Bool {
  after.posts.all_changes(before.posts, ((thread, _), old_post, new_post) => {
    (none, some(post)) = (old_post, new_post) else return true
    if post.signature is none { return true }
    if after.posts.size() != before.posts.size() + 1 { return false }
    earlier = before.tallies.get((user_id, post.day)) else Tally {}
    tally = after.tallies.get((user_id, post.day)) else return false
    if before.threads.has(thread) {
      earlier.replies < 100 and tally == Tally { ..earlier, replies: earlier.replies + 1 }
    } else {
      earlier.complaints < 10 and tally == Tally { ..earlier, complaints: earlier.complaints + 1 }
    }
  })
}

// A tally only changes when its own account posts, and never goes down.
fn tallies_only_grow(before: State, after: State, user_id: Str) -> Bool {
  after.tallies.all_changes(before.tallies, ((writer, _), old_tally, new_tally) => {
    earlier = old_tally else Tally {}
    tally = new_tally else return false
    writer == user_id
      and after.posts.size() > before.posts.size()
      and tally.complaints >= earlier.complaints
      and tally.replies >= earlier.replies
  })
}

// ## Letters and deadlines

// A letter is numbered next, or no page would list it. Cancelling one keeps its date, and is
// announced in each of its threads that's neither removed nor a duplicate.
fn letters_are_not_rewritten(before: State, after: State, is_steward: Bool) -> Bool {
  after.letters.all_changes(before.letters, (number, old_letter, new_letter) => {
    letter = new_letter else return false
    if not is_steward { return false }
    earlier = old_letter else return number == before.next_letter() and letter.body is :sent(_)
    (:sent(contents), :cancelled(_)) = (earlier.body, letter.body) else return false
    letter.day == earlier.day and contents.items.all(item => {
      next = (item.complaint, before.posts.count_under(item.complaint))
      not has_title(before, item.complaint)
        or is_duplicate(before, item.complaint)
        or after.posts.get(next)?.landlord_letter == number
    })
  })
}

fn letters_hide_small_totals(before: State, after: State) -> Bool {
  after.letters.all_changes(before.letters, (_, _, new_letter) => {
    letter = new_letter else return true
    :sent(contents) = letter.body else return true
    contents.items.all(item => {
      shown = item.households else return true
      shown >= before.agreed_households and shown == before.support_total(item.complaint)
    })
  })
}

// A complaint that's fixed loses all of its deadlines, so reopening it brings none back.
fn deadlines_follow_letters(before: State, after: State) -> Bool {
  after.threads.all_changes(before.threads, (_, old_thread, new_thread) => {
    thread = new_thread else return false
    earlier = old_thread else return thread.deadlines.is_empty()
    if thread.status == earlier.status and thread.deadlines == earlier.deadlines { return true }
    if thread.status is :fixed { return thread.deadlines.is_empty() }
    earlier.deadlines.all(it => thread.deadlines.has(it) or is_cancelled(after, it.letter))
      and thread.deadlines.all(it => earlier.deadlines.has(it) or is_newly_set(before, after, it))
  })
}

fn is_cancelled(state: State, letter: Int) -> Bool {
  state.letters.get(letter)?.body is some(:cancelled(_))
}

fn is_newly_set(before: State, after: State, deadline: Deadline) -> Bool {
  letter = after.letters.get(deadline.letter) else return false
  :sent(contents) = letter.body else return false
  not before.letters.has(deadline.letter) and contents.deadline == deadline.day
}

// ## Duplicates

fn is_duplicate(state: State, thread: Int) -> Bool {
  state.threads.get(thread)?.same_as is not none
}

// The main complaint, if this is the change that marks a thread as a duplicate.
fn newly_same_as(before: State, after: State, thread: Int) -> Int? {
  if is_duplicate(before, thread) { none } else { after.threads.get(thread)?.same_as }
}

// What the post that a change adds to a thread says of another complaint.
fn new_marking(before: State, after: State, thread: Int) -> Marking? {
  next = (thread, before.posts.count_under(thread))
  if before.posts.has(next) { none } else { after.posts.get(next)?.marking }
}

// The main complaint isn't a duplicate itself, so following the links never goes in a circle.
fn duplicates_are_announced(before: State, after: State, is_steward: Bool) -> Bool {
  after.threads.all_changes(before.threads, (number, old_thread, new_thread) => {
    if new_thread?.same_as == old_thread?.same_as { return true }
    main = newly_same_as(before, after, number) else return false
    duplicate = old_thread else return false
    is_steward
      and duplicate.is_unresolved()
      and duplicate.deadlines.is_empty()
      and before.threads.get(main)?.is_unresolved() == true
      and not is_duplicate(after, main)
      and new_marking(before, after, number) == Marking.same_as(main)
      and new_marking(before, after, main) == Marking.repeated_by(number)
  })
}

// No other post says that a duplicate has been marked.
fn markings_are_true(before: State, after: State) -> Bool {
  after.posts.all_changes(before.posts, ((thread, _), old_post, new_post) => {
    if old_post is not none { return true }
    match new_post?.marking {
      some(:same_as(main)) => newly_same_as(before, after, thread) == main
      some(:repeated_by(duplicate)) => newly_same_as(before, after, duplicate) == thread
      none => true
    }
  })
}

fn marking_spoils_nothing(before: State, after: State) -> Bool {
  after.threads.all_changes(before.threads, (number, _, _) => {
    main = newly_same_as(before, after, number) else return true
    (some(was), some(is_now)) =
      (before.threads.get(main), after.threads.get(main)) else return false
    (is_now.title, is_now.status, is_now.deadlines) == (was.title, was.status, was.deadlines)
      and after.support_total(main) >= before.support_total(main)
      and after.supports.count_by(it => it.thread, number) == 0
      and after.posts.all_changes(before.posts, (_, old_post, _) => old_post is none)
      and after.letters.all_changes(before.letters, (_, _, _) => false)
  })
}
