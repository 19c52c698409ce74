// What the server saves, and the rules that it follows. Rows are held in memory, and each change is
// synced to a log on disk before the reply is sent.
part rules
part secrets
part support_counting

import time
import server/members
import server/saved_state
import server/store
import ../share/agreement { Agreement, BandSize, CrowdSize }
import ../share/bylines { Byline, Floors }
import ../share/complaints { Marking }
import ../share/landlord_letters { LandlordLetter }
import ../share/places { Apartment, Place }
import ./access { Reader }
import ./broadening
import ./roles { Role }
import ./rows {
  Alias, Deadline, Held, Household, Letters, Post, RegisterChange, Resident, ResidentIndexes,
  Support, SupporterCount, Supports, Tally, Thread,
}

// A form shows the message that follows each `where`.
pub type UserName = Text
  where not it.is_blank() and it.char_count() <= 100, "Enter a name of up to 100 characters."

pub type State {
  // A writer's bylines have to fit this many households.
  pub agreed_households: CrowdSize = 5,
  pub band_floors: BandSize = 3,
  pub history: store.Table<Int, RegisterChange> = store.Table(),  // numbered from 0
  pub names: store.Table<Text, UserName> = store.Table(),         // by account id

  // A household's id is the `name_key` of its apartment, so no apartment can be entered twice.
  pub households: store.Table<Text, Household> = store.Table(),

  // These are by account id. A request has the apartment that a newcomer says is theirs.
  pub requests: store.Table<Text, Apartment> = store.Table(),
  pub residents: store.Table<Text, Resident, store.InMemory, ResidentIndexes> = store.Table(),

  pub threads: store.Table<Int, Thread> = store.Table(),     // numbered from 1
  pub posts: store.Table<(Int, Int), Post> = store.Table(),  // by thread, and position from 0
  pub aliases: store.Table<Int, Alias> = store.Table(),      // numbered from 0
  pub letters: Letters = store.Table(),                      // numbered from 1

  // Even the keys of these are secret, which a `Private` row's aren't. So they aren't `pub`, and
  // other modules have to go through secrets.stet or support_counting.stet.
  holders: store.Table<(Text, Int), Held> = store.Table(),  // by account id and thread
  supports: Supports = store.Table(),                       // by account id and thread

  // By thread and the apartment that they're counted under.
  supporter_counts: store.Table<(Int, Text), SupporterCount> = store.Table(),

  // By account id and day. Earlier days are kept, since the clock or the time zone may be put back.
  tallies: store.Table<(Text, time.Date), Tally> = store.Table(),
}

// Earlier releases saved these two tables under other names.
pub State is store.Tables {
  supports as "backings"
  supporter_counts as "support"
}

pub const database = saved_state.Database<State>.new()

// Users sign in with an email address that they've shown is theirs. Their session is in a cookie.
pub const store_options: saved_state.Options = saved_state.Options {
  members: members.Options {
    token_transport: :cookie,
    names: :confirmed_emails,
    top_role: Role.steward.rank(),  // so that one who leaves can be removed by another
  },
}

pub State is saved_state.Stored {
  keeps_members = true
  keeps_jobs = true
  staff_role = Role.steward.rank()  // The lowest rank for an export that takes `Staff`.

  // This runs after every change, whichever mutation, job or sign-up made it. If a rule is broken,
  // nothing is saved. rules.stet spells each one out, under the same headings.
  fn rules(before: State, after: State, edit tx: saved_state.Tx) {
    // A new table won't compile until it's listed here.
    State {
      names: _,
      requests: _,
      history: _,
      posts: _,
      threads: _,
      agreed_households: _,
      band_floors: _,
      households: _,
      residents: _,
      aliases: _,
      letters: _,
      holders: _,
      supports: _,
      supporter_counts: _,
      tallies: _,
    } = after

    is_steward = tx.role >= Role.steward.rank()

    // ## Accounts

    kept_own_name = tx.keeps_rule(
      "nobody sets someone else's name",
      sets_only_own_name(before, after, tx.user_id),
    )
    proved require kept_own_name

    kept_own_request = tx.keeps_rule(
      "nobody asks to be let in for someone else",
      asks_only_for_self(before, after, tx.user_id, is_steward),
    )
    proved require kept_own_request

    // ## The register

    is_same_register = is_register_unchanged(before, after)
    kept_register =
      tx.keeps_rule("only a steward changes the register", is_steward or is_same_register)
    proved require kept_register

    is_recorded = is_same_register or after.history.size() > before.history.size()
    kept_history = tx.keeps_rule(
      "every change to the register is added to its history, and stays there",
      is_recorded and history_only_grows(before, after, tx.now, is_steward),
    )
    proved require kept_history

    kept_arrivals = tx.keeps_rule(
      "a household or a resident is saved with when it came to its place",
      arrivals_are_dated(before, after),
    )
    proved require kept_arrivals

    // The harm that those dates prevent. A test's bad changes skip this, as they do `keeps_rule`.
    if not tx.skips_proof {
      proved require no_crowd_gains_a_household(before, after)
    }

    // This is only checked, since a proof can't follow what a change does to an account.
    tx.guard_rule(
      "whoever is moved out by someone else can't go on as a steward",
      leavers_lose_the_board(before, after, tx.members, tx.user_id),
    )

    // ## Bylines and aliases

    kept_cover = tx.keeps_rule(
      "an alias's bylines, taken together, fit enough households when posted",
      has_enough_cover(before, after) and aliases_forget_nothing(before, after),
    )
    proved require kept_cover

    kept_aliases = tx.keeps_rule(
      "an alias belongs to one person and one thread",
      aliases_are_not_shared(before, after, tx.user_id),
    )
    proved require kept_aliases

    kept_alias_names = tx.keeps_rule(
      "an alias is named after its first post, and keeps that name",
      aliases_keep_their_names(before, after),
    )
    proved require kept_alias_names

    kept_honest = tx.keeps_rule(
      "a neighbor posts under their own alias, with a byline that's true",
      posts_are_honest(before, after, tx.user_id),
    )
    proved require kept_honest

    // ## Support
    // More about it is under "Posts and complaints", under "Duplicates", and in `invariants`.

    kept_own_support = tx.keeps_rule(
      "a neighbor gives only their own support, from their own household",
      supports_are_own(before, after, tx.user_id),
    )
    proved require kept_own_support

    kept_once = tx.keeps_rule(
      "a press doesn't raise the total if a housemate supports already",
      housemates_count_once(before, after),
    )
    proved require kept_once

    kept_no_steward_support = tx.keeps_rule(
      "a steward never adds support",
      not is_steward or adds_no_support(before, after),
    )
    proved require kept_no_steward_support

    // ## Posts and complaints

    kept_updates = tx.keeps_rule(
      "only a steward posts an update or closes a complaint",
      is_steward or speaks_only_as_neighbor(before, after),
    )
    proved require kept_updates

    kept_posts = tx.keeps_rule(
      "nobody rewrites a post, and only its writer or a steward removes its words",
      posts_are_not_rewritten(before, after, tx.user_id, is_steward)
        and titles_are_not_rewritten(before, after),
    )
    proved require kept_posts

    kept_adding = tx.keeps_rule(
      "posts and support are only added to a complaint that's neither removed nor a duplicate",
      posts_extend_threads_taking_more(before, after)
        and supports_are_for_threads_taking_more(before, after),
    )
    proved require kept_adding

    kept_threads = tx.keeps_rule(
      "a complaint keeps its topic, and only a post that says so changes how it stands",
      threads_follow_their_posts(before, after) and statuses_are_as_posted(before, after),
    )
    proved require kept_threads

    // ## Any change to the board

    is_same_board = is_board_unchanged(before, after)
    kept_out = tx.keeps_rule(
      "only a neighbor or a steward changes anything on the board",
      is_same_board or is_steward or before.residents.has(tx.user_id),
    )
    proved require kept_out

    // A mark on a writer's own row, or a line with a time, would show a steward who had posted.
    kept_unmarked = tx.keeps_rule(
      "a change to the board leaves no mark on an account or the register",
      is_same_board or (is_same_register and are_records_unchanged(before, after)),
    )
    proved require kept_unmarked

    // ## Daily limits

    kept_limits = tx.keeps_rule(
      "no account posts more than 10 complaints or 100 replies in a day",
      posts_are_within_limits(before, after, tx.user_id)
        and tallies_only_grow(before, after, tx.user_id),
    )
    proved require kept_limits

    // ## Letters and deadlines

    kept_letters = tx.keeps_rule(
      "only a steward records a letter, and it only changes if one cancels it for all to see",
      letters_are_not_rewritten(before, after, is_steward),
    )
    proved require kept_letters

    kept_letter_totals = tx.keeps_rule(
      "a letter only shows a total of support that's true, and is at least the agreed number",
      letters_hide_small_totals(before, after),
    )
    proved require kept_letter_totals

    kept_deadlines = tx.keeps_rule(
      "only a new letter gives a deadline, and it lasts until that's cancelled or the complaint is fixed",
      deadlines_follow_letters(before, after),
    )
    proved require kept_deadlines

    // ## Duplicates

    kept_duplicates = tx.keeps_rule(
      "only a steward marks a duplicate, for good, and both threads show it",
      duplicates_are_announced(before, after, is_steward) and markings_are_true(before, after),
    )
    proved require kept_duplicates

    kept_mains = tx.keeps_rule(
      "marking moves all support, lowers no main total, and changes no earlier post or letter",
      marking_spoils_nothing(before, after),
    )
    proved require kept_mains
  }

  // This runs after every change too, and a release tests it on the rows that it starts with.
  fn invariants(before: State, after: State, edit checks: saved_state.Checks) {
    State { households, residents, aliases, .. } = after
    has_household = residents.all_new_values(
      before.residents,
      it => it.household_id,
      id => households.has(id),
    )
      and households.all_changes(before.households, (id, _, _) => {
        households.has(id) or not after.is_on_board(id)
      })

    checks.guard_rule("every neighbor's household is in the register", has_household)

    // Otherwise a `since` of `next_alias()` wouldn't be later than every alias.
    is_numbered = aliases.all_changes(before.aliases, (number, old_alias, new_alias) => {
      new_alias is not none and (old_alias is not none or 0 <= number < after.next_alias())
    })

    kept_numbers = checks.keeps_rule("aliases are numbered from 0, with no gaps", is_numbered)
    proved require kept_numbers

    kept_counts = checks.keeps_rule(
      "a household counts once, and only while it supports",
      is_support_counted(before, after),
    )
    proved require kept_counts
  }
}

pub fn State.agreement(self) -> Agreement {
  Agreement { households: @agreed_households, band_floors: @band_floors }
}

// A household is on the board once someone in it has been let in.
pub fn State.is_on_board(self, household_id: Str) -> Bool {
  @residents.count_by(it => it.household, household_id) > 0
}

// The ids of the accounts that have been let into a household.
pub fn State.people_in(self, household_id: Str) -> List<Text> {
  @residents.all_with_key(it => it.household, household_id).keys()
}

// The ids of the households that could have been behind an alias ever since it was first used.
pub fn State.households_behind(self, alias: Size) -> List<Text> {
  @households.all().keys().filter(id => @is_behind(id, alias))
}

// Where those households are.
pub fn State.homes_behind(self, alias: Size) -> List<Place> {
  // No household is counted twice, left out, or put in the wrong place.
  claim result
    == @households.entries().filter(((id, _)) => @is_behind(id, alias)).map(((_, it)) => it.place)

  var homes = List<Place>()
  registered = @households.all().to_list()
  for done, (household_id, household) in registered {
    invariant homes
      == registered[..done].filter(((id, _)) => @is_behind(id, alias)).map(((_, it)) => it.place)

    if @is_behind(household_id, alias) { homes.push(household.place) }
  }

  homes
}

// An empty apartment gives no cover, and nor does one that came later, or whose people all did.
spec fn State.gives_cover(self, household_id: Str, alias: Int) -> Bool {
  @households.row(household_id) is some(home) and home.since <= alias and any person_id: Text {
    @residents.row(person_id) is some(it) and it.household_id == household_id and it.since <= alias
  }
}

fn State.is_behind(self, household_id: Str, alias: Size) -> Bool {
  claim result == @gives_cover(household_id, alias)

  household = @households.get(household_id) else return false
  residents = @residents.all_with_key(it => it.household, household_id).values()
  household.since <= alias and residents.any(resident => resident.since <= alias)
}

pub fn State.next_alias(self) -> Size { @aliases.size() }
pub fn State.next_thread(self) -> Int { @threads.size() + 1 }
pub fn State.next_letter(self) -> Int { @letters.size() + 1 }

pub fn State.letter(self, number: Int) -> LandlordLetter? { @letters.get(number)?.numbered(number) }

// The complaint that this one's support counts toward. That's itself, unless it's a duplicate.
pub fn main_of(threads: store.Table<Int, Thread>, number: Int) -> Int {
  claim threads.row(result)?.same_as is none
  claim result == number or threads.row(number)?.same_as is not none

  var main = number
  while threads.get(main)?.same_as is some(next) {
    invariant main == number or threads.row(number)?.same_as is not none

    main = next
  }

  main
}

// Adds a post to the end of a thread.
pub fn State.add_post(edit self, number: Int, take post: Post) {
  thread = @threads.get(number) else panic("the caller has found or made the thread")
  status = post.new_status else thread.status
  deadlines: List<Deadline> = if status is :fixed { [] } else { thread.deadlines }
  @threads.put(number, Thread { ..thread, status, active_on: post.day, deadlines })
  @posts.insert((number, @posts.count_under(number)), post)
}

// The lowest floor in the register, and the highest.
pub fn State.floors(self) -> Floors {
  claim every _, it in @households.contents() { result.low <= it.place.floor <= result.high }
  claim @households.size() == 0
    or any _, it in @households.contents() { it.place.floor == result.low }
  claim @households.size() == 0
    or any _, it in @households.contents() { it.place.floor == result.high }

  floors = @households.all().values().map(household => household.place.floor)
  Floors { low: floors.min() else 0, high: floors.max() else 0 }
}

pub fn State.household_of(self, resident: Resident) -> Household {
  @households.get(resident.household_id) else panic("an invariant keeps it in the register")
}

pub fn State.record(edit self, tx: saved_state.Tx, text: Str) {
  @history.insert(@history.size(), RegisterChange { at: tx.now, text })
}
