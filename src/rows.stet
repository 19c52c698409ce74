// The rows of the store's tables.
import time
import server/store
import ../share/bylines { Byline }
import ../share/complaints { Marking, Message, Status, Title, Topic, Words }
import ../share/landlord_letters { Body, LandlordLetter }
import ../share/places { Apartment, Place }

// ## The register
// A row's `since` is the number that the next alias was to get when the row took its present form.
// Its household can't be behind any earlier alias.

pub data Household { apartment: Apartment, place: Place, since: Size }

// Someone whom a steward has let into a household.
pub data Resident { household_id: Text, since: Size }

pub data ResidentIndexes { household: store.Index<Text> }

pub ResidentIndexes is store.Indexes<Text, Resident> {
  fn add_keys(edit self, _id: Text, resident: Resident) { @household.add(resident.household_id) }
}

// One line of the register's history, which every neighbor can read.
pub data RegisterChange { at: Moment, text: Text }

// ## The board
// None of these says who wrote anything.

// The title goes when the first post's words do. `deadlines` has one for each letter about the
// complaint since it was last marked fixed.
pub data Thread {
  title: Title?,
  topic: Topic,
  status: Status,
  active_on: time.Date,
  deadlines: List<Deadline> = [],
  same_as: Int? = none,  // the main complaint's number, if this is a duplicate
}

pub Thread is store.Row { removed = ["oldest_duplicate"] }

pub data Deadline { letter: Int, day: time.Date }

// Whether posts and support may be added to it.
pub fn Thread.takes_more(self) -> Bool { @title is not none and @same_as is none }

pub fn Thread.is_unresolved(self) -> Bool { @takes_more() and @status is not :fixed }

// A refusal puts this after the complaint's number.
pub fn Thread.why_closed(self) -> Text? {
  claim (result is none) == @is_unresolved()

  if @title is none { return "has been removed" }
  if @same_as is some(main) { return "is the same as No. {main}" }
  if @status is :fixed { "has been marked fixed" } else { none }
}

// It's the earliest, so a reminder buys the landlord no time.
pub fn Thread.deadline(self) -> time.Date? {
  claim (result is none)
    == (@title is none or @same_as is not none or @status is :fixed or @deadlines.is_empty())
  claim if result is some(day) {
    @deadlines.any(it => it.day == day) and @deadlines.all(it => day <= it.day)
  }

  if @is_unresolved() { @deadlines.map(it => it.day).min() } else { none }
}

// `shown` is what all of the alias's bylines say, taken together. `first_post` is the position that
// it's named after, and is none for an alias from the first release.
pub data Alias { thread: Int, shown: Byline, first_post: Size? = none }

// `households` is how many fitted the alias's bylines, including this one, when it was posted.
pub data Signature { alias: Size, byline: Byline, households: Size }

// It has a day and no time, since neighbors know who is home when. A steward's update has no
// signature, and `new_status` is only there if the post changed how the complaint stands.
pub data Post {
  day: time.Date,
  signature: Signature?,
  new_status: Status?,
  words: Words,
  landlord_letter: Int? = none,  // the number of the letter that an update is about
  marking: Marking? = none,
}

// Every post that's signed "the steward" is made here.
pub fn stewards_update(
  day: time.Date,
  message: Message,
  new_status: Status? = none,
  landlord_letter: Int? = none,
  marking: Marking? = none,
) -> Post {
  Post { day, signature: none, new_status, words: :written(message), landlord_letter, marking }
}

// ## Letters to the landlord

pub data SavedLetter { day: time.Date, body: Body }
pub type Letters = store.Table<Int, SavedLetter, store.InMemory, LetterIndexes>

pub fn SavedLetter.numbered(self, number: Int) -> LandlordLetter {
  LandlordLetter { number, day: @day, body: @body }
}

// A letter that has been cancelled is no longer about any complaint.
pub data LetterIndexes { complaint: store.Index<Int> }

pub LetterIndexes is store.Indexes<Int, SavedLetter> {
  fn add_keys(edit self, _number: Int, letter: SavedLetter) {
    contents = letter.body.contents() else return
    for item in contents.items { @complaint.add(item.complaint) }
  }
}

// ## Secrets

// One person's aliases in one thread. They only have more than one if the register has changed
// under them.
pub data Held { current: Size, retired: List<Size> }

// How much one person has posted as a neighbor on one day, including what has since been removed.
pub data Tally { complaints: Size = 0, replies: Size = 0 }

// One person's support for a complaint. `counted_under` is the id of an apartment in the register.
// `lived_with` has the ids of everyone in their home when they pressed, unless that was before
// there were duplicates.
pub data Support { thread: Int, counted_under: Text, lived_with: List<Text>? = none }

pub Support is store.Row { counted_under as "household_id" }

pub type Supports = store.Table<(Text, Int), Support, store.InMemory, SupportIndexes>

pub data SupportIndexes { thread: store.Index<Int>, apartment: store.Index<(Int, Text)> }

pub SupportIndexes is store.Indexes<(Text, Int), Support> {
  fn add_keys(edit self, key: (Text, Int), support: Support) {
    @thread.add(key.1)
    @apartment.add((key.1, copy support.counted_under))
  }
}

// How many of a complaint's supporters are counted under one apartment. With none, it has no row.
pub type SupporterCount = Size where it >= 1
