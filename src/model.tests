// A slow, plain version of the board, written from NOTES.md, which histories.tests compares with
// the server. It shares none of the server's logic, and has no `since`. Each alias lists the people
// who could be behind it, and crosses off whoever moves.
import ../share/bylines { Byline, Facts, Floors }
import ../share/complaints { Status }
import ../share/places { Place }

pub data Pen { writer: Text, thread: Int, suspects: List<Text>, bylines: List<Byline> }

// `pen` is a position in `Model.pens`, and is none for a steward's update.
pub data Entry {
  pen: Int?,
  byline: Byline = Byline {},
  households: Int = 0,
  has_words: Bool = true,
  day: Int = 0,
}

pub data Complaint {
  entries: List<Entry> = [],
  status: Status = :open,
  supporters: Map<Text, Text> = Map(),  // the apartment that each is counted under
  letters_when_fixed: Size = 0,  // how many letters there were when it was last marked fixed
  homes_at_press: Map<Text, List<Text>> = Map(),  // who each supporter lived with when they pressed
  same_as: Int? = none,
}

// `totals` has each complaint's number, and the total of support that the letter gives for it.
pub data Mailing { day: Int, deadline: Int, totals: Map<Int, Int?>, is_cancelled: Bool = false }

pub data Model {
  needed: Int,
  band_floors: Int,
  homes: Map<Text, Place> = Map(),    // by apartment
  lodgings: Map<Text, Text> = Map(),  // each neighbor's apartment
  stewards: Set<Text>,
  pens: List<Pen> = [],
  complaints: List<Complaint> = [],  // The first is number 1.
  letters: List<Mailing> = [],       // and so is the first of these
  today: Int = 0,                    // Days are counted from the history's first.
}

// With no apartment, they move out.
pub fn Model.move(edit self, person: Str, apartment: Text?) {
  if @lodgings.get(person) == apartment { return }
  for edit pen in @pens { pen.suspects.retain(it => it != person) }
  if apartment is some(new_one) {
    @lodgings[person] = new_one
  } else {
    _ = @lodgings.swap_remove(person)
  }
}

// A steward who is moved out by another stops being one.
pub fn Model.move_out(edit self, person: Str, steward: Str) {
  if person != steward and @lodgings.has(person) { _ = @stewards.swap_remove(person) }
  @move(person, none)
}

pub fn Model.may_read(self, person: Str) -> Bool { @stewards.has(person) or @lodgings.has(person) }

pub fn Model.correct(edit self, apartment: Str, place: Place) {
  if @homes.get(apartment) == place { return }
  @homes[apartment] = place
  for edit pen in @pens { pen.suspects.retain(it => @lodgings.get(it) != apartment) }
}

// Everyone who lives with this person, including themselves.
pub fn Model.household_of(self, person: Str) -> List<Text> {
  @lodgings.keys().filter(it => @lodgings.get(it) == @lodgings.get(person))
}

// The apartments that a reader can't rule out.
fn Model.crowd(self, suspects: [Text], bylines: [Byline]) -> Size {
  @homes.count((apartment, place) => {
    suspects.any(it => @lodgings.get(it) == apartment) and bylines.all(it => is_true_of(it, place))
  })
}

// Whether enough households could still be behind an alias.
pub fn Model.has_cover(self, pen: Pen) -> Bool { @crowd(pen.suspects, pen.bylines) >= @needed }

fn is_true_of(byline: Byline, place: Place) -> Bool {
  (byline.floors?.low else 0) <= place.floor <= (byline.floors?.high else 200)
    and (byline.stairwell else place.stairwell) == place.stairwell
}

fn Model.band_of(self, floor: Int) -> Floors {
  floors = @homes.values().map(it => it.floor)
  top = floors.max() else never
  var low = floors.min() else never
  loop {
    next = low + @band_floors
    if next + @band_floors - 1 > top { return Floors { low, high: top } }
    if floor < next { return Floors { low, high: next - 1 } }
    low = next
  }
}

// How many households have joined in this apartment's band.
pub fn Model.households_in_band(self, apartment: Str) -> Size {
  band = @band_of(@homes.get(apartment)?.floor else never)
  @crowd(@lodgings.keys(), [Byline { floors: band }])
}

// The most detailed come first.
fn Model.offers(self, home: Place, facts: Facts) -> List<Byline> {
  ladder = [some(Floors { low: home.floor, high: home.floor }), some(@band_of(home.floor)), none]
  var offers = List<Byline>()
  for floors in ladder[Int(facts.floor)..] {
    if facts.shows_stairwell { offers.push(Byline { floors, stairwell: home.stairwell }) }
    offers.push(Byline { floors })
  }

  offers
}

// Each of today's posts counts, whether or not it still has its words.
fn Model.has_reached_limit(self, writer: Str, thread: Int) -> Bool {
  is_complaint = thread > @complaints.size
  var posted = 0
  for complaint in @complaints {
    alike = if is_complaint { complaint.entries[..1] } else { complaint.entries[1..] }
    posted += alike.count(
      it => it.day == @today and it.pen is some(pen) and @pens[pen].writer == writer
    )
  }

  posted >= if is_complaint { 10 } else { 100 }
}

// Returns the entry that a post would get, or none if it has to be refused.
pub fn Model.sign(edit self, writer: Str, thread: Int, facts: Facts) -> Entry? {
  home = @homes.get(try @lodgings.get(writer)) else never
  if @has_reached_limit(writer, thread) { return none }
  var index =
    @pens.find_last_where(it => it.writer == writer and it.thread == thread) else @pens.size
  goes_on = @pens.get(index) is some(pen) and pen.suspects.has(writer) and @has_cover(pen)
  if not goes_on {
    if @crowd(@lodgings.keys(), []) < @needed { return none }
    index = @pens.size
    @pens.push(Pen { writer, thread, suspects: @lodgings.keys(), bylines: [] })
  }

  var best: Entry? = none
  for byline in @offers(home, facts) {
    households = @crowd(@pens[index].suspects, @pens[index].bylines + [byline])
    if @needed <= households < (best?.households else 1_000) {
      best = Entry { pen: index, byline, households, day: @today }
    }
  }

  entry = best else never
  @pens[index].bylines.push(entry.byline)
  entry
}

pub fn Complaint.has_title(self) -> Bool { @entries[0].has_words }

pub fn Complaint.households(self) -> Size { Set.of(@supporters.values()).size }

pub fn Complaint.takes_more(self) -> Bool { @has_title() and @same_as is none }

pub fn Complaint.is_unresolved(self) -> Bool { @takes_more() and @status != :fixed }

// The complaint that this one's support counts toward.
pub fn Model.main_of(self, number: Int) -> Int {
  if @complaints[number - 1].same_as is some(main) { @main_of(main) } else { number }
}

fn Complaint.pressed_with(self, person: Str, other: Str) -> Bool {
  @supporters.has(person) and @homes_at_press.get(person)?.has(other) == true
}

// A supporter, the housemates who count as one with them, and theirs.
fn Model.counting_as_one(self, complaint: Complaint, person: Str) -> List<Text> {
  var group: List<Text> = [person]
  for _ in 0..complaint.supporters.size {
    group = complaint.supporters.keys().filter(other => {
      complaint.supporters.get(other) == complaint.supporters.get(person) and group.any(it => {
        @household_of(it).has(other)
          or complaint.pressed_with(it, other)
          or complaint.pressed_with(other, it)
      })
    })
  }

  group
}

// The apartment that the main complaint counts one of the duplicate's supporters under, through
// their own support or a housemate's.
fn Model.counted_on(self, main: Complaint, duplicate: Complaint, person: Str) -> Text? {
  if main.supporters.get(person) is some(own) { return own }
  @household_of(person)
    .filter(it => duplicate.pressed_with(person, it) or main.pressed_with(it, person))
    .filter_map(it => copy main.supporters.get(it))
    .min()
}

// Returns false if it has to be refused.
pub fn Model.mark(edit self, number: Int, main: Int) -> Bool {
  if number == main or main > @complaints.size or @deadline(number) is not none { return false }
  if not [number, main].all(it => @complaints[it - 1].is_unresolved()) { return false }
  (duplicate, was) = (copy @complaints[number - 1], copy @complaints[main - 1])
  for person, apartment in duplicate.supporters {
    if was.supporters.has(person) { continue }
    joined = @counting_as_one(duplicate, person).filter_map(it => @counted_on(was, duplicate, it))
    @complaints[main - 1].supporters[person] = joined.min() else apartment
    @complaints[main - 1].homes_at_press[person] = duplicate.homes_at_press.get(person) else never
  }

  for each_number in [number, main] {
    @complaints[each_number - 1].entries.push(Entry { pen: none })
  }

  @complaints[number - 1].same_as = main
  @complaints[number - 1].supporters = Map()
  true
}

pub fn Mailing.counts_for(self, number: Int) -> Bool { not @is_cancelled and @totals.has(number) }

pub fn Model.deadline(self, number: Int) -> Int? {
  complaint = @complaints[number - 1]
  if not complaint.is_unresolved() { return none }
  since_fixed = @letters[complaint.letters_when_fixed..]
  since_fixed.filter(it => it.counts_for(number)).map(it => it.deadline).min()
}

// The overdue complaints' numbers, each with its days overdue, in the order that they're listed.
pub fn Model.overdue(self) -> List<(Int, Int)> {
  var listed = List<(Int, Int)>()
  for day in 0..@today {
    for number in 1..=@complaints.size {
      if @deadline(number) == day { listed.push((number, @today - day)) }
    }
  }

  listed
}
