// Draws long histories that mix posts, support, letters and duplicates with changes to the
// register, and compares the server with model.tests after each step.
import calls { Edit, Seen }
import random { Rng }
import test_tabs { css }
import time
import server/scenarios { TestClient, kill, start, wait }
import ../share/agreement { Agreement }
import ../share/bylines
import ../share/bylines { Byline }
import ../share/complaints { Status }
import ../share/places { Place }
import ./account { joined, signed_in }
import ./board
import ./deadlines
import ./desk
import ./duplicates
import ./everyday { give_role, move, move_out, support_total }
import ./letter_writing
import ./letters
import ./main { play }
import ./model { Complaint, Entry, Mailing, Model }
import ./register
import ./removal { is_warned }
import ./sample_letters { draft, earlier_dates, march, totals }
import ./signing { Terms }
import ./stewarding
import ./support
import ./threads
import ./tower
import ./writing
import ./people

table Step  | weight: F64 {
  complain  | 1.0
  flood     | 0.1
  reply     | 12.0
  support   | 6.0
  withdraw  | 2.0
  take_down | 0.3
  update    | 1.0
  letter    | 1.5
  cancel    | 0.4
  mark      | 1.5
  sleep     | 0.7
  move      | 3.0
  move_out  | 0.7
  role      | 1.0
  correct   | 1.5
  add       | 0.5
  remove    | 0.5
  agree     | 1.0
  restart   | 0.1
}

// The first steward is "admin", who moves in and out like anyone else, and appoints others.
const everyone: List<Text> = ["admin", "ann", "bo", "cy", "di", "ed", "flo", "gus", "hal", "ivy"]

// `names` has the name that each of the model's pens was first seen under.
data History { rng: Rng, clients: Map<Text, TestClient>, model: Model, names: List<Text> = [] }

test "the server agrees with a plain model through a long history" (seed: u32)
    with scenarios, test_tabs {
  set_time_limit(5m)
  play(() => {
    var history = begin(seed)
    for _ in 0..230 {
      step = Step.all[history.rng.weighted(Step.all.map(it => it.weight)) else never]
      history.take_step(step)
      history.compare_board()
      history.compare_stewards()
    }

    for number in 1..=history.model.complaints.size { history.compare_thread(number) }
    history.compare_letters()
    expect Set.of(history.names).size == history.model.pens.size
  })
}

fn begin(seed: u32) -> History {
  clients = Map.of(
    everyone,
    name => (copy name, if name == "admin" { signed_in(name) } else { joined(name) }),
  )
  var history = History {
    rng: random.new(seed),
    clients,
    model: Model { needed: 5, band_floors: 3, stewards: Set.of([Text("admin")]) },
  }

  for _ in 0..12 { history.add_home() }
  for person in everyone { history.move(person) }
  history.agree()
  history
}

fn History.take_step(edit self, step: Step) {
  person = @rng.choice(everyone) else never

  // Most steps go to the latest few complaints, so that people come back to their aliases.
  number = @model.complaints.size - min(@rng.below(6), @rng.below(6))
  match step {
    :move => @move(person)
    :move_out => {
      move_out(@steward(), person)
      @model.move_out(person, steward: "admin")
    }
    :role => @change_role(person)
    :correct => @correct()
    :add => @add_home()
    :remove => @remove_home()
    :agree => @agree()
    :restart => {
      kill()
      start([])
    }
    :sleep => {
      days = @rng.between(1, 3)
      wait(24h * days)
      @model.today += days
    }
    :cancel => @cancel()
    :complain => @complain(person)
    :flood => {
      for _ in 0..11 { @complain(person) }
    }
    _ if number < 1 => @complain(person)
    :reply => @reply(person, number)
    :support => @support(person, number)
    :withdraw => @withdraw(person, number)
    :take_down => @take_down(number)
    :update => @update(number)
    :letter => @send_letter(number)
    :mark => @mark(number)
  }

  if number >= 1 { @compare_thread(number) }
}

fn History.client(self, person: Str) -> TestClient { @clients.get(person) else never }
fn History.steward(self) -> TestClient { @client("admin") }

// ## The register
fn History.any_apartment(edit self) -> Text { @rng.choice(@model.homes.keys()) else never }

// Most homes are on two floors, so that some floors give enough cover by themselves.
fn History.any_place(edit self) -> Place {
  floor = if @rng.chance(0.6) { @rng.between(2, 3) } else { @rng.between(0, 7) }
  Place { floor, stairwell: if @rng.chance(0.7) { "A" } else { "B" } }
}

// The name may be that of an apartment that was removed.
fn History.add_home(edit self) {
  (apartment, place) = (Text("{@rng.below(30)}"), @any_place())
  reply = @steward().post_call(Server.register.add(apartment, place.floor, place.stairwell))
  expect (reply.status() == 200) == (not @model.homes.has(apartment))
  _ = @model.homes.get_or_insert(apartment, place)
}

fn History.remove_home(edit self) {
  home = @rng.choice(@steward().send(Server.tower.homes())) else never
  is_empty = not @model.lodgings.values().has(home.id)
  expect (@steward().post_call(Server.register.remove(Seen.of(home))).status() == 200) == is_empty
  if is_empty { _ = @model.homes.swap_remove(home.id) }
}

fn History.correct(edit self) {
  (apartment, place) = (@any_apartment(), @any_place())
  change = Edit.of(@model.homes.get(apartment) else never, place)
  _ = @steward().send(Server.register.correct(apartment, change))
  @model.correct(apartment, place)
}

fn History.move(edit self, person: Str) {
  apartment = @any_apartment()
  move(@steward(), person, apartment)
  @model.move(person, apartment)
}

fn History.change_role(edit self, person: Str) {
  if person == "admin" { return }
  is_appointed = not @model.stewards.has(person)
  give_role(@steward(), person, if is_appointed { :steward } else { :tenant })
  if is_appointed { @model.stewards.add(person) } else { _ = @model.stewards.swap_remove(person) }
}

fn History.agree(edit self) {
  earlier = Agreement { households: @model.needed, band_floors: @model.band_floors }
  @model.needed = @rng.choice([3, 3, 3, 4, 4, 6]) else never
  @model.band_floors = @rng.between(2, 4)
  agreed = Agreement { households: @model.needed, band_floors: @model.band_floors }
  _ = @steward().send(Server.register.agree(Edit.of(earlier, agreed)))
}

// ## The board
// Someone who is offered no terms makes some up, since the server has to refuse them all the same.
fn History.terms(self, person: Str, thread: Int?) -> Seen<Terms> {
  made_up = Seen.of(Terms { alias: none, needed: 3, bylines: [] })
  offered = @client(person).send(Server.desk.open(thread)) catch _ { return made_up }
  if offered is :open(offer) { Seen.of(offer.terms) } else { made_up }
}

fn History.complain(edit self, person: Str) {
  @compare_untouched_forms()
  (number, facts) = (@model.complaints.size + 1, @rng.choice(bylines.every_choice) else never)
  call = Server.writing.complain(@terms(person, none), facts, :heating, "No heat", "It's cold.")
  expected = @model.sign(person, number, facts)
  expect (@client(person).post_call(call).status() == 200) == (expected is not none)
  entry = expected else return
  @model.complaints.push(Complaint { entries: [entry] })
  @compare_thread(number)
}

fn History.reply(edit self, person: Str, number: Int) {
  (facts, reopens) = (@rng.choice(bylines.every_choice) else never, @rng.chance(0.3))
  call = Server.writing.reply(number, @terms(person, number), facts, "Here too.", reopens)
  expected = if @model.complaints[number - 1].takes_more() {
    @model.sign(person, number, facts)
  } else {
    none
  }

  expect (@client(person).post_call(call).status() == 200) == (expected is not none)
  edit complaint = @model.complaints[number - 1]
  complaint.entries.push(expected else return)
  if reopens and complaint.status is :fixed { complaint.status = :open }
}

fn History.support(edit self, person: Str, number: Int) {
  is_supporting = @rng.chance(0.7)
  client = @client(person)
  household = @model.household_of(person)
  takes_more = @model.complaints[number - 1].takes_more()
  may_read = @model.may_read(person)
  edit complaint = @model.complaints[@model.main_of(number) - 1]
  may_give = @model.lodgings.has(person) and takes_more and not @model.stewards.has(person)
  button = support_button(client, number)
  if may_read and complaint.supporters.has(person) {
    expect button == "Take back my support"
  } else {
    expect button == if may_give { "Add my support" } else { "" }
  }

  may = if is_supporting { may_give } else { may_read }
  expect (client.post_call(Server.support.set(number, is_supporting)).status() == 200) == may
  if not may { return }
  if is_supporting {
    if not complaint.supporters.has(person) { complaint.homes_at_press[person] = household }
    joined = household.filter_map(it => copy complaint.supporters.get(it)).min()
    _ = complaint.supporters.get_or_insert(
      person,
      joined else @model.lodgings.get(person) else never,
    )
  } else {
    _ = complaint.supporters.swap_remove(person)
  }

  expect client.send(Server.support.is_mine(number)) == is_supporting
}

// It's "" if their page has none.
fn support_button(client: TestClient, number: Int) -> Text {
  tab = client.open_tab("/complaints/{number}")
  label = tab.texts(css(".support button")).join(", ")
  tab.close()
  label
}

fn History.withdraw(edit self, person: Str, number: Int) {
  entries = copy @model.complaints[number - 1].entries
  own = List
    .filled_by(entries.size, it => it)
    .filter(it => entries[it].pen is some(pen) and @model.pens[pen].writer == person)
  may_read = @model.may_read(person)
  client = @clients.get(person) else never
  if may_read { expect client.send(Server.removal.mine(number)) == own }

  position = @rng.choice(own + [@rng.below(entries.size)]) else never
  may = may_read and own.has(position) and entries[position].has_words
  is_exposing = may and not @model.has_cover(@model.pens[entries[position].pen else never])
  if may and @model.lodgings.has(person) {
    expect is_warned(client, number, position) == is_exposing
  }

  if is_exposing {
    expect client.send(Server.removal.withdraw(number, position)) fails e
      and e.code == "needs_warning"
  }

  call = Server.removal.withdraw(number, position, was_warned: is_exposing)
  expect (client.post_call(call).status() == 200) == may
  if may {
    @model.complaints[number - 1].entries[position].has_words = false
  }
}

fn History.take_down(edit self, number: Int) {
  position = @rng.below(@model.complaints[number - 1].entries.size)
  reply = @steward().post_call(Server.removal.take_down(number, position, "Rude."))
  edit entry = @model.complaints[number - 1].entries[position]
  expect (reply.status() == 200) == entry.has_words
  entry.has_words = false
}

fn History.update(edit self, number: Int) {
  (seen, status) =
    (Seen.of(@model.complaints[number - 1].status), @rng.choice(Status.all) else never)
  reply = @steward().post_call(Server.stewarding.update(number, seen, status, "News."))
  edit complaint = @model.complaints[number - 1]
  expect (reply.status() == 200) == complaint.takes_more()
  if complaint.takes_more() {
    complaint.entries.push(Entry { pen: none })
    complaint.status = status
    if status is :fixed { complaint.letters_when_fixed = @model.letters.size }
  }
}

// The other complaint may be one that doesn't exist.
fn History.mark(edit self, recent: Int) {
  other = @rng.between(1, @model.complaints.size + 1)
  is_recent_the_main = other <= @model.complaints.size and @rng.chance(0.7)
  (number, main) = if is_recent_the_main { (other, recent) } else { (recent, other) }
  earlier = @model.complaints.map(it => it.households())
  may = @model.mark(number, main)
  expect (@steward().post_call(Server.duplicates.mark(number, main)).status() == 200) == may
  if not may { return }
  for each_number in [number, main] { @compare_thread(each_number) }
  total = support_total(@steward(), main)
  expect earlier[main - 1] <= total <= earlier[main - 1] + earlier[number - 1]
}

// ## Letters to the landlord
fn date_of(day: Int) -> time.Date { march(1).plus_days(day) else never }

fn History.send_letter(edit self, number: Int) {
  var picked = Set.of([number])
  for _ in 0..@rng.below(3) { picked.add(@rng.between(1, @model.complaints.size)) }
  (numbers, days) = (picked.keys().sorted(), @rng.between(1, 5))
  written = draft(picked.keys(), days)
  if not numbers.all(it => @model.complaints[it - 1].is_unresolved()) {
    expect @steward().send(Server.letter_writing.preview(written)) fails e and e.kind is :invalid
    return
  }

  previewed = @steward().send(Server.letter_writing.preview(written))
  expect earlier_dates(previewed) == numbers.map(it => {
    @model.letters.filter(letter => letter.counts_for(it)).map(letter => date_of(letter.day))
  })

  recording = Server.letter_writing.record(written, Seen.of(previewed))
  expect @steward().send(recording) == @model.letters.size + 1
  var letter = Mailing { day: @model.today, deadline: @model.today + days, totals: Map() }
  for each_number in numbers {
    edit complaint = @model.complaints[each_number - 1]
    complaint.entries.push(Entry { pen: none })
    complaint.status = :raised
    letter.totals[each_number] = if complaint.households() < @model.needed {
      none
    } else {
      some(Int(complaint.households()))
    }
  }

  @model.letters.push(letter)
}

fn History.cancel(edit self) {
  index = @rng.below(@model.letters.size + 1)
  reply = @steward().post_call(Server.letter_writing.cancel(index + 1, "Never posted."))
  may = @model.letters.get(index)?.is_cancelled == false
  expect (reply.status() == 200) == may
  if not may { return }
  @model.letters[index].is_cancelled = true
  for number in @model.letters[index].totals.keys() {
    edit complaint = @model.complaints[number - 1]
    if complaint.takes_more() { complaint.entries.push(Entry { pen: none }) }
  }
}

// ## Comparing
fn History.compare_thread(edit self, number: Int) {
  (shown, expected) =
    (@steward().send(Server.threads.read(number)), copy @model.complaints[number - 1])
  expect shown.posts.size == expected.entries.size and shown.status == expected.status
  expect shown.support_total == expected.households()
    and (shown.title is not none) == expected.has_title()
    and shown.same_as == expected.same_as
  expect @steward().send(Server.deadlines.read(number))?.day == @model.deadline(number).map(date_of)
  for position, post in shown.posts {
    entry = expected.entries[position]
    expect (post.words is :written(_)) == entry.has_words
    expect (post.writer is none) == (entry.pen is none)
    (some(writer), some(pen)) = (post.writer, entry.pen) else continue
    if pen == @names.size { @names.push(writer.alias) }
    expect (writer.alias, writer.byline, writer.households)
      == (@names[pen], entry.byline, entry.households)
  }
}

fn History.compare_board(self) {
  listing = @steward().send(Server.board.list(board.Filter {}))
  closed = @model.complaints.count(it => not it.is_unresolved())
  expect (listing.unresolved_count, listing.closed_count)
    == (@model.complaints.size - closed, closed)
  for shown in listing.complaints {
    expected = @model.complaints[shown.number - 1]
    expect (shown.byline, shown.support_total)
      == (expected.entries[0].byline, expected.households())
    expect shown.due?.day == @model.deadline(shown.number).map(date_of)
  }

  overdue = @model.overdue()
  expect listing.overdue_count == overdue.size
  first_page = @steward().send(Server.board.list(board.Filter { shelf: :overdue })).complaints
  expect first_page.map(it => (it.number, Int(it.due?.days_overdue else 0)))
    == overdue[..min(15, overdue.size)]
}

fn History.compare_stewards(self) {
  for it in @steward().send(Server.people.list()) {
    expect (it.lodging.role is :steward) == @model.stewards.has(it.email.cut('@').0)
  }
}

fn History.compare_letters(self) {
  for index, expected in @model.letters {
    shown = @steward().send(Server.letters.read(index + 1))
    expect shown.day == date_of(expected.day)
    expect (shown.body is :cancelled(_)) == expected.is_cancelled
    contents = shown.body.contents() else continue
    expect contents.deadline == date_of(expected.deadline)
    expect contents.items.map(it => it.complaint) == expected.totals.keys()
    expect totals(shown) == expected.totals.values()
  }
}

// A reader who guesses that a form was left as it starts can rule out every household whose form
// starts with another byline. That has to leave the agreed number, unless the band is too empty.
fn History.compare_untouched_forms(self) {
  var starts = Map<Text, Byline>()
  for person, apartment in @model.lodgings {
    :open(offer) = @client(person).send(Server.desk.open(none)) else continue
    starts[apartment] = offer.terms.byline_for(offer.usual_facts) else never
  }

  for apartment, byline in starts {
    if @model.households_in_band(apartment) < @model.needed { continue }
    expect starts.count((_, other) => other == byline) >= @model.needed
  }
}
