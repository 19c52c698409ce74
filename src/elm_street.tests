// The tower that scenes about letters are played in. It's sample.walkup on March 1, 2027, with
// three open complaints, which 4, 2 and 3 households support.
import calls { ExportCall, Seen }
import time
import server/scenarios { TestClient, wait }
import ../share/complaints { Status, Topic }
import ../share/landlord_letters { LandlordLetter }
import ./board { Filter }
import ./deadlines
import ./drafting { Ask, Draft }
import ./duplicates
import ./everyday { give_support, let_in }
import ./letter_writing
import ./letters
import ./sample
import ./sample { Walkup, floor_only, seen_terms, walkup }
import ./stewarding
import ./threads
import ./writing

pub data Street { steward: TestClient, neighbors: Map<Text, TestClient> }

pub fn Street.at(self, apartment: Str) -> TestClient { @neighbors.get(apartment) else never }

pub fn elm_street() -> Street {
  Walkup { steward, neighbors } = walkup()
  w = Street { steward, neighbors }
  w.complain("101", :heating, "No heat since Tuesday", ["101", "102", "103", "201"])
  w.complain("201", :pests, "Mice in my kitchen", ["201", "202"])
  w.complain("301", :elevator, "Stuck again", ["202", "203", "301"])
  give_support(let_in(w.steward, "gus", "201"), 1)
  w
}

// The same tower for scenes about duplicates, where three complaints are about the heating.
pub fn cold_street() -> Street {
  Walkup { steward, neighbors } = walkup()
  w = Street { steward, neighbors }
  w.complain("101", :heating, "No heat since Tuesday", ["101", "102"])
  w.complain("201", :heating, "Cold radiators", ["201", "202"])
  sample.reply(w.at("203"), 2, floor_only)
  w.complain("301", :heating, "The boiler is off", ["301"])
  w.complain("103", :elevator, "Stuck again", ["101", "103", "203"])
  w
}

pub fn Street.mark(self, number: Int, same_as: Int) {
  @steward.send(Server.duplicates.mark(number, same_as))
}

pub fn Street.complain(self, apartment: Str, topic: Topic, title: Str, supporters: [Str]) {
  (writer, message) = (@at(apartment), Text("It's bad on {topic.name} days."))
  seen = seen_terms(writer, none)
  number = writer.send(Server.writing.complain(seen, floor_only, topic, title, message))
  for supporter in supporters { give_support(@at(supporter), number) }
}

pub fn Street.set_status(self, number: Int, status: Status) {
  seen = Seen.of(@steward.send(Server.threads.read(number)).status)
  @steward.send(Server.stewarding.update(number, seen, status, "News."))
}

pub const requests: List<Text> = [
  "Restore the heating",
  "Send pest control",
  "Repair the elevator",
  "Mend the leak",
]

pub fn draft(complaints: [Int], days: Int = 14) -> Draft {
  asks = complaints.map(complaint => Ask {
    complaint,
    request: requests[(complaint - 1) % requests.size],
  })

  Draft { from: "The tenants of 12 Elm Street", to: "Tower Estates", days, asks }
}

pub fn Street.preview(self, complaints: [Int], days: Int = 14) -> LandlordLetter {
  @steward.send(Server.letter_writing.preview(draft(complaints, days)))
}

// The call that records a letter as it's previewed now, to be sent then or later.
pub fn recording(steward: TestClient, letter: Draft) -> ExportCall<Int> {
  Server.letter_writing.record(letter, Seen.of(steward.send(Server.letter_writing.preview(letter))))
}

pub fn send_letter(steward: TestClient, complaints: [Int], days: Int = 14) -> Int {
  steward.send(recording(steward, draft(complaints, days)))
}

pub fn Street.letter(self, number: Int) -> LandlordLetter {
  @at("102").send(Server.letters.read(number))
}

pub fn Street.status(self, number: Int) -> Status {
  @at("102").send(Server.threads.read(number)).status
}

// Each of the steward's updates in a thread, and the letter that it's about.
pub fn Street.updates(self, number: Int) -> List<(Text, Int?)> {
  posts = @at("102").send(Server.threads.read(number)).letters
  posts.filter(it => it.writer is none).map(it => (it.words.text(), it.landlord_letter))
}

pub fn Street.deadline(self, number: Int) -> time.Date? {
  @at("102").send(Server.deadlines.read(number))?.day
}

// The numbers of the overdue complaints, in order, each with how many days overdue it is.
pub fn Street.overdue(self, filter: Filter = Filter {}) -> List<(Int, Int)> {
  listing = @at("102").send(Server.board.list(Filter { ..filter, shelf: :overdue }))
  listing.complaints.map(it => (it.number, Int(it.due?.days_overdue else never)))
}

// Lets time pass, from one day of March to another.
pub fn skip(from: Int, to: Int) { wait(24h * (to - from)) }

pub fn march(day: Int) -> time.Date { time.Date.of(2027, 3, day) else never }

// The total of support that a letter gives for each of its complaints.
pub fn totals(letter: LandlordLetter) -> List<Int?> {
  (letter.body.contents() else never).items.map(item => item.households)
}

pub fn earlier_dates(letter: LandlordLetter) -> List<List<time.Date>> {
  (letter.body.contents() else never).items.map(item => item.earlier)
}
