// The towers that scenes are played in. everyday.tests has what people do there.
import calls { Seen }
import time
import server/scenarios { TestClient }
import ../share/complaints { Status, Topic }
import ../share/landlord_letters { LandlordLetter }
import ./account { signed_in }
import ./board { Filter }
import ./deadlines
import ./duplicates
import ./everyday { agree_on, floor_only, give_support, let_in, reply, seen_terms }
import ./letter_writing
import ./letters
import ./register
import ./sample_letters { draft }
import ./stewarding
import ./threads
import ./writing

// ## The block
// It has two stairwells. A byline has to fit 3 households, and a band is 2 floors.
//
//     floor 4   401      402    |  403 flo   404
//     floor 3   301      302    |  303 ed    304
//     floor 2   201 ann  202 bo |  203 cy    204
//     floor 1   101 di   102    |  103       104
//               stairwell A     |  stairwell B

pub data Block {
  steward: TestClient,
  ann: TestClient,
  bo: TestClient,
  cy: TestClient,
  di: TestClient,
  ed: TestClient,
  flo: TestClient,
}

pub fn block() -> Block {
  steward = signed_in("admin")
  steward.send(Server.register.add_floors(1, 4, "A, B", 2))
  agree_on(steward, 3, band_floors: 2)
  Block {
    ann: let_in(steward, "ann", "201"),
    bo: let_in(steward, "bo", "202"),
    cy: let_in(steward, "cy", "203"),
    di: let_in(steward, "di", "101"),
    ed: let_in(steward, "ed", "303"),
    flo: let_in(steward, "flo", "403"),
    steward,
  }
}

// ## Walkups
// These have floors 1 to 3, one stairwell and three apartments on each floor. A byline has to fit 3
// households, and a band is 3 floors. Each neighbor is named after their apartment.

pub data Walkup { steward: TestClient, neighbors: Map<Text, TestClient> }

pub fn walkup() -> Walkup {
  walkup_of(3, ["101", "102", "103", "201", "202", "203", "301"])
}

// The same with floors 1 to 6, where 401 is the only household in its band.
pub fn tall_walkup() -> Walkup {
  walkup_of(6, ["101", "102", "103", "201", "202", "203", "401"])
}

pub fn walkup_of(floors: Int, joined: List<Text>) -> Walkup {
  steward = signed_in("admin")
  steward.send(Server.register.add_floors(1, floors, "A", 3))
  agree_on(steward, 3)
  Walkup { neighbors: Map.of(joined, it => (copy it, let_in(steward, it, it))), steward }
}

// A walkup with three complaints, by 103, 201 and 301, that nobody supports yet.
pub fn quiet_street() -> Walkup {
  w = walkup()
  w.complain("103", :heating, "No heat", [])
  w.complain("201", :pests, "Mice", [])
  w.complain("301", :elevator, "Stuck again", [])
  w
}

// A walkup for scenes about letters, with three open complaints that 4, 2 and 3 households support.
pub fn elm_street() -> Walkup {
  w = walkup()
  w.complain("101", :heating, "No heat since Tuesday", ["101", "102", "103", "201"])
  w.complain("201", :pests, "Mice in my kitchen", ["201", "202"])
  w.complain("301", :elevator, "Stuck again", ["202", "203", "301"])
  give_support(let_in(w.steward, "gus", "201"), 1)
  w
}

// A walkup for scenes about duplicates, where three complaints are about the heating.
pub fn cold_street() -> Walkup {
  w = walkup()
  w.complain("101", :heating, "No heat since Tuesday", ["101", "102"])
  w.complain("201", :heating, "Cold radiators", ["201", "202"])
  reply(w.at("203"), 2, floor_only)
  w.complain("301", :heating, "The boiler is off", ["301"])
  w.complain("103", :elevator, "Stuck again", ["101", "103", "203"])
  w
}

// ## Acting in a walkup

pub fn Walkup.at(self, apartment: Str) -> TestClient { @neighbors.get(apartment) else never }

pub fn Walkup.complain(self, apartment: Str, topic: Topic, title: Str, supporters: [Str]) {
  (writer, message) = (@at(apartment), Text("It's bad on {topic.name} days."))
  seen = seen_terms(writer, none)
  number = writer.send(Server.writing.complain(seen, floor_only, topic, title, message))
  for supporter in supporters { give_support(@at(supporter), number) }
}

pub fn Walkup.set_status(self, number: Int, status: Status) {
  seen = Seen.of(@steward.send(Server.threads.read(number)).status)
  @steward.send(Server.stewarding.update(number, seen, status, "News."))
}

pub fn Walkup.mark(self, number: Int, same_as: Int) {
  @steward.send(Server.duplicates.mark(number, same_as))
}

pub fn Walkup.preview(self, complaints: [Int], days: Int = 14) -> LandlordLetter {
  @steward.send(Server.letter_writing.preview(draft(complaints, days)))
}

// ## What the tenant in 102 is shown

pub fn Walkup.letter(self, number: Int) -> LandlordLetter {
  @at("102").send(Server.letters.read(number))
}

pub fn Walkup.status(self, number: Int) -> Status {
  @at("102").send(Server.threads.read(number)).status
}

// Each of the steward's updates in a thread, and the letter that it's about.
pub fn Walkup.updates(self, number: Int) -> List<(Text, Int?)> {
  posts = @at("102").send(Server.threads.read(number)).posts
  posts.filter(it => it.writer is none).map(it => (it.words.text(), it.landlord_letter))
}

pub fn Walkup.deadline(self, number: Int) -> time.Date? {
  @at("102").send(Server.deadlines.read(number))?.day
}

// The numbers of the overdue complaints, in order, each with how many days overdue it is.
pub fn Walkup.overdue(self, filter: Filter = Filter {}) -> List<(Int, Int)> {
  listing = @at("102").send(Server.board.list(Filter { ..filter, shelf: :overdue }))
  listing.complaints.map(it => (it.number, Int(it.due?.days_overdue else never)))
}
