// A small tower for scenes, in which a byline has to fit 3 households and a band is 2 floors.
//
//     floor 4   401      402    |  403 flo   404
//     floor 3   301      302    |  303 ed    304
//     floor 2   201 ann  202 bo |  203 cy    204
//     floor 1   101 di   102    |  103       104
//               stairwell A     |  stairwell B
import calls { Edit, ExportCall, Seen }
import server/scenarios { TestClient }
import ../share/bylines { Facts }
import ./account { signed_in }
import ./desk
import ./everyday { agree_on, let_in }
import ./register
import ./signing { Terms }
import ./threads
import ./writing

pub data Block {
  steward: TestClient,
  ann: TestClient,
  bo: TestClient,
  cy: TestClient,
  di: TestClient,
  ed: TestClient,
  flo: TestClient,
}

pub fn block() -> Block {
  steward = signed_in("admin")
  steward.send(Server.register.add_floors(1, 4, "A, B", 2))
  agree_on(steward, 3, band_floors: 2)
  Block {
    ann: let_in(steward, "ann", "201"),
    bo: let_in(steward, "bo", "202"),
    cy: let_in(steward, "cy", "203"),
    di: let_in(steward, "di", "101"),
    ed: let_in(steward, "ed", "303"),
    flo: let_in(steward, "flo", "403"),
    steward,
  }
}

// Another tower, with floors 1 to 3, one stairwell and three apartments on each floor. A byline has
// to fit 3 households, and a band is 3 floors. Each neighbor is named after their apartment.
pub data Walkup { steward: TestClient, neighbors: Map<Text, TestClient> }

pub fn walkup() -> Walkup {
  walkup_of(3, ["101", "102", "103", "201", "202", "203", "301"])
}

// The same with floors 1 to 6, where 401 is the only household in its band.
pub fn tall_walkup() -> Walkup {
  walkup_of(6, ["101", "102", "103", "201", "202", "203", "401"])
}

pub fn walkup_of(floors: Int, joined: List<Text>) -> Walkup {
  steward = signed_in("admin")
  steward.send(Server.register.add_floors(1, floors, "A", 3))
  agree_on(steward, 3)
  Walkup { neighbors: Map.of(joined, it => (copy it, let_in(steward, it, it))), steward }
}

pub fn Walkup.at(self, apartment: Str) -> TestClient { @neighbors.get(apartment) else never }

pub const everything = Facts { floor: :floor, shows_stairwell: true }
pub const floor_only = Facts { floor: :floor, shows_stairwell: false }
pub const band_only = Facts { floor: :band, shows_stairwell: false }
pub const stairwell_only = Facts { floor: :hidden, shows_stairwell: true }
pub const no_facts = Facts { floor: :hidden, shows_stairwell: false }

pub fn seen_terms(writer: TestClient, thread: Int?) -> Seen<Terms> {
  :open(offer) = writer.send(Server.desk.open(thread)) else panic("they can't write")
  Seen.of(offer.terms)
}

// The call that the writer's page would make now, to be sent then or later.
pub fn complaint(writer: TestClient, facts: Facts, title: Str = "No heat") -> ExportCall<Int> {
  Server.writing.complain(seen_terms(writer, none), facts, :heating, title, "It's cold.")
}

pub fn answer(writer: TestClient, number: Int, facts: Facts) -> ExportCall<()> {
  Server.writing.reply(number, seen_terms(writer, number), facts, "Here too.")
}

pub fn complain(writer: TestClient, facts: Facts, title: Str = "No heat") -> Int {
  writer.send(complaint(writer, facts, title))
}

pub fn reply(writer: TestClient, number: Int, facts: Facts) {
  writer.send(answer(writer, number, facts))
}

// Each post's alias, its byline, and how many households it fitted.
pub fn signatures(reader: TestClient, number: Int) -> List<Text> {
  reader.send(Server.threads.read(number)).letters.map(letter => {
    writer = letter.writer else return "the steward"
    "{writer.alias} {writer.byline.whereabouts()}: {writer.households}"
  })
}
