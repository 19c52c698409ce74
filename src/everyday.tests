// What people do in scenes, each as the calls that their page would make. A step that's refused
// fails as it would on the page. Someone's `name` is the one that they joined under.
import calls { Edit, ExportCall, Seen }
import server/scenarios { TestClient }
import ../share/agreement { Agreement }
import ../share/bylines { Facts }
import ./account { joined }
import ./desk
import ./people { Person }
import ./register
import ./residents { Lodging }
import ./roles { Role }
import ./signing { Terms }
import ./support
import ./threads
import ./tower
import ./writing

// ## Accounts and the register

fn person(steward: TestClient, name: Str) -> Person {
  everyone = steward.send(Server.people.list())
  everyone.first_where(it => it.email == "{name}@example.com") else panic("not listed")
}

pub fn id_of(steward: TestClient, name: Str) -> Text { person(steward, name).id }

pub fn give_role(steward: TestClient, name: Str, role: Role) {
  steward.send(Server.people.set_role(id_of(steward, name), role))
}

pub fn block_account(steward: TestClient, name: Str) {
  steward.send(Server.people.set_blocked(id_of(steward, name), true))
}

pub fn seen_lodging(steward: TestClient, name: Str) -> Seen<Lodging> {
  Seen.of(person(steward, name).lodging)
}

pub fn move(steward: TestClient, name: Str, apartment: Str) {
  steward.send(Server.residents.place(seen_lodging(steward, name), apartment.lower_ascii()))
}

// Has someone join, and lets them into an apartment that's in the register.
pub fn let_in(steward: TestClient, name: Str, apartment: Str) -> TestClient {
  newcomer = joined(name)
  move(steward, name, apartment)
  newcomer
}

// For a newcomer, this turns them away.
pub fn move_out(steward: TestClient, name: Str) {
  steward.send(Server.residents.remove(seen_lodging(steward, name)))
}

// The bands stay as they are, unless `band_floors` is given.
pub fn agree_on(steward: TestClient, households: Int, band_floors: Int? = none) {
  earlier = steward.send(Server.tower.agreement())
  agreed = Agreement { households, band_floors: band_floors else earlier.band_floors }
  _ = steward.send(Server.register.agree(Edit.of(earlier, agreed)))
}

// ## Writing

pub const everything = Facts { floor: :floor, shows_stairwell: true }
pub const floor_only = Facts { floor: :floor, shows_stairwell: false }
pub const band_only = Facts { floor: :band, shows_stairwell: false }
pub const stairwell_only = Facts { floor: :hidden, shows_stairwell: true }
pub const no_facts = Facts { floor: :hidden, shows_stairwell: false }

pub fn seen_terms(writer: TestClient, thread: Int?) -> Seen<Terms> {
  :open(offer) = writer.send(Server.desk.open(thread)) else panic("they can't write")
  Seen.of(offer.terms)
}

// The call that the writer's page would make now, to be sent then or later.
pub fn complaint(writer: TestClient, facts: Facts, title: Str = "No heat") -> ExportCall<Int> {
  Server.writing.complain(seen_terms(writer, none), facts, :heating, title, "It's cold.")
}

pub fn answer(writer: TestClient, number: Int, facts: Facts) -> ExportCall<()> {
  Server.writing.reply(number, seen_terms(writer, number), facts, "Here too.")
}

pub fn complain(writer: TestClient, facts: Facts, title: Str = "No heat") -> Int {
  writer.send(complaint(writer, facts, title))
}

pub fn reply(writer: TestClient, number: Int, facts: Facts) {
  writer.send(answer(writer, number, facts))
}

// Each post's alias, its byline, and how many households it fitted.
pub fn signatures(reader: TestClient, number: Int) -> List<Text> {
  reader.send(Server.threads.read(number)).posts.map(post => {
    writer = post.writer else return "the steward"
    "{writer.alias} {writer.byline.whereabouts()}: {writer.households}"
  })
}

// ## Support

pub fn give_support(supporter: TestClient, number: Int) {
  supporter.send(Server.support.set(number, true))
}

pub fn take_back_support(supporter: TestClient, number: Int) {
  supporter.send(Server.support.set(number, false))
}

pub fn support_total(reader: TestClient, number: Int) -> Int {
  reader.send(Server.threads.read(number)).support_total
}
