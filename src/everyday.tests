// What people do in scenes, each as the calls that their page would make. A step that's refused
// fails as it would on the page. Someone's `name` is the one that they joined under.
import calls { Edit, Seen }
import server/scenarios { TestClient }
import ../share/agreement { Agreement }
import ./account { joined }
import ./people { Person }
import ./register
import ./residents { Lodging }
import ./roles { Role }
import ./support
import ./threads
import ./tower

// ## Accounts and the register

fn person(steward: TestClient, name: Str) -> Person {
  everyone = steward.send(Server.people.list())
  everyone.first_where(it => it.email == "{name}@example.com") else panic("not listed")
}

pub fn id_of(steward: TestClient, name: Str) -> Text { person(steward, name).id }

pub fn give_role(steward: TestClient, name: Str, role: Role) {
  steward.send(Server.people.set_role(id_of(steward, name), role))
}

pub fn block_account(steward: TestClient, name: Str) {
  steward.send(Server.people.set_blocked(id_of(steward, name), true))
}

pub fn seen_lodging(steward: TestClient, name: Str) -> Seen<Lodging> {
  Seen.of(person(steward, name).lodging)
}

pub fn move(steward: TestClient, name: Str, apartment: Str) {
  steward.send(Server.residents.place(seen_lodging(steward, name), apartment.lower_ascii()))
}

// Has someone join, and lets them into an apartment that's in the register.
pub fn let_in(steward: TestClient, name: Str, apartment: Str) -> TestClient {
  newcomer = joined(name)
  move(steward, name, apartment)
  newcomer
}

// For a newcomer, this turns them away.
pub fn move_out(steward: TestClient, name: Str) {
  steward.send(Server.residents.remove(seen_lodging(steward, name)))
}

// The bands stay as they are, unless `band_floors` is given.
pub fn agree_on(steward: TestClient, households: Int, band_floors: Int? = none) {
  earlier = steward.send(Server.tower.agreement())
  agreed = Agreement { households, band_floors: band_floors else earlier.band_floors }
  _ = steward.send(Server.register.agree(Edit.of(earlier, agreed)))
}

// ## Support

pub fn give_support(supporter: TestClient, number: Int) {
  supporter.send(Server.support.set(number, true))
}

pub fn take_back_support(supporter: TestClient, number: Int) {
  supporter.send(Server.support.set(number, false))
}

pub fn support_total(reader: TestClient, number: Int) -> Int {
  reader.send(Server.threads.read(number)).supporters
}
