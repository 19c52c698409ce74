// The tower that scenes about letters are played in. It's sample.walkup on March 1, 2027, with
// three open complaints, which 4, 2 and 3 households support.
import calls { Seen }
import time
import server/scenarios { TestClient }
import ../share/complaints { Status, Topic }
import ../share/landlord_letters { LandlordLetter }
import ./drafting { Ask, Draft }
import ./letter_writing
import ./residents { let_in }
import ./sample { Walkup, floor_only, seen_terms, walkup }
import ./stewarding
import ./support
import ./threads
import ./writing

pub data Street { steward: TestClient, neighbors: Map<Text, TestClient> }

pub fn Street.at(self, apartment: Str) -> TestClient { @neighbors.get(apartment) else never }

pub fn elm_street() -> Street {
  Walkup { steward, neighbors } = walkup()
  w = Street { steward, neighbors }
  w.complain("101", :heating, "No heat since Tuesday", ["101", "102", "103", "201"])
  w.complain("201", :pests, "Mice in my kitchen", ["201", "202"])
  w.complain("301", :elevator, "Stuck again", ["202", "203", "301"])
  let_in(w.steward, "gus", "201").send(Server.support.set(1, true))
  w
}

pub fn Street.complain(self, apartment: Str, topic: Topic, title: Str, supporters: [Str]) {
  (writer, message) = (@at(apartment), Text("It's bad on {topic.name} days."))
  seen = seen_terms(writer, none)
  number = writer.send(Server.writing.complain(seen, floor_only, topic, title, message))
  for supporter in supporters { @at(supporter).send(Server.support.set(number, true)) }
}

pub fn Street.set_status(self, number: Int, status: Status) {
  seen = Seen.of(@steward.send(Server.threads.read(number)).status)
  @steward.send(Server.stewarding.update(number, seen, status, "News."))
}

pub const requests: List<Text> = [
  "Restore the heating",
  "Send pest control",
  "Repair the elevator",
  "Mend the leak",
]

pub fn draft(complaints: [Int], days: Int = 14) -> Draft {
  asks = complaints.map(complaint => Ask { complaint, request: requests[complaint - 1] })
  Draft { from: "The tenants of 12 Elm Street", to: "Tower Estates", days, asks }
}

pub fn Street.preview(self, complaints: [Int], days: Int = 14) -> LandlordLetter {
  @steward.send(Server.letter_writing.preview(draft(complaints, days)))
}

pub fn march(day: Int) -> time.Date { time.Date.of(2027, 3, day) else never }

// The total of support that a letter gives for each of its complaints.
pub fn totals(letter: LandlordLetter) -> List<Int?> {
  (letter.body.contents() else never).items.map(item => item.households)
}
