// Letters to the landlord, for scenes to send and read back.
import calls { ExportCall, Seen }
import time
import server/scenarios { TestClient, wait }
import ../share/landlord_letters { LandlordLetter }
import ./drafting { Ask, Draft }
import ./letter_writing

pub const requests: List<Text> = [
  "Restore the heating",
  "Send pest control",
  "Repair the elevator",
  "Mend the leak",
]

pub fn draft(complaints: [Int], days: Int = 14) -> Draft {
  asks = complaints.map(complaint => Ask {
    complaint,
    request: requests[(complaint - 1) % requests.size],
  })

  Draft { from: "The tenants of 12 Elm Street", to: "Tower Estates", days, asks }
}

// The call that records a letter as it's previewed now, to be sent then or later.
pub fn recording(steward: TestClient, letter: Draft) -> ExportCall<Int> {
  Server.letter_writing.record(letter, Seen.of(steward.send(Server.letter_writing.preview(letter))))
}

pub fn send_letter(steward: TestClient, complaints: [Int], days: Int = 14) -> Int {
  steward.send(recording(steward, draft(complaints, days)))
}

// Lets time pass, from one day of March to another.
pub fn skip(from: Int, to: Int) { wait(24h * (to - from)) }

pub fn march(day: Int) -> time.Date { time.Date.of(2027, 3, day) else never }

// The total of support that a letter gives for each of its complaints.
pub fn totals(letter: LandlordLetter) -> List<Int?> {
  (letter.body.contents() else never).items.map(item => item.households)
}

pub fn earlier_dates(letter: LandlordLetter) -> List<List<time.Date>> {
  (letter.body.contents() else never).items.map(item => item.earlier)
}
