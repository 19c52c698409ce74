import server/scenarios { TestClient, kill, start }
import ./everyday { agree_on, complain, no_facts }
import ./main { play }
import ./removal
import ./sample { elm_street, walkup }
import ./sample_letters { march, totals }

with scenarios

test "a letter lists its complaints by number, with no total under the agreed number" {
  play(() => {
    w = elm_street()
    items: List<Item> = [
      Item {
        complaint: 1,
        topic: :heating,
        request: "Restore the heating",
        households: 4,
        earlier: [],
      },
      Item {
        complaint: 2,
        topic: :pests,
        request: "Send pest control",
        households: none,
        earlier: [],
      },
      Item {
        complaint: 3,
        topic: :elevator,
        request: "Repair the elevator",
        households: 3,
        earlier: [],
      },
    ]
    contents = Contents {
      from: "The tenants of 12 Elm Street",
      to: "Tower Estates",
      deadline: march(15),
      items,
    }

    expect w.preview([3, 1, 2])
      == LandlordLetter { number: 1, day: march(1), body: :sent(contents) }
    agree_on(w.steward, 4)
    expect totals(w.preview([3, 1, 2])) == [some(4), none, none]
  })
}

test "a letter is dated by the tower's day" {
  play(() => {
    w = elm_street()
    kill()
    start(["TZ=HST10"])  // It's still February 28 there.
    letter = w.preview([1], days: 1)
    expect letter.day.plus_days(1) == march(1) and letter.body.contents()?.deadline == march(1)
  })
}

test "a letter is refused with a complaint that's fixed, removed, repeated or unknown" {
  play(() => {
    w = elm_street()
    w.set_status(3, :fixed)
    w.at("201").send(Server.removal.withdraw(2, 0))
    expect w.preview([1, 3]) fails e and e.message.starts_with("No. 3 has been marked fixed")
    expect w.preview([1, 2]) fails e and e.message.starts_with("No. 2 has been removed")
    expect w.preview([1, 1]) fails e and e.message == "No. 1 can only be in a letter once."
    expect w.preview([1, 4]) fails e and e.kind is :not_found
  })
}

// The page's types can't hold a draft that's out of bounds, so this writes the request by hand.
fn is_taken(
  steward: TestClient,
  complaints: Int = 1,
  request: Str = "Fix it",
  from: Str = "Us",
  to: Str = "Them",
  days: Int = 14,
) -> Bool {
  asks = List.filled_by(complaints, i => "\{\"complaint\":{i + 1},\"request\":\"{request}\"}")
  fields = "\"from\":\"{from}\",\"to\":\"{to}\",\"days\":{days},\"asks\":[{asks.join(",")}]"
  status = steward.post("/_calls/letter_writing/preview", "\{\"draft\":\{{fields}}}").status()
  expect status is 200 | 400
  status == 200
}

test "a draft is taken up to each of its limits, and no further" {
  play(() => {
    w = walkup()
    for _, writer in w.neighbors {
      for _ in 0..3 { _ = complain(writer, no_facts) }
    }

    expect [0, 1, 20, 21].map(it => is_taken(w.steward, complaints: it))
      == [false, true, true, false]
    expect [0, 1, 90, 91].map(it => is_taken(w.steward, days: it)) == [false, true, true, false]
    for (text, limit_300, limit_500) in [
      (Text(""), false, false),
      (Text(" "), false, false),
      (Text("é"), true, true),
      ("é".repeat(300), true, true),
      ("é".repeat(301), false, true),
      ("é".repeat(500), false, true),
      ("é".repeat(501), false, false),
    ] {
      expect is_taken(w.steward, from: text) == limit_300
        and is_taken(w.steward, to: text) == limit_300
      expect is_taken(w.steward, request: text) == limit_500
    }
  })
}
