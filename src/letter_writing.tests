import tasks
import time
import server/scenarios { kill, start }
import ./everyday { agree_on, give_support, take_back_support }
import ./letters
import ./main { play }
import ./removal
import ./sample { elm_street }
import ./sample_letters { draft, earlier_dates, march, recording, send_letter, skip, totals }
import ./threads

with scenarios

const first_news = "Letter 1 has been sent to the landlord, with a deadline of Mar 15, 2027."

test "recording saves the preview, and puts each complaint with the landlord" {
  play(() => {
    w = elm_street()
    w.complain("203", :water, "A leak", [])
    previewed = w.preview([3, 1, 2])
    expect send_letter(w.steward, [3, 1, 2]) == 1 and w.letter(1) == previewed
    for number in 1..=3 {
      expect w.status(number) is :raised and w.updates(number) == [(Text(first_news), some(1))]
    }

    expect w.status(4) is :open and w.updates(4).is_empty()
  })
}

test "a second letter gives the first one's date, and its update changes no status" {
  play(() => {
    w = elm_street()
    _ = send_letter(w.steward, [1, 2])
    skip(from: 1, to: 3)
    expect send_letter(w.steward, [1, 3]) == 2
    expect earlier_dates(w.letter(2)) == [[march(1)], []]
    expect earlier_dates(w.preview([1, 2, 3])) == [[march(1), march(3)], [march(1)], [march(3)]]
    posts = w.steward.send(Server.threads.read(1)).posts
    expect posts.map(it => it.new_status) == [none, some(Status.raised), none]
  })
}

test "a letter keeps its totals, whatever happens to the support or the agreed number" {
  play(() => {
    w = elm_street()
    _ = send_letter(w.steward, [3, 1, 2])
    take_back_support(w.at("102"), 1)
    agree_on(w.steward, 5)
    kill()
    start([])
    expect totals(w.letter(1)) == [some(4), none, some(3)]
    expect totals(w.preview([1, 3])) == [none, none]
  })
}

table Change | reason: Str {
  support    | "What the letter says of support for No. 1 has changed, so nothing was recorded."
  agreement  | "What the letter says of support for No. 1 has changed, so nothing was recorded."
  midnight   | "The date has changed, so nothing was recorded."
  letter     | "Another letter has been recorded, so nothing was recorded."
  cancel     | "An earlier letter about No. 2 has been cancelled, so nothing was recorded."
  fix        | "No. 2 has been marked fixed"
  removal    | "No. 2 has been removed"
}

test "nothing is recorded if the letter would differ from its preview" {
  change = each(Change.all)
  play(() => {
    w = elm_street()
    _ = send_letter(w.steward, [2])
    call = recording(w.steward, draft([1, 2]))
    match change {
      :support => give_support(w.at("301"), 1)
      :agreement => agree_on(w.steward, 5)
      :midnight => skip(from: 1, to: 2)
      :letter => _ = send_letter(w.steward, [3])
      :cancel => w.steward.send(Server.letter_writing.cancel(1, "Never posted"))
      :fix => w.set_status(2, :fixed)
      :removal => w.at("201").send(Server.removal.withdraw(2, 0))
    }

    before = w.steward.send(Server.letters.list())
    expect w.steward.send(call) fails e and e.message.starts_with(change.reason)
    expect w.steward.send(Server.letters.list()) == before
    expect w.status(1) is :open and w.updates(1).is_empty()
  })
}

test "a change that the letter wouldn't show doesn't stop it" {
  play(() => {
    w = elm_street()
    call = recording(w.steward, draft([1, 2]))
    take_back_support(w.at("202"), 2)
    w.set_status(1, :raised)
    expect w.steward.send(call) == 1
  })
}

test "a preview that was made up is refused" {
  play(() => {
    w = elm_street()
    call = Server.letter_writing.record(draft([1]), Seen.of(w.preview([1], days: 90)))
    expect w.steward.send(call) fails e and e.code == "changed_elsewhere"
  })
}

test "a letter that's sent again is recorded once, even on a later day" {
  play(() => {
    w = elm_street()
    call = recording(w.steward, draft([1]))
    expect w.steward.send(call) == 1 and w.steward.send(call) == 1
    skip(from: 1, to: 2)
    expect w.steward.send(call) == 1
    expect w.steward.send(Server.letters.list()).letters.size == 1 and w.updates(1).size == 1
  })
}

test "of several letters recorded at once, one gets the number and the rest are refused" {
  play(() => {
    w = elm_street()
    calls = [1, 2, 3].map(number => recording(w.steward, draft([number])))
    simulate(only: [], () => {
      is_recorded = tasks.map_index(3, i => w.steward.post_call(calls[i]).status() == 200)
      expect is_recorded.count(it => it) == 1
      expect [1, 2, 3].map(number => w.updates(number).size == 1) == is_recorded
      expect w.steward.send(Server.letters.list()).letters.size == 1
    })
  })
}

test "a cancelled letter keeps only its number, its date and the reason, and no longer counts" {
  play(() => {
    w = elm_street()
    _ = send_letter(w.steward, [3, 1, 2])
    skip(from: 1, to: 5)
    _ = send_letter(w.steward, [1], days: 30)
    expect w.deadline(1) == march(15)
    skip(from: 5, to: 20)
    reminder = w.letter(2)
    w.steward.send(Server.letter_writing.cancel(1, "Never posted"))
    expect w.letter(1)
      == LandlordLetter { number: 1, day: march(1), body: :cancelled("Never posted") }
    for number in 1..=3 {
      expect w.updates(number).last()
        == (Text("Letter 1 has been cancelled: Never posted"), some(1))
      expect w.status(number) is :raised
    }

    expect [1, 2, 3].map(number => w.deadline(number)) == [time.Date.of(2027, 4, 4), none, none]
    expect w.letter(2) == reminder and earlier_dates(reminder) == [[march(1)]]
    expect earlier_dates(w.preview([1, 2])) == [[march(5)], []] and w.preview([1]).number == 3
  })
}

test "cancelling tells a fixed complaint, which stays fixed, but not a removed one" {
  play(() => {
    w = elm_street()
    _ = send_letter(w.steward, [3, 1, 2])
    w.set_status(3, :fixed)
    w.at("201").send(Server.removal.withdraw(2, 0))
    w.steward.send(Server.letter_writing.cancel(1, "Never posted"))
    expect [1, 2, 3].map(number => w.updates(number).size) == [2, 1, 3] and w.status(3) is :fixed
  })
}

test "only a steward cancels a letter, and only once, even if several try together" {
  play(() => {
    w = elm_street()
    _ = send_letter(w.steward, [1])
    call = Server.letter_writing.cancel(1, "Never posted")
    expect w.at("102").send(call) fails e and e.kind is :forbidden
    expect w.steward.send(Server.letter_writing.cancel(2, "What?")) fails e and e.kind is :not_found
    simulate(only: [], () => {
      expect tasks.map_index(3, _ => w.steward.post_call(call).status()).sorted() == [200, 400, 400]
      expect w.updates(1).size == 2
    })
  })
}
