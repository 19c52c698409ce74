// How a steward writes to the landlord. The app mails nothing, and only keeps the record.
import calls
import calls { Seen }
import server/backend { Now, ServerZone, Staff, Tx }
import ../share/complaints { Reason, Status, Topic, Words }
import ../share/landlord_letters { LandlordLetter }
import ./access
import ./drafting
import ./drafting { Draft }
import ./letter_news
import ./rows { Deadline, Letters, SavedLetter, Thread }
import ./state { State }

pub data Choice { key number: Int, title: Text }

// What the form starts with, and the complaints that can be picked.
pub data Start { from: Text, to: Text, choices: List<Choice> }

export query start(_: Staff, db: State) -> Start {
  var start = Start { from: "", to: "", choices: [] }
  for row in db.letters.all().reversed() {
    :sent(latest) = row.value().body else continue
    (start.from, start.to) = (latest.from, latest.to)
    break
  }

  for row in db.threads.all().reversed() {
    if row.value().is_unresolved() and row.value().title is some(title) {
      start.choices.push(Choice { number: row.key(), title })
    }
  }

  start
}

// A complaint that has been picked. `request` is what its latest letter asked, or else blank.
pub data Subject {
  title: Text?,
  topic: Topic,
  status: Status,
  same_as: Int?,
  words: Words,
  request: Text,
}

export query subject(steward: Staff, db: State, number: Int) -> Subject {
  reader = access.steward(steward)
  Thread { title, topic, status, same_as, .. } = access.thread(db, reader, number)
  words = access.post(db, reader, number, 0).words
  Subject {
    title,
    topic,
    status,
    same_as,
    words,
    request: latest_request(db.letters, number) else "",
  }
}

fn latest_request(letters: Letters, number: Int) -> Text? {
  found = letters.all_with_key(it => it.complaint, number).reversed().limit(1).values()
  contents = try found.first()?.body.contents()
  contents.items.first_where(item => item.complaint == number)?.request
}

export query preview(
  _: Staff,
  db: State,
  now: Now,
  zone: ServerZone,
  draft: Draft,
) -> LandlordLetter {
  claim if succeeds { drafting.has_only_words_of(result, draft) }

  drafting.compose(db, draft, zone.to_local(now).date)
}

// Records the letter that was previewed as sent, and returns its number.
export mutation record(
  _: Staff,
  edit db: State,
  edit tx: Tx,
  zone: ServerZone,
  draft: Draft,
  seen: Seen<LandlordLetter>,
) -> Int {
  claim if succeeds { db.letter(result) == seen.value }
  claim if succeeds and not (old db).letters.has(result) {
    drafting.has_only_words_of(seen.value, draft)
  }

  // However much time it allows, no complaint's deadline gets later, or goes.
  claim if succeeds {
    every number: Int {
      if (old db).threads.row(number)?.deadline() is some(was) {
        db.threads.row(number)?.deadline() is some(deadline) and deadline <= was
      }
    }
  }

  // If this were refused, a steward whose answer was lost would be led to record a second copy.
  if db.letter(seen.value.number) == seen.value { return seen.value.number }

  letter = drafting.compose(db, draft, zone.to_local(tx.now).date)
  reason = what_changed(seen.value, letter)
  seen.check_unchanged(letter, message: "{reason}, so nothing was recorded. Preview it again.")
  db.letters.insert(letter.number, SavedLetter { day: letter.day, body: letter.body })

  contents = letter.body.contents() else panic("a new letter has its contents")
  deadline = Deadline { letter: letter.number, day: contents.deadline }
  letter_news.announce(edit db, contents, :sent(deadline), letter.day)
  letter.number
}

fn what_changed(previewed: LandlordLetter, letter: LandlordLetter) -> Text {
  if letter.number != previewed.number { return "Another letter has been recorded" }
  if letter.day != previewed.day { return "The date has changed" }
  if (previewed.body, letter.body) is (:sent(then), :sent(now)) {
    for item in now.items {
      shown = then.items.first_where(it => it.complaint == item.complaint) else continue
      if item.households != shown.households {
        return "What the letter says of support for No. {item.complaint} has changed"
      }

      if item.earlier != shown.earlier {
        return "An earlier letter about No. {item.complaint} has been cancelled"
      }
    }
  }

  "The letter has changed"
}

// All that's left of the letter is its number, its date and the reason.
export mutation cancel(
  _: Staff,
  edit db: State,
  edit tx: Tx,
  zone: ServerZone,
  number: Int,
  reason: Reason,
) {
  letter = db.letters.get(number) else fail calls.not_found("There's no letter with that number.")
  :sent(contents) = letter.body else fail calls.invalid("That letter has already been cancelled.")
  db.letters.put(number, SavedLetter { ..letter, body: :cancelled(reason) })
  letter_news.announce(edit db, contents, :cancelled(number, reason), zone.to_local(tx.now).date)
}
