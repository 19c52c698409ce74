// How a steward writes to the landlord. The app mails nothing, and only keeps the record.
import calls
import calls { Seen }
import time
import zone as zones
import server/backend { Now, ServerZone, Staff, Tx }
import ../share/complaints { Message, Reason, Status }
import ../share/landlord_letters { LandlordLetter }
import ./drafting
import ./drafting { Draft }
import ./rows { Deadline, Post, SavedLetter }
import ./state { State }

export query preview(
  _: Staff,
  db: State,
  now: Now,
  zone: ServerZone,
  draft: Draft,
) -> LandlordLetter {
  drafting.compose(db, draft, zone.to_local(now).date)
}

// Records the letter that was previewed as sent, and returns its number.
export mutation record(
  _: Staff,
  edit db: State,
  edit tx: Tx,
  zone: ServerZone,
  draft: Draft,
  seen: Seen<LandlordLetter>,
) -> Int {
  // If this were refused, a steward whose answer was lost would be led to record a second copy.
  if db.letter(seen.value.number) == seen.value { return seen.value.number }

  letter = drafting.compose(db, draft, zone.to_local(tx.now).date)
  reason = what_changed(seen.value, letter)
  seen.check_unchanged(letter, message: "{reason}, so nothing was recorded. Preview it again.")
  db.letters.insert(letter.number, SavedLetter { day: letter.day, body: letter.body })

  contents = letter.body.contents() else panic("a new letter has its contents")
  deadline = Deadline { letter: letter.number, day: contents.deadline }
  date = zones.format("%b %-d, %Y", deadline.day.start_of_day())
  news = "Letter {letter.number} has been sent to the landlord, with a deadline of {date}."
  for item in contents.items {
    raise(edit db, item.complaint, update(letter.day, letter.number, news), deadline)
  }

  letter.number
}

fn raise(edit db: State, number: Int, post: Post, deadline: Deadline) {
  is_raised = db.threads.get(number)?.status is some(:raised)
  db.add_post(number, Post { ..post, new_status: if is_raised { none } else { Status.raised } })
  _ = db.threads.update(number, thread => { thread.deadlines.push(deadline) })
}

fn what_changed(previewed: LandlordLetter, letter: LandlordLetter) -> Text {
  if letter.number != previewed.number { return "Another letter has been recorded" }
  if letter.day != previewed.day { return "The date has changed" }
  if (previewed.body, letter.body) is (:sent(then), :sent(now)) {
    for item in now.items {
      shown = then.items.first_where(it => it.complaint == item.complaint) else continue
      if item.households != shown.households {
        return "What the letter says of support for No. {item.complaint} has changed"
      }

      if item.earlier != shown.earlier {
        return "An earlier letter about No. {item.complaint} has been cancelled"
      }
    }
  }

  "The letter has changed"
}

// All that's left of the letter is its number, its date and the reason.
export mutation cancel(
  _: Staff,
  edit db: State,
  edit tx: Tx,
  zone: ServerZone,
  number: Int,
  reason: Reason,
) {
  letter = db.letters.get(number) else fail calls.not_found("There's no letter with that number.")
  :sent(contents) = letter.body else fail calls.invalid("That letter has already been cancelled.")
  db.letters.put(number, SavedLetter { ..letter, body: :cancelled(reason) })

  news = update(zone.to_local(tx.now).date, number, "Letter {number} has been cancelled: {reason}")
  for item in contents.items {
    if db.threads.get(item.complaint)?.title is none { continue }
    db.add_post(item.complaint, news)
    _ = db.threads.update(item.complaint, thread => {
      thread.deadlines.retain(it => it.letter != number)
    })
  }
}

fn update(day: time.Date, landlord_letter: Int, message: Message) -> Post {
  Post { day, signature: none, new_status: none, words: :written(message), landlord_letter }
}
