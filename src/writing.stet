// Posting a complaint or a reply.
import calls { Seen }
import server/backend { ServerZone, Tx, User }
import ../share/bylines { Facts }
import ../share/complaints { Message, Status, Title, Topic }
import ./access
import ./access { Neighbor }
import ./daily_limits
import ./fair_signing
import ./rows { Post, Signature, Thread }
import ./signing
import ./signing { Terms }
import ./state { State }

// Returns the new complaint's number.
export mutation complain(
  user: User,
  edit db: State,
  edit tx: Tx,
  zone: ServerZone,
  seen: Seen<Terms>,
  facts: Facts,
  topic: Topic,
  title: Title,
  message: Message,
) -> Int {
  claim if succeeds {
    fair_signing.of_new_post(old db, db, result) is some(saved)
      and fair_signing.is_as_chosen(saved, old db, user.id, facts)
      and fair_signing.is_as_shown(saved, old db, seen.value, facts)
  }

  (number, day) = (db.next_thread(), zone.to_local(tx.now).date)
  writer = access.neighbor(db, user)
  daily_limits.count_complaint(edit db, tx, day)
  signature = sign(edit db, tx, writer, number, seen, facts)
  db.threads.insert(number, Thread { title, topic, status: :open, active_on: day })
  db.add_post(number, Post { day, signature, new_status: none, words: :written(message) })
  number
}

// With `reopens`, a complaint that was said to be fixed is open again.
export mutation reply(
  user: User,
  edit db: State,
  edit tx: Tx,
  zone: ServerZone,
  number: Int,
  seen: Seen<Terms>,
  facts: Facts,
  message: Message,
  reopens: Bool = false,
) {
  claim if succeeds {
    fair_signing.of_new_post(old db, db, number) is some(saved)
      and fair_signing.is_as_chosen(saved, old db, user.id, facts)
      and fair_signing.is_as_shown(saved, old db, seen.value, facts)
  }

  writer = access.neighbor(db, user)
  thread = access.thread_taking_more(db, writer.reader, number)
  day = zone.to_local(tx.now).date
  daily_limits.count_reply(edit db, tx, day)
  signature = sign(edit db, tx, writer, number, seen, facts)
  new_status = if reopens and thread.status is :fixed { some(Status.open) } else { none }
  db.add_post(number, Post { day, signature, new_status, words: :written(message) })
}

// Chooses a post's byline, and adds that to what its alias has shown.
fn sign(
  edit db: State,
  tx: Tx,
  writer: Neighbor,
  thread: Int,
  seen: Seen<Terms>,
  facts: Facts,
) -> Signature {
  spec pen_then = signing.pen_for(old db, writer, thread)
  claim succeeds
    == (pen_then.cover.choose(writer.home, facts) is not none
      and seen.value == pen_then.terms(old db, writer))

  pen = signing.pen_for(db, writer, thread)
  chosen = pen.cover.choose(writer.home, facts) else fail calls.invalid(pen.why_too_few())
  seen.check_unchanged(pen.terms(db, writer), message: changed_terms)

  if pen.is_new {
    db.issue_alias(tx, thread, chosen.together)
  } else {
    _ = db.aliases.update(pen.alias, alias => { alias.shown = chosen.together })
  }

  Signature { alias: pen.alias, byline: chosen.byline, households: chosen.households }
}

const changed_terms =
  "How this would be signed has changed, so it wasn't posted. Check the byline, and post again."

// A server that refused every post would keep all of the rules. This proves that a neighbor's
// complaint is taken if enough households have joined, they've posted fewer than ten that day, and
// nothing has changed since they looked.
pub fn a_complaint_is_taken(
  user: User,
  edit db: State,
  edit tx: Tx,
  zone: ServerZone,
  facts: Facts,
  topic: Topic,
  title: Title,
  message: Message,
) -> Bool fails nothing {
  claim result

  if not db.residents.has(user.id) { return true }
  if db.own_tally(tx, zone.to_local(tx.now).date).complaints >= 10 { return true }
  writer = access.neighbor(db, user) catch _ { return false }
  pen = signing.pen_for(db, writer, db.next_thread())
  if pen.is_new and db.homes_behind(db.next_alias()).size < db.agreed_households { return true }
  prove pen.cover.choose(writer.home, facts) is not none
  seen = Seen.of(pen.terms(db, writer))
  _ = complain(user, edit db, edit tx, zone, seen, facts, topic, title, message) catch _ {
    return false
  }

  true
}
