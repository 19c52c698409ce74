// Posting a complaint or a reply.
import calls { Seen }
import time
import server/backend { ServerZone, Tx, User }
import ../share/bylines { Facts }
import ../share/complaints { Message, Title, Topic }
import ./access
import ./access { Neighbor }
import ./rows { Alias, Post, Signature, Thread }
import ./signing
import ./signing { Terms }
import ./state { State }

// Returns the new complaint's number.
export mutation complain(
  user: User,
  edit db: State,
  edit tx: Tx,
  zone: ServerZone,
  seen: Seen<Terms>,
  facts: Facts,
  topic: Topic,
  title: Title,
  message: Message,
) -> Int {
  (number, today) = (db.next_thread(), zone.to_local(tx.now).date)
  publish(edit db, tx, access.neighbor(db, user), number, seen, facts, today, message)
  db.threads.insert(number, Thread { title, topic, active_on: today })
  number
}

export mutation reply(
  user: User,
  edit db: State,
  edit tx: Tx,
  zone: ServerZone,
  number: Int,
  seen: Seen<Terms>,
  facts: Facts,
  message: Message,
) {
  (writer, today) = (access.neighbor(db, user), zone.to_local(tx.now).date)
  thread = access.thread(db, writer.reader, number)
  publish(edit db, tx, writer, number, seen, facts, today, message)
  db.threads.put(number, Thread { ..thread, active_on: today })
}

fn publish(
  edit db: State,
  tx: Tx,
  writer: Neighbor,
  thread: Int,
  seen: Seen<Terms>,
  facts: Facts,
  day: time.Date,
  message: Message,
) {
  pen = signing.pen_for(db, writer, thread)
  chosen = pen.cover.choose(writer.home, facts) else fail calls.invalid(pen.why_too_few())
  seen.check_unchanged(pen.terms(writer), message: changed_terms)

  if pen.is_new {
    db.issue_alias(tx, thread, chosen.together)
  } else {
    db.aliases.put(pen.alias, Alias { thread, shown: chosen.together })
  }

  signature = Signature { alias: pen.alias, byline: chosen.byline, households: chosen.households }
  db.posts.insert((thread, db.posts.count_under(thread)), Post { day, signature, message })
}

const changed_terms =
  "How this would be signed has changed, so it wasn't posted. Check the byline, and post again."
