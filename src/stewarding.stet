// What a steward does on the board. It's signed "the steward", and has no tie to any alias of
// theirs.
import calls { Seen }
import server/backend { ServerZone, Staff, Tx }
import ../share/complaints { Message, Status }
import ./access
import ./rows { stewards_update }
import ./state { State }

// Adds a note to a complaint, and says how it now stands.
export mutation update(
  steward: Staff,
  edit db: State,
  edit tx: Tx,
  zone: ServerZone,
  number: Int,
  seen: Seen<Status>,
  status: Status,
  message: Message,
) {
  thread = access.thread_taking_more(db, access.steward(steward), number)
  seen.check_unchanged(thread.status)
  new_status = if status == thread.status { none } else { some(status) }
  day = zone.to_local(tx.now).date
  db.add_post(number, stewards_update(day, message, new_status: new_status))
}
