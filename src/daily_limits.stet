// How much one account may post as a neighbor in a day. No steward can tell who is flooding the
// board, so the server has to stop them.
import calls { CallError }
import time
import server/backend { Tx }
import ./state { State }

const max_complaints = 10
const max_replies = 100

// These count a post against the caller, or refuse it. If it's refused later for another reason,
// the count isn't saved either.
pub fn count_complaint(edit db: State, tx: Tx, day: time.Date) {
  var tally = db.own_tally(tx, day)
  if tally.complaints >= max_complaints { fail reached("{max_complaints} complaints") }
  tally.complaints += 1
  db.set_own_tally(tx, day, tally)
}

pub fn count_reply(edit db: State, tx: Tx, day: time.Date) {
  var tally = db.own_tally(tx, day)
  if tally.replies >= max_replies { fail reached("{max_replies} replies") }
  tally.replies += 1
  db.set_own_tally(tx, day, tally)
}

fn reached(limit: Str) -> CallError {
  calls.invalid("You've reached the limit of {limit} in a day. You can post again tomorrow.")
}
