// How a steward marks a complaint as the same as another, which is then the main one.
import calls
import server/backend { ServerZone, Staff, Tx }
import ../share/complaints { Marking, Message, Title }
import ./access
import ./access { Reader }
import ./rows { Thread, stewards_update }
import ./state { State }

// The main complaint's title, for the steward to confirm. It's refused if marking would be.
export query preview(steward: Staff, db: State, number: Int, main: Int) -> Title {
  check_pair(db, access.steward(steward), number, main)
  db.threads.get(main)?.title else panic("it's unresolved")
}

// It needs no `Seen`, since a title never changes, and all else is checked again.
export mutation mark(
  steward: Staff,
  edit db: State,
  edit tx: Tx,
  zone: ServerZone,
  number: Int,
  main: Int,
) {
  check_pair(db, access.steward(steward), number, main)
  db.carry_support(number, main)
  day = zone.to_local(tx.now).date
  (in_duplicate, in_main) = (Marking.same_as(main), Marking.repeated_by(number))
  db.add_post(number, stewards_update(day, message_about(in_duplicate), marking: in_duplicate))
  _ = db.threads.update(number, thread => { thread.same_as = main })
  db.add_post(main, stewards_update(day, message_about(in_main), marking: in_main))
}

fn check_pair(db: State, steward: Reader, number: Int, main: Int) {
  if number == main {
    fail calls.invalid("A complaint can't be the same as itself.")
  }

  duplicate = unresolved(db, steward, number)
  _ = unresolved(db, steward, main)
  if duplicate.deadline() is not none {
    fail calls.invalid("No. {number} has a deadline, so it can't be marked as a duplicate.")
  }
}

fn unresolved(db: State, steward: Reader, number: Int) -> Thread {
  thread = access.thread(db, steward, number)
  if thread.why_closed() is some(reason) {
    fail calls.invalid("No. {number} {reason}, and both complaints have to be unresolved.")
  }

  thread
}

// It gives no title, since that has to go if its writer withdraws it.
fn message_about(marking: Marking) -> Message {
  match marking {
    :same_as(main) =>
      "This has been marked as the same as No. {main}, and its support counts there."
    :repeated_by(duplicate) =>
      "No. {duplicate} has been marked as the same as this, and its support counts here."
  }
}
