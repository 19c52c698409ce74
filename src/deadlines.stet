// When the landlord has to have dealt with a complaint, and how late they are.
import time
import server/backend { Now, ServerZone, User }
import ./access
import ./rows { Thread }
import ./state { State }

// `days_overdue` is 0 until the day after the deadline.
pub data Due { day: time.Date, days_overdue: Size }

pub fn due(thread: Thread, today: time.Date) -> Due? {
  day = try thread.deadline()
  Due { day, days_overdue: max(0, Int(today.day_number()) - Int(day.day_number())) }
}

// A query that takes the time is run again every few seconds, so this isn't part of threads.read.
export query read(user: User, db: State, now: Now, zone: ServerZone, number: Int) -> Due? {
  due(access.thread(db, access.reader(db, user), number), zone.to_local(now).date)
}
