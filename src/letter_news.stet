// Tells each of a letter's complaints that the letter has been sent or cancelled.
import time
import zone as zones
import ../share/complaints { Message, Reason, Status }
import ../share/landlord_letters { Contents, Item }
import ./rows { Deadline, Post, Thread, stewards_update }
import ./state { State }

pub type News = sent(Deadline) | cancelled(letter: Int, reason: Reason)

fn News.letter(self) -> Int {
  match self {
    :sent(deadline) => deadline.letter
    :cancelled(letter, _) => letter
  }
}

// Each complaint gets one update, unless it's removed or a duplicate. Nothing else is touched.
pub fn announce(edit db: State, contents: Contents, news: News, day: time.Date) {
  claim have_heard(old db, db, contents.items, news, day)

  for done, item in contents.items {
    invariant have_heard(old db, db, contents.items[..done], news, day)

    // A letter lists no complaint twice.
    prove is_untouched(old db, db, item.complaint)
    tell(edit db, item.complaint, news, day)
  }
}

fn tell(edit db: State, number: Int, news: News, day: time.Date) {
  claim if (old db).threads.row(number)?.takes_more() == true {
    has_heard(old db, db, number, news, day)
  } else {
    is_untouched(old db, db, number)
  }

  claim every other: Int { other == number or is_untouched(old db, db, other) }

  thread = db.threads.get(number) else panic("a thread stays, even once it's removed")
  if not thread.takes_more() { return }
  is_raising = news is :sent(_) and thread.status is not :raised
  update = stewards_update(
    day,
    message_about(news, thread),
    new_status: if is_raising { Status.raised } else { none },
    landlord_letter: news.letter(),
  )

  db.add_post(number, update)
  _ = db.threads.update(number, told => match news {
    :sent(deadline) => told.deadlines.push(deadline)
    :cancelled(letter, _) => told.deadlines.retain(it => it.letter != letter)
  })
}

// A reminder mentions a deadline that it leaves in force, or it would seem to contradict the top of
// its thread.
fn message_about(news: News, thread: Thread) -> Message {
  text: Text = match news {
    :sent(Deadline { letter, day }) => {
      reminder: Text = if thread.deadline() is some(kept) and kept < day {
        " The earlier deadline of {spelled(kept)} still stands."
      } else {
        ""
      }

      "Letter {letter} has been sent to the landlord, with a deadline of {spelled(day)}.{reminder}"
    }
    :cancelled(letter, reason) => "Letter {letter} has been cancelled: {reason}"
  }

  // The prover can't show that this is a `Message`, so that's tested as it runs. It can't fail,
  // since the text has fixed words, and its only long part is a reason of up to 200 characters.
  // allow(slow-guard): a text this short is quick to test.
  text
}

fn spelled(day: time.Date) -> Text { zones.format("%b %-d, %Y", day.start_of_day()) }

// ## What the rules in state.stet are proved from

spec fn have_heard(before: State, after: State, items: [Item], news: News, day: time.Date) -> Bool {
  every number: Int {
    if items.any(it => it.complaint == number)
        and before.threads.row(number)?.takes_more() == true {
      has_heard(before, after, number, news, day)
    } else {
      is_untouched(before, after, number)
    }
  }
}

spec fn is_untouched(before: State, after: State, number: Int) -> Bool {
  identical(after.threads.row(number), before.threads.row(number))
    and after.posts.count_in(:under(number)) == before.posts.count_in(:under(number))
    and every at: Int {
      identical(after.posts.row((number, at)), before.posts.row((number, at)))
    }
}

spec fn has_heard(before: State, after: State, number: Int, news: News, day: time.Date) -> Bool {
  end = before.posts.count_in(:under(number))
  if not (0 <= end <= Int.max_value()) { return false }
  earlier = before.threads.row(number) else return false
  thread = after.threads.row(number) else return false
  post = after.posts.row((number, end)) else return false
  post == Post {
    day,
    signature: none,
    new_status: post.new_status,
    words: post.words,
    landlord_letter: news.letter(),
  }
    and post.words is :written(_)
    and before.posts.row((number, end)) is none
    and (every at: Int {
      at == end or identical(after.posts.row((number, at)), before.posts.row((number, at)))
    })
    and thread
      == Thread { ..earlier, status: thread.status, active_on: day, deadlines: thread.deadlines }
    and thread.status == (post.new_status else earlier.status)
    and follows(earlier, thread, news)
}

spec fn follows(earlier: Thread, thread: Thread, news: News) -> Bool {
  match news {
    :sent(deadline) =>
      thread.status is :raised and thread.deadlines == earlier.deadlines + [deadline]
    :cancelled(letter, _) => thread.status == earlier.status
      and if thread.status is :fixed {
        thread.deadlines.is_empty()
      } else {
        thread.deadlines == earlier.deadlines.filter(it => it.letter != letter)
      }
  }
}
