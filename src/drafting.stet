// Makes a letter out of what a steward has written. All that it takes from a complaint is its
// number, its topic and its total of support.
import calls
import time
import server/store
import ../share/agreement { CrowdSize }
import ../share/landlord_letters { Address, Contents, DaysAllowed, Item, LandlordLetter, Request }
import ./rows { Letters, Thread }
import ./state { State }

pub data Ask { complaint: Int, request: Request }
pub type Asks = List<Ask> where 1 <= it.size <= 20, "Pick from 1 to 20 complaints."
pub data Draft { from: Address, to: Address, days: DaysAllowed, asks: Asks }

type Threads = store.Table<Int, Thread>

// The letter as it would be recorded today.
pub fn compose(db: State, draft: Draft, today: time.Date) -> LandlordLetter {
  asks = draft.asks.sorted_by(ask => ask.complaint)
  check_picks(db.threads, asks)
  items = asks.map(ask => {
    item(db.threads, db.letters, ask, db.support_total(ask.complaint), db.agreed_households)
  })

  deadline = today.plus_days(draft.days) else panic("today is far from the calendar's end")
  contents = Contents { from: draft.from, to: draft.to, deadline, items }
  LandlordLetter { number: db.next_letter(), day: today, body: :sent(contents) }
}

// Whether all of a letter's text is the steward's. The rest of it is numbers, dates and topics.
pub spec fn has_only_words_of(letter: LandlordLetter, draft: Draft) -> Bool {
  // A new field won't compile until it's listed here.
  LandlordLetter { number: _, day: _, body } = letter
  :sent(Contents { from, to, deadline: _, items }) = body else return false
  from == draft.from
    and to == draft.to
    and items.size == draft.asks.size
    and every listed in items {
      Item { complaint, request, topic: _, households: _, earlier: _ } = listed
      any ask in draft.asks { ask.complaint == complaint and ask.request == request }
    }
}

fn check_picks(threads: Threads, asks: [Ask]) {
  for i, ask in asks {
    number = ask.complaint
    thread = threads.get(number) else fail calls.not_found("There's no complaint No. {number}.")
    if asks[..i].any(earlier => earlier.complaint == number) {
      fail calls.invalid("No. {number} can only be in a letter once.")
    }

    if thread.why_closed() is some(reason) {
      fail calls.invalid("No. {number} {reason}, so leave it out of the letter.")
    }
  }
}

// A small total would tell the landlord that someone stands alone.
fn item(threads: Threads, letters: Letters, ask: Ask, total: Int, agreed: CrowdSize) -> Item {
  Item {
    complaint: ask.complaint,
    topic: threads.get(ask.complaint)?.topic else panic("the picks have been checked"),
    request: ask.request,
    households: if total >= agreed { total } else { none },
    earlier: dates_of_letters(letters, ask.complaint),
  }
}

// This reads each date in place, since a whole letter may be large.
fn dates_of_letters(letters: Letters, complaint: Int) -> List<time.Date> {
  numbers = letters.all_with_key(it => it.complaint, complaint).keys()
  numbers.map(
    number => letters.read(number, it => it.day) else panic("the index has just listed it")
  )
}
