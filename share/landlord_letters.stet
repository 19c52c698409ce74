// What a letter to the landlord is made of.
import time
import ./complaints { Reason, Topic }

// A form shows the message that follows each `where`.
pub type Address = Text
  where not it.is_blank() and it.char_count() <= 300, "Fill this in, in up to 300 characters."

pub type Request = Text
  where not it.is_blank() and it.char_count() <= 500, "Say what you ask, in up to 500 characters."

pub type DaysAllowed = Int where 1 <= it <= 90, "Allow from 1 to 90 days."

// One complaint, as the landlord is told of it. `households` is none unless at least the agreed
// number support it, and `earlier` has the date of each earlier letter about it.
pub data Item {
  key complaint: Int,
  topic: Topic,
  request: Request,
  households: Int?,
  earlier: List<time.Date>,
}

pub data Contents { from: Address, to: Address, deadline: time.Date, items: List<Item> }
  where are_by_number(items)

// So no complaint is listed twice.
fn are_by_number(items: [Item]) -> Bool {
  claim result == every i in 0..items.size {
    every j in 0..i { items[j].complaint < items[i].complaint }
  }

  for i, item in items {
    if not items[..i].all(earlier => earlier.complaint < item.complaint) { return false }
  }

  true
}

pub type Body = sent(Contents) | cancelled(Reason)

// A letter that has been cancelled has none.
pub fn Body.contents(self) -> read Contents? {
  if self is :sent(contents) { contents } else { none }
}

// What a steward previews, and what neighbors then read.
pub data LandlordLetter { key number: Int, day: time.Date, body: Body }
