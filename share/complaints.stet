// What a complaint is made of.

pub type Title = Text
  where not it.is_blank() and it.char_count() <= 100, "Sum it up in up to 100 characters."

pub type Message = Text
  where not it.is_blank() and it.char_count() <= 4_000, "Write up to 4,000 characters."

pub type Reason = Text
  where not it.is_blank() and it.char_count() <= 200, "Give a reason, in up to 200 characters."

pub type Words = written(Message) | withdrawn | taken_down(Reason)

// What's shown for a post, which says why if its own words have gone.
pub fn Words.text(self) -> Text {
  match self {
    :written(message) => message
    :withdrawn => "Withdrawn by its writer."
    :taken_down(reason) => "Taken down by the steward: {reason}"
  }
}

// What's shown in place of the title of a complaint whose first post has gone.
pub const removed_title = "A complaint that was removed"

// The page shows this in place of the button, and the server gives it if a steward presses anyway.
pub const why_stewards_add_no_support =
  "A steward can't add support, since watching the total could show them who else has."

pub table Topic | label: Str {
  heating       | "Heating"
  water         | "Water and damp"
  elevator      | "Elevator"
  noise         | "Noise"
  pests         | "Pests"
  safety        | "Safety"
  cleaning      | "Cleaning and trash"
  rent          | "Rent and charges"
  other         | "Something else"
}

pub table Status | label: Str {
  open           | "Open"
  raised         | "With the landlord"
  fixed          | "Fixed"
}

// What an update says of another complaint, when one of the two is marked as a duplicate.
pub type Marking = same_as(main: Int) | repeated_by(duplicate: Int)
