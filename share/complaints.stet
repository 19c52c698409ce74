// What a complaint is made of.

pub type Title = Text
  where not it.is_blank() and it.char_count() <= 100, "Sum it up in up to 100 characters."

pub type Message = Text
  where not it.is_blank() and it.char_count() <= 4_000, "Write up to 4,000 characters."

pub table Topic | label: Str {
  heating       | "Heating"
  water         | "Water and damp"
  elevator      | "Elevator"
  noise         | "Noise"
  pests         | "Pests"
  safety        | "Safety"
  cleaning      | "Cleaning and trash"
  rent          | "Rent and charges"
  other         | "Something else"
}

pub table Status | label: Str {
  open           | "Open"
  raised         | "With the landlord"
  fixed          | "Fixed"
}
