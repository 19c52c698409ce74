// Where a home is in the tower.
import extra/text_order

// A form shows the message that follows each `where`.
pub type Floor = Int where 0 <= it <= 200, "Enter a floor from 0 to 200."

pub type Stairwell = Text
  where not it.is_blank() and it.char_count() <= 12, "Name the stairwell in up to 12 characters."

pub type Apartment = Text
  where not it.is_blank() and it.char_count() <= 12, "Name the apartment in up to 12 characters."

pub data Place { floor: Floor, stairwell: Stairwell }

pub fn floor_label(floor: Int) -> Text {
  if floor == 0 { "the ground floor" } else { "floor {floor}" }
}

pub fn short_label(floor: Int) -> Text {
  if floor == 0 { "G" } else { "{floor}" }
}

pub fn floors_label(low: Int, high: Int) -> Text {
  if low == high { floor_label(low) } else { "floors {short_label(low)}–{short_label(high)}" }
}

pub fn Place.label(self) -> Text { "{floor_label(@floor)}, stairwell {@stairwell}" }

// The stairwells that these places are in, in the order that they're drawn.
pub fn stairwells(places: [Place]) -> List<Text> {
  var names = Set.of(places.map(place => Text(place.stairwell))).keys()
  text_order.sort_by(edit names, name => name)
  names
}

expect Place { floor: 7, stairwell: "B" }.label() == "floor 7, stairwell B"
expect Place { floor: 0, stairwell: "East" }.label() == "the ground floor, stairwell East"
