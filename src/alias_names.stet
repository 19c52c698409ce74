// Names an alias after where it first wrote: its thread, and the position of its first post there.
// A reader can see both already, so a name adds nothing. An alias's number is never shown, since it
// would tell in what order people wrote across the board.
import server/store
import ../share/bylines { Byline }
import ./rows { Alias }

const moods: List<Text> = [
  "Quiet", "Brisk", "Gentle", "Bold", "Merry", "Calm", "Keen", "Nimble", "Steady", "Bright",
  "Patient", "Lively", "Modest", "Hardy", "Candid", "Eager", "Mellow", "Plucky", "Earnest", "Spry",
  "Humble", "Jaunty", "Kindly", "Lucky", "Noble", "Placid", "Ready", "Serene", "Tidy", "Upright",
  "Valiant", "Wise", "Zesty", "Able", "Cheery", "Dapper", "Fair", "Genial", "Honest", "Jolly",
  "Loyal",
]

const shades: List<Text> = [
  "Amber", "Slate", "Olive", "Coral", "Indigo", "Hazel", "Pearl", "Russet", "Teal", "Ivory",
  "Maple", "Cobalt", "Saffron", "Jade", "Plum", "Dusky", "Lilac", "Flint", "Ginger", "Navy",
  "Ochre", "Willow", "Bronze", "Misty", "Umber", "Violet", "Ember", "Linen", "Rowan", "Sable",
  "Tawny",
]

const birds: List<Text> = [
  "Wren", "Heron", "Finch", "Magpie", "Swift", "Plover", "Lark", "Kestrel", "Dove", "Tern",
  "Oriole", "Starling", "Egret", "Thrush", "Puffin", "Bunting", "Raven", "Curlew", "Sparrow",
  "Ibis", "Osprey", "Warbler", "Jackdaw", "Gannet", "Nuthatch", "Petrel", "Avocet", "Swallow",
  "Kingfisher", "Dunlin", "Falcon", "Pipit", "Lapwing", "Siskin", "Quail", "Harrier", "Wagtail",
]

pub fn name_of(aliases: store.Table<Int, Alias>, number: Size) -> Text {
  alias = aliases.get(number) else panic("an alias is saved with its first post, and stays")
  if alias.first_post is some(position) { name(alias.thread, position) } else { early_name(number) }
}

// The lists' sizes have no common factor, so every three words come up once before any are
// repeated. The names then come round again with a number after them.
fn name(thread: Int, position: Size) -> Text {
  slot = slot_of(thread - 1, position)
  words = "{moods[slot % moods.size]} {pair_of(slot)}"
  numbered(words, slot / (moods.size * shades.size * birds.size))
}

// Counts the cells of a grid in ever larger squares, so no two have the same slot.
fn slot_of(row: Size, column: Size) -> Size {
  if row < column { column * column + row } else { row * row + row + column }
}

// The first release named aliases by their numbers. They keep those names, which replies may quote.
fn early_name(number: Size) -> Text {
  numbered(pair_of(number), number / (shades.size * birds.size))
}

fn pair_of(slot: Size) -> Text { "{shades[slot % shades.size]} {birds[slot % birds.size]}" }

fn numbered(words: Str, round: Size) -> Text {
  if round == 0 { words } else { "{words} {round + 1}" }
}

test "an alias is named by its first post, unless it was named before that was saved" {
  var aliases = store.Table<Int, Alias>()
  for number in [0, 1, 31 * 37] { aliases.put(number, Alias { thread: 1, shown: Byline {} }) }
  aliases.put(2, Alias { thread: 1, shown: Byline {}, first_post: 0 })
  aliases.put(3, Alias { thread: 300, shown: Byline {}, first_post: 0 })
  expect [0, 1, 31 * 37, 2, 3].map(number => name_of(aliases, number))
    == ["Amber Wren", "Slate Heron", "Amber Wren 2", "Quiet Amber Wren", "Able Flint Egret 2"]
}

test "no two aliases have the same name" {
  var names = Set.of(List.filled_by(5_000, number => early_name(number)))
  for thread in 1..=320 {
    for position in 0..320 { names.add(name(thread, position)) }
  }

  expect names.size == 5_000 + 320 * 320
}
