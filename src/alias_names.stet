// Turns an alias's number into a name. Aliases are numbered as they're first used, so a name says
// nothing about its holder, and no name is ever seen in two threads.

const shades: List<Text> = [
  "Amber", "Slate", "Olive", "Coral", "Indigo", "Hazel", "Pearl", "Russet", "Teal", "Ivory",
  "Maple", "Cobalt", "Saffron", "Jade", "Plum", "Dusky", "Lilac", "Flint", "Ginger", "Navy",
  "Ochre", "Willow", "Bronze", "Misty", "Umber", "Violet", "Ember", "Linen", "Rowan", "Sable",
  "Tawny",
]

const birds: List<Text> = [
  "Wren", "Heron", "Finch", "Magpie", "Swift", "Plover", "Lark", "Kestrel", "Dove", "Tern",
  "Oriole", "Starling", "Egret", "Thrush", "Puffin", "Bunting", "Raven", "Curlew", "Sparrow",
  "Ibis", "Osprey", "Warbler", "Jackdaw", "Gannet", "Nuthatch", "Petrel", "Avocet", "Swallow",
  "Kingfisher", "Dunlin", "Falcon", "Pipit", "Lapwing", "Siskin", "Quail", "Harrier", "Wagtail",
]

// The lists' sizes have no common factor, so every pair comes up once before any is repeated. The
// names then come round again with a number after them.
pub fn name(alias: Size) -> Text {
  pair: Text = "{shades[alias % shades.size]} {birds[alias % birds.size]}"
  round = alias / (shades.size * birds.size)
  if round == 0 { pair } else { "{pair} {round + 1}" }
}

expect name(0) == "Amber Wren" and name(1) == "Slate Heron" and name(31 * 37) == "Amber Wren 2"

test "no two aliases have the same name" {
  expect Set.of(List.filled_by(5_000, alias => name(alias))).size == 5_000
}
