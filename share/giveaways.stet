// A byline can't protect someone who signs their own text.
import text_search
import unicode

// Returns the writer's apartment and the parts of their name that `text` has as whole words.
pub fn find(text: Str, name: Str, apartment: Str) -> List<Text> {
  written = spaced(text)
  var clues = name.split(' ').list().filter(part => part.char_count() > 1).map(part => Text(part))
  clues.push(apartment)
  Set.of(clues)
    .keys()
    .filter(clue => not spaced(clue).is_blank() and written.contains(spaced(clue)))
}

const punctuation = ".,;:!?()[]#/\\\"'’“”–—-\n\t"

// Puts one space on each side of every word.
fn spaced(text: Str) -> Text {
  var plain = ""
  for char in text_search.fold(text).chars {
    plain.push_char(if punctuation.contains("{char}") { ' ' } else { char })
  }

  " {plain.split(' ').list().filter(word => not word.is_empty()).join(" ")} "
}

expect find("Come to #7b.\nThanks, zoe", "Zoë Okafor", "7B") == ["Zoë", "7B"]
expect find("The planning for 17B", "Ann Lee", "7B").is_empty()
expect find("A leak", "A Tenant", "").is_empty() and find("", "Ann", "").is_empty()

expect ["Write to ann@example.com", "Thanks! ~Ann", "Love, Ann🙂", "From Ann&Bo"].all(text => {
  find(text, "Ann Lee", "7B") == ["Ann"]
})

expect ["Apt7B", "apt. 7-B", "Knock at 7 b"].all(text => find(text, "Ann Lee", "7B") == ["7B"])
expect find("Thanks, Marie", "Anne-Marie Lee", "7B") == ["Marie"]

test "a name or an apartment is found between any marks, and not inside a longer one" (
  before: Char,
  after: Char,
) {
  if unicode.is_word_char(before) or unicode.is_word_char(after) { return }
  expect find("Thanks{before}Ann{after}bye", "Ann Lee", "7B") == ["Ann"]
  expect find("In{before}7B{after}now", "Ann Lee", "7B") == ["7B"]
  expect find("{before}Joanne{after}{before}17B{after}", "Ann Lee", "7B").is_empty()
}
