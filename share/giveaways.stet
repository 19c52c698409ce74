// A byline can't protect someone who signs their own text.
import text_search
import unicode

// Returns the parts of the writer's name that `text` has, and their apartment if it has that.
pub fn find(text: Str, name: Str, apartment: Str) -> List<Text> {
  written = spaced(text)
  var found =
    words_in(name).filter(part => part.char_count() > 1 and written.contains(sought(part)))
  if not spaced(apartment).is_blank() and written.contains(spaced(apartment)) {
    found.push(apartment)
  }

  Set.of(found).keys()
}

// A part of a name has to be a whole word, unless its script puts no spaces between words.
fn sought(part: Str) -> Text {
  if part.chars.list().count(is_unspaced) >= 2 { text_search.fold(part) } else { spaced(part) }
}

// Unicode gives a few Japanese letters no script, such as the one that makes a vowel long.
fn is_unspaced(char: Char) -> Bool {
  unicode.script(char) is :han | :bopomofo | :hiragana | :katakana | :thai
    or char is 'ー' | 'ｰ' | '〆'
}

// Puts one space on each side of every word, and drops capitals and accents.
fn spaced(text: Str) -> Text { " {text_search.fold(words_in(text).join(" "))} " }

type Run = letters | digits | gap

// A word is a run of letters or a run of digits, so "7B", "7-B" and "7 B" have the same two.
fn words_in(text: Str) -> List<Text> {
  var words = List<Text>(), run = Run.gap
  for char in text.chars {
    next = run_after(run, char)
    if next is not :gap {
      if next != run { words.push("") }
      words[words.size - 1].push_char(char)
    }

    run = next
  }

  words
}

fn run_after(run: Run, char: Char) -> Run {
  if unicode.is_letter(char) { return :letters }
  if unicode.is_digit(char) { return :digits }

  // An accent or an emoji's selector belongs to whatever came before it.
  if unicode.is_word_char(char) { run } else { :gap }
}

expect find("Come to #7b.\nThanks, zoe", "Zoë Okafor", "7B") == ["Zoë", "7B"]
expect find("The planning for 17B", "Ann Lee", "7B").is_empty()
expect find("A leak", "A Tenant", "").is_empty() and find("", "Ann", "").is_empty()

expect ["Write to ann@example.com", "Thanks! ~Ann", "Love, Ann🙂", "❤️Ann", "From Ann&Bo"].all(
  text => { find(text, "Ann Lee", "7B") == ["Ann"] }
)

expect ["Apt7B", "apt. 7-B", "Knock at 7 b"].all(text => find(text, "Ann Lee", "7B") == ["7B"])
expect find("Thanks, Marie", "Anne-Marie Lee", "7B") == ["Marie"]

test "a Chinese, Japanese or Thai name is found in the middle of a sentence" {
  expect find("我是王芳。", "王芳", "7B") == ["王芳"]
  expect find("こんにちは、さくらです", "佐々木 さくら", "7B") == ["さくら"]
  expect find("隣のリーです", "アン・リー", "7B") == ["リー"]
  expect find("ฉันชื่อปูค่ะ", "ปู ใจดี", "7B") == ["ปู"]
}

test "an apartment, or a name that is written with spaces, is only found as whole words" {
  expect find("The planning meeting", "Ann Lee", "7B").is_empty()
  expect find("The planning meeting", "Ann 王芳", "7B").is_empty()
  expect find("国王来了", "王 芳", "7B").is_empty() and find("DNA子供", "A子", "7B").is_empty()
  expect find("东楼31", "王芳", "东楼3").is_empty()
}

test "a name or an apartment is found between any marks, and not inside a longer one" (
  before: Char,
  after: Char,
) {
  if unicode.is_word_char(before) or unicode.is_word_char(after) { return }
  expect find("Thanks{before}Ann{after}bye", "Ann Lee", "7B") == ["Ann"]
  expect find("In{before}7B{after}now", "Ann Lee", "7B") == ["7B"]
  expect find("{before}Joanne{after}{before}17B{after}", "Ann Lee", "7B").is_empty()
}

test "a name in a script with no spaces is found whatever is around it" (
  before: Text,
  after: Text,
  letters: [u16; 2],
) {
  // A voicing mark would turn the name's last kana into another.
  if after.starts_with("\u{3099}") or after.starts_with("\u{309A}") { return }

  // Han, its rarer characters, hiragana, katakana, half-width katakana and Thai.
  (first, last): (Char, Char) =
    each(('一', '鿿'), ('𠀀', '𪛟'), ('ぁ', 'ゖ'), ('ァ', 'ヺ'), ('ｦ', 'ﾝ'), ('ก', 'ฮ'))
  chars = letters.map(it => Char(Int(first) + Int(it) % (Int(last) - Int(first) + 1)))
  name: Text = "{chars[0]}{chars[1]}"
  expect find("{before}{name}{after}", "{name} A", "") == [name]
}
