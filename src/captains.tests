// Which boats' names count as the same.
import ./helpers { listing_for }

fn key_of(boat_name: Str) -> Text { listing_for("Idris", boat: boat_name).boat_key() }

// Each row has the ways that people type one letter or digit.
table Letter | is_arabic: Bool | ways: [Str] {
  alef       | true            | ["ا", "أ", "إ", "آ", "ا\u{654}", "\u{fe8e}"]
  lam        | true            | ["ل", "\u{fedf}"]
  heh        | true            | ["ه", "ة"]
  yeh        | true            | ["ي", "ى", "ی"]
  kaf        | true            | ["ك", "\u{6a9}", "\u{fb90}"]
  teh        | true            | ["ت"]
  e          | false           | ["e", "E", "é", "E\u{301}", "𝐄"]
  n          | false           | ["n", "N", "ⓝ"]
  two        | false           | ["2", "٢", "²"]
  three      | false           | ["3", "٣"]
}

// What may follow a letter and leave the name the same.
table Filler   | text: Str {
  nothing      | ""
  space        | " "
  hard_space   | "\u{a0}"
  tab          | "\t"
  stretch      | "ـ"
  vowel        | "\u{64e}"
  direction    | "\u{200f}"
  blank        | "\u{2800}"
  blank_letter | "\u{13441}"
  control      | "\u{7f}"
  punctuation  | "!"
  sign         | "™"
}

data Keystroke { letter: Letter, way: u8, filler: Filler }
type Typing = List<Keystroke> where 1 <= it.size <= 8

fn typed(typing: [Keystroke]) -> Text {
  typing.map(it => it.letter.ways[it.way % it.letter.ways.size] + it.filler.text).join("")
}

test "a name is the same however it's typed" (typing: Typing) {
  plainly = typing.map(it => Keystroke { letter: it.letter, way: 0, filler: :nothing })
  expect key_of(typed(typing)) == key_of(typed(plainly))
}

// A name's Arabic letters in order, and its other letters and digits in order.
fn reading(typing: [Keystroke]) -> (List<Letter>, List<Letter>) {
  letters = typing.map(it => it.letter)
  (letters.filter(it => it.is_arabic), letters.filter(it => not it.is_arabic))
}

test "two names count as one just when they read the same" (first: Typing, second: Typing) {
  expect (key_of(typed(first)) == key_of(typed(second))) == (reading(first) == reading(second))
}

test "that holds too when two keys of a name change places" (typing: Typing, from: u8, to: u8) {
  var swapped: List<Keystroke> = typing
  swapped.swap(from % typing.size, to % typing.size)
  expect (key_of(typed(swapped)) == key_of(typed(typing))) == (reading(swapped) == reading(typing))
}

test "nothing makes a name different but a letter or a number, in some form" {
  for code in 0..0xf0000 {
    char = Char.of(code) else continue
    plain = unicode.nfkc("{char}")
    forms = if plain.char_count() == 1 { plain + "{char}" } else { "{char}" }
    if forms.chars.all(it => unicode.category(it).label[0] is not 'L' | 'N') {
      expect key_of("Lo{char}tus") == key_of("Lotus")
    }
  }
}

test "nothing that's invisible makes a name different" {
  for code in 0..0xf0000 {
    char = Char.of(code) else continue
    if unicode.is_default_ignorable(char) { expect key_of("Lo{char}tus") == key_of("Lotus") }
  }
}
