// Which boats' names count as the same.
import ./fleet { boat_named }

fn key_of(boat_name: Str) -> Text { boat_named(boat_name).boat_key() }

// Each row has the ways that people type one letter or digit.
table Letter | ways: [Str] {
  alef       | ["ا", "أ", "إ", "آ", "ا\u{654}", "\u{fe8e}"]
  lam        | ["ل", "\u{fedf}"]
  heh        | ["ه", "ة"]
  yeh        | ["ي", "ى", "ی"]
  teh        | ["ت"]
  e          | ["e", "E", "é", "E\u{301}"]
  n          | ["n", "N"]
  two        | ["2", "٢"]
  three      | ["3", "٣"]
}

// What may follow a letter and leave the name the same.
table Filler | text: Str {
  nothing    | ""
  space      | " "
  hard_space | "\u{a0}"
  tab        | "\t"
  stretch    | "ـ"
  vowel      | "\u{64e}"
  direction  | "\u{200f}"
}

data Keystroke { letter: Letter, way: u8, filler: Filler }
type Typing = List<Keystroke> where 1 <= it.size <= 8

fn typed(typing: [Keystroke]) -> Text {
  typing.map(it => it.letter.ways[it.way % it.letter.ways.size] + it.filler.text).join("")
}

test "a name is the same however it's typed" (typing: Typing) {
  plainly = typing.map(it => Keystroke { letter: it.letter, way: 0, filler: :nothing })
  expect key_of(typed(typing)) == key_of(typed(plainly))
}

test "names with different letters are different" (first: Typing, second: Typing) {
  if first.map(it => it.letter) != second.map(it => it.letter) {
    expect key_of(typed(first)) != key_of(typed(second))
  }
}

test "nothing that's invisible makes a name different" {
  for code in 0..0xf0000 {
    char = Char.of(code) else continue
    if unicode.is_default_ignorable(char) { expect key_of("Lo{char}tus") == key_of("Lotus") }
  }
}
