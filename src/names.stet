// What may be the name of a captain, a boat or an account, and which boats' names count as one.
import calls
import unicode
import ./captains { Captain }
import ./state { State }

// ## What can be read
//
// Saved names have to fit these types, and an earlier release saved some with no letter or digit.
// So the types refuse only a blank, and `check` has the whole rule. A form shows the message after
// a `where`, and a blank gets the same one as from `check`, since the same thing is wrong with it.

// A captain's or a boat's.
pub type Name = Text
  where not it.is_blank(), "A name needs at least one letter or digit.",
    it.char_count() <= 60, "Enter a name of up to 60 characters."

// An account's.
pub type UserName = Text
  where not it.is_blank(), "A name needs at least one letter or digit.",
    it.char_count() <= 100, "Enter a name of up to 100 characters."

// ## What may be saved

// Refuses the call, at the form's field, unless the name is proper.
pub fn check(name: Str, field: Str) {
  claim succeeds == is_proper(name)

  if not is_proper(name) {
    fail calls.invalid("A name needs at least one letter or digit.", field: field)
  }
}

// The same for both names in a listing that's about to be saved. The boat may keep its own name.
pub fn check_listing(db: State, captain: Captain) {
  listing = captain.listing
  check(listing.captain_name, "captain_name")
  check_boat(listing.boat_name, "boat_name")
  namesakes = db.captains.all_with_key(it => it.boat_name, boat_key(listing.boat_name)).keys()
  if namesakes.any(id => id != captain.id) {
    fail calls.invalid(
      "A boat with that name is already listed. If it's another boat, add a word to tell them apart.",
      field: "boat_name",
    )
  }
}

fn check_boat(name: Str, field: Str) {
  claim succeeds == (is_proper(name) and not has_direction_override(name))

  check(name, field)
  if has_direction_override(name) {
    fail calls.invalid(
      "This name has a hidden character that can reverse its letters. Clear it and type it again.",
      field: field,
    )
  }
}

pub fn is_proper(name: Str) -> Bool { name.chars.any(is_letter_or_digit) }

// These make a browser draw the letters after them in the other order.
pub fn has_direction_override(name: Str) -> Bool {
  name.chars.any(char => char is '\u{202d}' | '\u{202e}')
}

// Unicode counts the tatweel as a letter, and a few blanks too, such as these two hieroglyphs.
fn is_letter_or_digit(char: Char) -> Bool {
  (unicode.is_letter(char) or unicode.is_digit(char))
    and not unicode.is_default_ignorable(char)
    and char is not 'ـ' | '\u{13441}' | '\u{13442}'
}

// ## Which boats' names count as one

// Two boats have the same name if this is the same for both. It has only the letters and digits,
// with no case. The Arabic ones go last, since a browser may draw them on either side of the rest.
pub fn boat_key(boat_name: Str) -> Text {
  var arabic = "", rest = ""
  for char in plain_letters(boat_name).chars {
    match char {
      'ة' => arabic.add("ه")  // In Egypt, these two and the next are written with or without dots.
      'ى' | 'ی' => arabic.add("ي")
      'ک' => arabic.add("ك")  // This is from a Persian keyboard.
      else => if unicode.digit_value(char) is some(digit) {
        rest.add("{digit}")
      } else if unicode.script(char) is :arabic {
        arabic.push_char(char)
      } else {
        rest.push_char(char)
      }
    }
  }

  unicode.name_key(rest) + arabic
}

// `nfkd` splits off accents, vowel marks and the hamza on a letter. It also turns a form such as ⓝ
// into its plain letter.
fn plain_letters(name: Str) -> Text {
  var letters = ""
  for char in name.chars {
    parts = unicode.nfkd("{char}")

    // It also spells out some signs, such as ™.
    if unicode.is_punctuation_or_symbol(char) and parts.char_count() > 1 { continue }
    for part in parts.chars {
      if is_letter_or_digit(part) { letters.push_char(part) }
    }
  }

  letters
}
