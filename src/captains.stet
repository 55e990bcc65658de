// A captain, and what they list about their boat.
import json { Json }
import unicode
import ./names

pub type Language =
  | arabic
  | nubian
  | english
  | french
  | german
  | spanish
  | italian
  | russian
  | chinese
  | japanese

pub type Trip =
  | short_sail
  | sunset
  | elephantine
  | botanical_garden
  | west_bank
  | nubian_village
  | sehel
  | overnight

// A form shows the message that follows each `where`.
pub type Name = Text
  where not it.is_blank(), "A name needs at least one letter or digit.",
    it.char_count() <= 60, "Enter a name of up to 60 characters."

pub type Headcount = Int where 1 <= it <= 99, "Enter a number from 1 to 99."

pub type SpokenLanguages = List<Language>
  where 1 <= it.size <= Language.all.size, "Choose at least one language."

pub type OfferedTrips = List<Trip> where 1 <= it.size <= Trip.all.size, "Choose at least one trip."

pub data Listing {
  captain_name: Name,
  boat_name: Name,
  seats: Headcount,
  languages: SpokenLanguages,
  trips: OfferedTrips,
}

// All of a listing is public, and all of it is for its captain to set.
pub Listing is Json

// Two boats have the same name if this is the same for both. It has only the letters and digits,
// with no case. The Arabic ones go last, since a browser may draw them on either side of the rest.
pub fn Listing.boat_key(self) -> Text {
  var arabic = "", rest = ""
  for char in plain_letters(@boat_name).chars {
    match char {
      'ة' => arabic.add("ه")  // In Egypt, these two and the next are written with or without dots.
      'ى' | 'ی' => arabic.add("ي")
      'ک' => arabic.add("ك")  // This is from a Persian keyboard.
      else => if unicode.digit_value(char) is some(digit) {
        rest.add("{digit}")
      } else if unicode.script(char) is :arabic {
        arabic.push_char(char)
      } else {
        rest.push_char(char)
      }
    }
  }

  unicode.name_key(rest) + arabic
}

// `nfkd` splits off accents, vowel marks and the hamza on a letter. It also turns a form such as ⓝ
// into its plain letter.
fn plain_letters(name: Str) -> Text {
  var letters = ""
  for char in name.chars {
    parts = unicode.nfkd("{char}")

    // It also spells out some signs, such as ™.
    if unicode.is_punctuation_or_symbol(char) and parts.char_count() > 1 { continue }
    for part in parts.chars {
      if names.is_letter_or_digit(part) { letters.push_char(part) }
    }
  }

  letters
}

// `id` is the id of their account, if they have one. A steward acts for a captain who doesn't.
pub data Captain { id: Text, listing: Listing }
