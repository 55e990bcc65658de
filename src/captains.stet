// A captain, and what they list about their boat.
import json { Json }
import unicode

pub type Language =
  | arabic
  | nubian
  | english
  | french
  | german
  | spanish
  | italian
  | russian
  | chinese
  | japanese

pub type Trip =
  | short_sail
  | sunset
  | elephantine
  | botanical_garden
  | west_bank
  | nubian_village
  | sehel
  | overnight

// A form shows the message that follows each `where`.
pub type Name = Text
  where not it.is_blank(), "A name needs at least one letter or digit.",
    it.char_count() <= 60, "Enter a name of up to 60 characters."

pub type Headcount = Int where 1 <= it <= 99, "Enter a number from 1 to 99."

pub type SpokenLanguages = List<Language>
  where 1 <= it.size <= Language.all.size, "Choose at least one language."

pub type OfferedTrips = List<Trip> where 1 <= it.size <= Trip.all.size, "Choose at least one trip."

pub data Listing {
  captain_name: Name,
  boat_name: Name,
  seats: Headcount,
  languages: SpokenLanguages,
  trips: OfferedTrips,
}

// All of a listing is public, and all of it is for its captain to set.
pub Listing is Json

// Two boats have the same name if this is the same for both. It leaves out case, spaces, accents
// and vowel marks, and `nfkd` makes a mark of the hamza on a letter.
pub fn Listing.boat_key(self) -> Text {
  var key = ""
  for char in unicode.words(unicode.nfkd(unicode.name_key(@boat_name))).join("").chars {
    if unicode.mark_category(char) is not none or unicode.is_default_ignorable(char) { continue }
    match char {
      'ـ' => {}            // This only stretches a word.
      'ة' => key.add("ه")  // In Egypt, these two and the next are written with or without dots.
      'ى' | 'ی' => key.add("ي")
      else => if unicode.digit_value(char) is some(digit) {
        key.add("{digit}")
      } else {
        key.push_char(char)
      }
    }
  }

  key
}

// `id` is the id of their account, if they have one. A steward acts for a captain who doesn't.
pub data Captain { id: Text, listing: Listing }
