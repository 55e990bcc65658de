// What the page calls a captain, and each of the server's cases.
import locale
import messages { translate }
import ../../src/captains { Language, Trip }
import ../../src/dock { Whereabouts }
import ../../src/fit { Reason }
import ../../src/roles { Role }

table Say                   | text: Literal? {
  seats(count: Int)         | `{count, plural, one {# seat} other {# seats}}`
  people(count: Int)        | `{count, plural, one {# person} other {# people}}`
  too_few_seats(seats: Int) | `{seats, plural, one {only # seat} other {only # seats}}`
  answering(party: Int)     | `busy answering party {party}`
}

Say is translated

pub fn seats(count: Int) -> Text { say(:seats(count)) }
pub fn people(count: Int) -> Text { say(:people(count)) }

// Captains may share a name, so use this wherever the boat isn't shown beside it. What an earlier
// release saved may have no boat.
pub fn captain(name: Str, boat_name: Text?) -> Text {
  boat = boat_name else return isolated(name)
  "{isolated(name)} {isolated("({boat})")}"
}

// Draws text that has names from `captain`. If a line broke inside one that runs against the page,
// the captain could end up inside the boat's brackets, so each gets a box of its own.
pub view WithNames(text: Str) {
  for i, piece in text.split_text("\u{2068}").list() key i {
    match piece.cut_text("\u{2069}") {
      (name, some(rest)) => {
        <bdi class="whole-name">{name}</bdi>
        {rest}
      }
      else => "{piece}"
    }
  }
}

// These marks do what <bdi> does, but also in a question or a label. The name is laid out in
// its own direction, and moves nothing around it.
fn isolated(name: Str) -> Text {
  // Plain letters in an English sentence are in no danger, and copy better without the marks.
  if locale.language().starts_with("en") and name.bytes.all(byte => byte < 128) { return name }
  var inside = ""
  for char in name.chars {
    match char {
      // Pasted text may have these, which could reach past the end of the name.
      '\u{202a}'..='\u{202e}' | '\u{2066}'..='\u{2069}' => {}
      '\n' | '\r' | '\u{1c}'..='\u{1e}' | '\u{85}' | '\u{2029}' => inside.add(" ")
      else => inside.push_char(char)
    }
  }

  "\u{2068}{inside}\u{2069}"
}

// These follow a captain's name.
pub fn reasons(all: [Reason]) -> Text { all.map(reason).join(translate(", ")) }

fn reason(which: Reason) -> Text {
  match which {
    :too_few_seats(count) => say(:too_few_seats(count))
    :trip_not_offered => translate("doesn't offer this trip")
    :no_shared_language => translate("no language in common")
    :answering(number) => say(:answering(number))
    :declined => translate("declined this party")
    :stepped_away => translate("stepped away")
  }
}

pub fn whereabouts(which: Whereabouts) -> Text {
  match which {
    :ashore => translate("Ashore")
    :in_line(_) | :away(_, _) | :offered(_) => translate("In the line")
    :sailing(_) => translate("On the water")
  }
}

pub fn role(which: Role) -> Text {
  match which {
    :newcomer => translate("Newcomer")
    :captain => translate("Captain")
    :steward => translate("Steward")
    :admin => translate("Admin")
  }
}

pub fn language(which: Language) -> Text {
  match which {
    :arabic => translate("Arabic")
    :nubian => translate("Nubian")
    :english => translate("English")
    :french => translate("French")
    :german => translate("German")
    :spanish => translate("Spanish")
    :italian => translate("Italian")
    :russian => translate("Russian")
    :chinese => translate("Chinese")
    :japanese => translate("Japanese")
  }
}

pub fn trip(which: Trip) -> Text {
  match which {
    :short_sail => translate("One-hour sail")
    :sunset => translate("Sunset sail")
    :elephantine => translate("Elephantine Island")
    :botanical_garden => translate("Botanical Garden")
    :west_bank => translate("West Bank tombs")
    :nubian_village => translate("Nubian village")
    :sehel => translate("Sehel Island")
    :overnight => translate("Overnight to Kom Ombo")
  }
}

// A list is always in the same order, whichever boxes were ticked first.
pub fn languages(chosen: [Language]) -> Text {
  Language.all.filter(it => chosen.has(it)).map(language).join(translate(", "))
}

pub fn wanted_languages(chosen: [Language]) -> Text {
  if chosen.is_empty() { return translate("Any language") }
  locale.list(Language.all.filter(it => chosen.has(it)).map(language), :disjunction)
}

pub fn trips(chosen: [Trip]) -> Text {
  Trip.all.filter(it => chosen.has(it)).map(trip).join(translate(", "))
}
