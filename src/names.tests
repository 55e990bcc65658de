// The rules for names: first as each form and request meets them, and then by themselves.
import calls { Edit, Seen }
import test_tabs { BrowserTab, css, open_tab }
import server/scenarios { TestClient, checkpoint }
import ./fleet
import ./helpers { invited, listed, listing_for, mailed_code, signed_in, steward }
import ./logbook
import ./main { play }
import ./people

// ## In each form that takes a name

table NameField | label: Str {
  captain       | "Captain's name"
  boat          | "Boat's name"
  invited       | "Their name"
  joining       | "Name"
}

// Sends the field's form, with that name in it and nothing else wrong.
fn NameField.submit(self, admin: TestClient, name: Str) -> BrowserTab {
  tab = match self {
    :captain | :boat => admin.open_tab("/fleet")
    :invited => admin.open_tab("/people")
    :joining => open_tab("/sign-in")
  }

  match self {
    :captain | :boat => {
      tab.click("Add a captain")
      tab.type("Captain's name", "Omar")
      tab.type("Boat's name", "Ibis")
      tab.type("Passenger limit", "6")
      for choice in ["Arabic", "Sunset sail"] { tab.click(choice) }
    }
    :invited => {
      tab.click("Invite someone")
      tab.type("Their email", "ann@example.com")
    }
    :joining => {
      tab.click("Create an account")
      tab.type("Email", "ann@example.com")
      tab.type("Password", "a-password")
    }
  }

  tab.type(@label, name)
  tab.click(css("form button.primary"))
  tab
}

// Each name of a captain, a boat or an account, apart from the admin's.
fn saved_names(admin: TestClient) -> List<Text> {
  listings = admin.send(Server.fleet.list()).map(captain => copy captain.listing)
  accounts = admin.send(Server.people.list()).filter(person => person.role is not :admin)
  listings.flat_map(it => [copy it.captain_name, copy it.boat_name])
    + accounts.map(person => copy person.name)
}

test "a name with no letter or digit is refused at its field, and nothing is saved"
    with scenarios, test_tabs {
  set_time_limit(2m)
  play(() => {
    (admin, field, since) = (signed_in("admin"), each(NameField.all), checkpoint())
    name = each("\u{200f}", " \u{200f} ", "\u{ad}", "\u{3164}", "\u{640}", "...", "  ")
    tab = field.submit(admin, name)
    expect saved_names(admin).is_empty()
    expect admin.send(Server.logbook.entries(none, none, none)).entries.is_empty()
    expect tab.texts(css(".field-error")) == ["A name needs at least one letter or digit."]
    expect tab.attribute(field.label, "aria-invalid") == "true"
    scenarios.wait(20s)
    expect since.outgoing_calls("MAIL").is_empty()
  })
}

test "one letter or digit is enough, and the name is saved as it was typed"
    with scenarios, test_tabs {
  set_time_limit(2m)
  play(() => {
    (admin, field, since) = (signed_in("admin"), each(NameField.all), checkpoint())
    name = each("7", "Lotus ⛵", "\u{200f}محمود")
    tab = field.submit(admin, name)
    if field is :joining {
      tab.type("Code", mailed_code("ann", since))
      tab.click("Join")
    }

    expect saved_names(admin).has(name)
  })
}

test "a captain can't rename their own boat to nothing, and is told so in Arabic"
    with scenarios, test_tabs {
  play(() => {
    phone = listed(listing_for("Omar")).0.open_tab("/boat?lang=ar")
    phone.type("اسم المركب", "\u{200f}")
    phone.click(css("form button.primary"))
    expect phone.texts(css(".field-error")) == ["يجب أن يحتوي الاسم على حرف أو رقم واحد على الأقل."]
    expect phone.attribute("اسم المركب", "aria-invalid") == "true"
  })
}

test "a boat's name with a direction override is refused at its field, in either language"
    with scenarios, test_tabs {
  play(() => {
    admin = signed_in("admin")
    tab = NameField.boat.submit(admin, each("\u{202e}sibI", "Ibis \u{202d}لمأ"))
    expect saved_names(admin).is_empty() and tab.attribute("Boat's name", "aria-invalid") == "true"
    expect tab.texts(css(".field-error")) == [
      "This name has a hidden character that can reverse its letters. Clear it and type it again.",
    ]

    phone = listed(listing_for("Omar")).0.open_tab("/boat?lang=ar")
    phone.type("اسم المركب", "\u{202e}sibI")
    phone.click(css("form button.primary"))
    expect phone.texts(css(".field-error"))
      == ["في هذا الاسم رمز خفي قد يعكس ترتيب حروفه. امسحه واكتبه من جديد."]
  })
}

// ## Listing a boat under a name that's taken

test "a boat can't be listed twice, however its name is spelled" with scenarios {
  play(() => {
    (omar, _) = listed(listing_for("Omar"))
    twin = listing_for("Idris", boat: " OMAR'S  star")
    expect steward().send(Server.fleet.add(twin)) fails e and e.message.contains("already listed")
    expect omar.send(Server.fleet.add_mine(listing_for("Idris"))) fails e
      and e.message == "You've already listed your boat."
  })
}

test "nor can one whose name is typed another way in Arabic" with scenarios {
  play(() => {
    samira = steward()
    _ = samira.send(Server.fleet.add(listing_for("Idris", boat: "أمل النيل")))

    // Text that's pasted from a message often ends with an invisible direction mark.
    name = each("أمل النيل\u{200f}", "أمل\u{a0}النيل", "امل النيل", "أمـل النيل", "أَمل النيل")
    twin = listing_for("Idris", boat: name)
    expect samira.send(Server.fleet.add(twin)) fails e and e.message.contains("already listed")
  })
}

fn list_three_boats(samira: TestClient) {
  for name in ["Amun", "الكرنك", "Lotus لوتس"] {
    _ = samira.send(Server.fleet.add(listing_for("Idris", boat: name)))
  }
}

test "a name that reads as another boat's is refused, in a new listing or an edit" with scenarios {
  play(() => {
    (samira, (omar, omar_id)) = (steward(), listed(listing_for("Omar")))
    (nour, _) = invited("Nour")
    list_three_boats(samira)
    before = samira.send(Server.fleet.list())
    twins: [Str] = [
      "Amun\u{2800}",
      "Amun\u{13441}",
      "Amun\u{7f}",
      "Amun!",
      "\u{202e}numA",
      "ال\u{6a9}رنك",
      "لوتس Lotus",
    ]
    for twin in twins.map(name => listing_for("Idris", boat: name)) {
      change = Edit.of(listing_for("Omar"), twin)
      expect samira.send(Server.fleet.add(twin)) fails e and e.field == "boat_name"
      expect nour.send(Server.fleet.add_mine(twin)) fails e and e.field == "boat_name"
      expect omar.send(Server.fleet.update(omar_id, change)) fails e and e.field == "boat_name"
    }

    expect samira.send(Server.fleet.list()) == before
  })
}

test "a boat may respell its own name, which is another's to take once the boat is removed"
    with scenarios {
  play(() => {
    (amun, respelled) = (listing_for("Ali", boat: "Amun"), listing_for("Ali", boat: "AMUN!"))
    ((ali, ali_id), (bakri, _), samira) = (listed(amun), invited("Bakri"), steward())
    _ = ali.send(Server.fleet.update(ali_id, Edit.of(amun, respelled)))
    expect samira.send(Server.fleet.list()).map(it => copy it.listing) == [respelled]

    twin = listing_for("Bakri", boat: "Amun")
    expect bakri.send(Server.fleet.add_mine(twin)) fails e and e.field == "boat_name"
    samira.send(Server.fleet.remove(Seen.of(samira.send(Server.fleet.list())[0])))
    bakri.send(Server.fleet.add_mine(twin))
    expect samira.send(Server.fleet.list()).map(it => copy it.listing) == [twin]
  })
}

test "names that read differently are all listed" with scenarios {
  play(() => {
    samira = steward()
    list_three_boats(samira)
    for name in ["Amun 2", "Lotus", "لوتس", "Nile Star", "Star Nile"] {
      _ = samira.send(Server.fleet.add(listing_for("Idris", boat: name)))
    }

    expect samira.send(Server.fleet.list()).size == 8
  })
}

// ## Which names are proper

// Spaces, direction marks, joiners, fillers, blanks, the tatweel, vowel marks, signs and pictures.
const not_enough: [Str] = [
  " ", "\t", "\u{a0}", "\u{3000}", "\u{200e}", "\u{200f}", "\u{61c}", "\u{202b}", "\u{2068}",
  "\u{200b}", "\u{200d}", "\u{feff}", "\u{ad}", "\u{115f}", "\u{1160}", "\u{3164}", "\u{ffa0}",
  "\u{2800}", "\u{13441}", "\u{13442}", "ـ", "\u{64e}", "\u{301}", ".", "_", "؟", "™", "⛵",
]

// Nubian is written with the Coptic letter.
const enough: [Str] = ["a", "É", "م", "ء", "\u{fedf}", "ⲛ", "я", "船", "한", "𓅞", "0", "٧", "७"]

fn filler(picks: [u8]) -> Text { picks.map(it => not_enough[it % not_enough.size]).join("") }

test "a name is proper just when it has a letter or a digit, wherever that is" (
  before: List<u8>,
  after: List<u8>,
) {
  expect not is_proper(filler(before + after))
  for char in enough { expect is_proper(filler(before) + char + filler(after)) }
}

test "no invisible character is a name" {
  for code in 0..0xf0000 {
    char = Char.of(code) else continue
    if unicode.is_default_ignorable(char) or unicode.trim("{char}").is_empty() {
      expect not is_proper("{char}")
    }
  }
}

// ## Which boats' names count as one

// Each row has the ways that people type one letter or digit.
table Letter | is_arabic: Bool | ways: [Str] {
  alef       | true            | ["ا", "أ", "إ", "آ", "ا\u{654}", "\u{fe8e}"]
  lam        | true            | ["ل", "\u{fedf}"]
  heh        | true            | ["ه", "ة"]
  yeh        | true            | ["ي", "ى", "ی"]
  kaf        | true            | ["ك", "\u{6a9}", "\u{fb90}"]
  teh        | true            | ["ت"]
  e          | false           | ["e", "E", "é", "E\u{301}", "𝐄"]
  n          | false           | ["n", "N", "ⓝ"]
  two        | false           | ["2", "٢", "²"]
  three      | false           | ["3", "٣"]
}

// What may follow a letter and leave the name the same.
table Filler   | text: Str {
  nothing      | ""
  space        | " "
  hard_space   | "\u{a0}"
  tab          | "\t"
  stretch      | "ـ"
  vowel        | "\u{64e}"
  direction    | "\u{200f}"
  blank        | "\u{2800}"
  blank_letter | "\u{13441}"
  control      | "\u{7f}"
  punctuation  | "!"
  sign         | "™"
}

data Keystroke { letter: Letter, way: u8, filler: Filler }
type Typing = List<Keystroke> where 1 <= it.size <= 8

fn typed(typing: [Keystroke]) -> Text {
  typing.map(it => it.letter.ways[it.way % it.letter.ways.size] + it.filler.text).join("")
}

test "a name is the same however it's typed" (typing: Typing) {
  plainly = typing.map(it => Keystroke { letter: it.letter, way: 0, filler: :nothing })
  expect boat_key(typed(typing)) == boat_key(typed(plainly))
}

// A name's Arabic letters in order, and its other letters and digits in order.
fn reading(typing: [Keystroke]) -> (List<Letter>, List<Letter>) {
  letters = typing.map(it => it.letter)
  (letters.filter(it => it.is_arabic), letters.filter(it => not it.is_arabic))
}

test "two names count as one just when they read the same" (first: Typing, second: Typing) {
  expect (boat_key(typed(first)) == boat_key(typed(second))) == (reading(first) == reading(second))
}

test "that holds too when two keys of a name change places" (typing: Typing, from: u8, to: u8) {
  var swapped: List<Keystroke> = typing
  swapped.swap(from % typing.size, to % typing.size)
  expect (boat_key(typed(swapped)) == boat_key(typed(typing)))
    == (reading(swapped) == reading(typing))
}

test "nothing makes a name different but a letter or a number, in some form" {
  for code in 0..0xf0000 {
    char = Char.of(code) else continue
    plain = unicode.nfkc("{char}")
    forms = if plain.char_count() == 1 { plain + "{char}" } else { "{char}" }
    if forms.chars.all(it => unicode.category(it).label[0] is not 'L' | 'N') {
      expect boat_key("Lo{char}tus") == boat_key("Lotus")
    }
  }
}

test "nothing that's invisible makes a name different" {
  for code in 0..0xf0000 {
    char = Char.of(code) else continue
    if unicode.is_default_ignorable(char) { expect boat_key("Lo{char}tus") == boat_key("Lotus") }
  }
}
