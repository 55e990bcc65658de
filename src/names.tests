// What may be a name, in each form that takes one.
import test_tabs { BrowserTab, css, open_tab }
import server/scenarios { TestClient, checkpoint }
import ./helpers { listed, listing_for, mailed_code, signed_in }
import ./main { play }
import ./fleet
import ./people
import ./logbook

table NameField | label: Str {
  captain       | "Captain's name"
  boat          | "Boat's name"
  invited       | "Their name"
  joining       | "Name"
}

// Sends the field's form, with that name in it and nothing else wrong.
fn NameField.submit(self, admin: TestClient, name: Str) -> BrowserTab {
  tab = match self {
    :captain | :boat => admin.open_tab("/fleet")
    :invited => admin.open_tab("/people")
    :joining => open_tab("/sign-in")
  }

  match self {
    :captain | :boat => {
      tab.click("Add a captain")
      tab.type("Captain's name", "Omar")
      tab.type("Boat's name", "Ibis")
      tab.type("Passenger limit", "6")
      for choice in ["Arabic", "Sunset sail"] { tab.click(choice) }
    }
    :invited => {
      tab.click("Invite someone")
      tab.type("Their email", "ann@example.com")
    }
    :joining => {
      tab.click("Create an account")
      tab.type("Email", "ann@example.com")
      tab.type("Password", "a-password")
    }
  }

  tab.type(@label, name)
  tab.click(css("form button.primary"))
  tab
}

// Each name of a captain, a boat or an account, apart from the admin's.
fn saved_names(admin: TestClient) -> List<Text> {
  listings = admin.send(Server.fleet.list()).map(captain => copy captain.listing)
  accounts = admin.send(Server.people.list()).filter(person => person.role is not :admin)
  listings.flat_map(it => [copy it.captain_name, copy it.boat_name])
    + accounts.map(person => copy person.name)
}

test "a name with no letter or digit is refused at its field, and nothing is saved"
    with scenarios, test_tabs {
  set_time_limit(2m)
  play(() => {
    (admin, field, since) = (signed_in("admin"), each(NameField.all), checkpoint())
    name = each("\u{200f}", " \u{200f} ", "\u{ad}", "\u{3164}", "\u{640}", "...", "  ")
    tab = field.submit(admin, name)
    expect saved_names(admin).is_empty()
    expect admin.send(Server.logbook.entries(none, none, none)).entries.is_empty()
    expect tab.texts(css(".field-error")) == ["A name needs at least one letter or digit."]
    expect tab.attribute(field.label, "aria-invalid") == "true"
    scenarios.wait(20s)
    expect since.outgoing_calls("MAIL").is_empty()
  })
}

test "one letter or digit is enough, and the name is saved as it was typed"
    with scenarios, test_tabs {
  set_time_limit(2m)
  play(() => {
    (admin, field, since) = (signed_in("admin"), each(NameField.all), checkpoint())
    name = each("7", "Lotus ⛵", "\u{200f}محمود")
    tab = field.submit(admin, name)
    if field is :joining {
      tab.type("Code", mailed_code("ann", since))
      tab.click("Join")
    }

    expect saved_names(admin).has(name)
  })
}

test "a captain can't rename their own boat to nothing, and is told so in Arabic"
    with scenarios, test_tabs {
  play(() => {
    phone = listed(listing_for("Omar")).0.open_tab("/boat?lang=ar")
    phone.type("اسم المركب", "\u{200f}")
    phone.click(css("form button.primary"))
    expect phone.texts(css(".field-error")) == ["يجب أن يحتوي الاسم على حرف أو رقم واحد على الأقل."]
    expect phone.attribute("اسم المركب", "aria-invalid") == "true"
  })
}

test "a boat's name with a direction override is refused at its field, in either language"
    with scenarios, test_tabs {
  play(() => {
    admin = signed_in("admin")
    tab = NameField.boat.submit(admin, each("\u{202e}sibI", "Ibis \u{202d}لمأ"))
    expect saved_names(admin).is_empty() and tab.attribute("Boat's name", "aria-invalid") == "true"
    expect tab.texts(css(".field-error")) == [
      "This name has a hidden character that can reverse its letters. Clear it and type it again.",
    ]

    phone = listed(listing_for("Omar")).0.open_tab("/boat?lang=ar")
    phone.type("اسم المركب", "\u{202e}sibI")
    phone.click(css("form button.primary"))
    expect phone.texts(css(".field-error"))
      == ["في هذا الاسم رمز خفي قد يعكس ترتيب حروفه. امسحه واكتبه من جديد."]
  })
}

// ## The rule itself

// Spaces, direction marks, joiners, fillers, blanks, the tatweel, vowel marks, signs and pictures.
const not_enough: [Str] = [
  " ", "\t", "\u{a0}", "\u{3000}", "\u{200e}", "\u{200f}", "\u{61c}", "\u{202b}", "\u{2068}",
  "\u{200b}", "\u{200d}", "\u{feff}", "\u{ad}", "\u{115f}", "\u{1160}", "\u{3164}", "\u{ffa0}",
  "\u{2800}", "\u{13441}", "\u{13442}", "ـ", "\u{64e}", "\u{301}", ".", "_", "؟", "™", "⛵",
]

// Nubian is written with the Coptic letter.
const enough: [Str] = ["a", "É", "م", "ء", "\u{fedf}", "ⲛ", "я", "船", "한", "𓅞", "0", "٧", "७"]

fn filler(picks: [u8]) -> Text { picks.map(it => not_enough[it % not_enough.size]).join("") }

test "a name is proper just when it has a letter or a digit, wherever that is" (
  before: List<u8>,
  after: List<u8>,
) {
  expect not is_proper(filler(before + after))
  for char in enough { expect is_proper(filler(before) + char + filler(after)) }
}

test "no invisible character is a name" {
  for code in 0..0xf0000 {
    char = Char.of(code) else continue
    if unicode.is_default_ignorable(char) or unicode.trim("{char}").is_empty() {
      expect not is_proper("{char}")
    }
  }
}
