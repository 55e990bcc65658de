// A number is saved as it was typed, or refused.
import test_tabs { BrowserTab, css }
import server/scenarios { TestClient }
import ./fleet
import ./helpers { group_of, holders, lined_up, listed, listing_for, steward, waiting }
import ./main { play }
import ./parties

fn new_party_in_arabic(desk: BrowserTab, people: Str) {
  desk.click("مجموعة جديدة")
  desk.click("جولة الغروب")
  desk.type("عدد الأشخاص", people)
}

// It takes a real browser to drop a key, and measuring the field brings one.
test "twelve people in Arabic digits are offered to a boat that has room"
    with scenarios, test_tabs {
  set_time_limit(2m)
  play(() => {
    _ = (lined_up(listing_for("Ali", seats: 4)), lined_up(listing_for("Bakri", seats: 12)))
    samira = steward()
    desk = samira.open_tab("/?lang=ar")
    new_party_in_arabic(desk, each("1٢", "١٢"))
    expect desk.bounding_box("عدد الأشخاص").width > 0.0
    desk.click("ابحث عن مركب")
    expect waiting(samira).map(party => party.needs.people) == [12] and holders() == ["Bakri"]
  })
}

test "what isn't a number, or is too large, is refused at its field" with scenarios, test_tabs {
  play(() => {
    desk = steward().open_tab("/?lang=ar")
    (typed, refusal) =
      each(("1x2", "أدخل عددًا صحيحًا."), ("١٠٠", "المجموعة التي تزيد على 99 شخصًا يجب أن تُسجَّل فوجًا."))
    new_party_in_arabic(desk, typed)
    desk.click("ابحث عن مركب")
    expect holders().is_empty() and desk.texts(css(".field-error")) == [refusal]
    expect desk.attribute("عدد الأشخاص", "aria-invalid") == "true"
  })
}

test "a group and a passenger limit can be typed in Arabic digits" with scenarios, test_tabs {
  play(() => {
    samira = steward()
    desk = samira.open_tab("/?lang=ar")
    new_party_in_arabic(desk, "٣٠")
    desk.click("فوج يمكن توزيعه على عدة مراكب")
    desk.type("أصغر حمولة", "٤")
    desk.click("ابحث عن مركب")
    expect waiting(samira).map(it => (it.needs.people, it.needs.smallest_boatload())) == [(30, 4)]

    phone = listed(listing_for("Omar", seats: 4)).0.open_tab("/boat?lang=ar")
    phone.type("أقصى عدد للركاب", "٨")
    phone.click(css("form button.primary"))
    expect samira.send(Server.fleet.list()).map(captain => captain.listing.seats) == [8]
  })
}

// ## Any entry, in any field

// Each field for a number, and what it takes when the party is a group of 99.
table NumberField   | least: Int | most: Int | english: Str        | arabic: Str {
  people            | 2          | 300       | "How many people"   | "عدد الأشخاص"
  smallest_boatload | 1          | 99        | "Smallest boatload" | "أصغر حمولة"
  seats             | 1          | 99        | "Passenger limit"   | "أقصى عدد للركاب"
}

type Digit = Int where 0 <= it <= 9
type Stray = Int where 0 <= it < strays.size
type Key = western(Digit) | arabic(Digit) | other(Stray)
type Entry = List<Key> where 1 <= it.size <= 3

const strays: [Str] = ["x", "e", ".", ",", "-", "/", "٫", "٬", "ع", "²"]

fn text_of(key: Key) -> Text {
  match key {
    :western(digit) => "{digit}"
    :arabic(digit) => "{"٠١٢٣٤٥٦٧٨٩".chars.list()[digit]}"
    :other(stray) => strays[stray]
  }
}

fn number_spelled(entry: Entry) -> Int? {
  var number = 0
  for key in entry {
    match key {
      :western(digit) | :arabic(digit) => number = number * 10 + digit
      :other(_) => return none
    }
  }

  number
}

// Opens a form in which the field has 99, and so does the server.
fn NumberField.open(self, samira: TestClient, language: Str) -> BrowserTab {
  _ = samira.send(Server.parties.add(group_of(99, smallest: if self is :people { 1 } else { 99 })))
  _ = samira.send(Server.fleet.add(listing_for("Omar", seats: 99)))
  desk = samira.open_tab("{if self is :seats { "/fleet" } else { "/" }}?lang={language}")
  desk.click(css("main :is(.party, tbody) [aria-haspopup]"))
  desk.click(css("main :is(.party, tbody) [role=menuitem]:first-child"))
  desk
}

fn NumberField.saved(self, samira: TestClient) -> Int {
  match self {
    :people => waiting(samira)[0].needs.people
    :smallest_boatload => waiting(samira)[0].needs.smallest_boatload()
    :seats => samira.send(Server.fleet.list())[0].listing.seats
  }
}

test "each field saves the number that its digits spell, and refuses anything else" (
  field: NumberField,
  is_arabic: Bool,
  entry: Entry,
) with scenarios, test_tabs {
  set_time_limit(2m)
  play(() => {
    samira = steward()
    desk = field.open(samira, if is_arabic { "ar" } else { "en" })
    (label, typed) =
      (if is_arabic { field.arabic } else { field.english }, entry.map(text_of).join(""))
    desk.type(label, typed)
    expect desk.value(label) == typed
    expect desk.attribute(label, "inputmode") == "numeric"  // This gives a phone its keypad.
    desk.click(css("form button.primary"))

    saved = field.saved(samira)
    if number_spelled(entry) is some(number) and field.least <= number <= field.most {
      expect saved == number
    } else {
      expect saved == 99 and desk.attribute(label, "aria-invalid") == "true"
    }
  })
}
