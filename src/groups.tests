// A coach group's afternoon, as the steward, the captains and a visitor see it.
import calls { Seen }
import tasks
import test_tabs { css, open_tab }
import server/scenarios { TestClient, anonymous, kill, start }
import ./board
import ./helpers {
  Crew, QuietBuzzer, group_of, holders, line_up, listing_for, names_in_line, party_of, shown,
  standing, steward, waiting,
}
import ./line
import ./main { play }
import ./parties
import ../site/src/offer_alert { Buzzer }
import ./logbook

with Buzzer = QuietBuzzer {}

const group_box = "A group, which may be split among boats"

fn accept(captain: TestClient) { captain.send(Server.line.accept(standing(captain))) }

// The first card's boatloads.
fn boatloads() -> List<Text> {
  group = waiting(anonymous())[0].group else panic("that isn't a group")
  group.boatloads.map(offer => "{offer.captain_name} {offer.people}")
}

fn sees_name(viewer: TestClient) -> Bool {
  board = viewer.send(Server.board.show())
  board.parties.any(party => party.number == 1 and party.guests?.name == "Dubois")
    or board.voyages.any(voyage => voyage.party == 1 and voyage.guests?.name == "Dubois")
}

fn check_first_offers(crew: Crew) {
  expect boatloads() == ["Ali 4", "Bakri 12", "Hassan 7", "Nour 2"]
  expect shown(".party h3") == ["Group 1"]
  expect shown(".headcounts div") == ["Sailed 0", "Offered 25", "Waiting 0", "Have left 0"]
  expect shown(".boatloads :is(strong, b)") == [
    "Ali (Ali's Star)", "4 people", "Bakri (Bakri's Star)", "12 people",
    "Hassan (Hassan's Star)", "7 people", "Nour (Nour's Star)", "2 people",
  ]
  expect shown("#parties .skips li") == ["Omar (Omar's Star): doesn't offer this trip"]
  expect shown("#line .badge") == [4, 12, 7, 2].map(n => "Offered {n} people of group 1")
  expect [crew.ali, crew.bakri, crew.hassan, crew.nour].all(sees_name)
  expect not [crew.omar, crew.salah, anonymous()].any(sees_name)
}

fn answer_and_come_back(crew: Crew) {
  accept(crew.ali)
  crew.bakri.send(Server.line.decline(standing(crew.bakri)))
  expect boatloads() == ["Hassan 7", "Nour 2", "Salah 6"]
  expect shown(".headcounts dd") == ["4", "15", "6", "0"] and not sees_name(crew.bakri)
  expect shown("#parties :is(.caption, .skips li, .waiting)") == [
    "Skipped, and keeping their place",
    "Omar (Omar's Star): doesn't offer this trip",
    "Waiting for a free boat that fits: 6 people",
    "Why not these captains",
    "Bakri (Bakri's Star): declined this party",
  ]

  for _ in 0..2 { crew.enter_party(2) }
  expect holders()[1..] == ["Bakri", ""]
  crew.ali.send(Server.line.come_back(standing(crew.ali)))
  expect boatloads() == ["Hassan 7", "Nour 2", "Salah 6", "Ali 4"]
  expect holders()[1..] == ["Bakri", ""]
}

fn call_off_and_remove(crew: Crew) {
  for captain in [crew.hassan, crew.salah] { accept(captain) }
  desk = crew.samira.open_tab("/")
  expect desk.texts(css("#voyages .facts"))
    == ["7 people of group 1 Sunset sail", "6 people of group 1 Sunset sail"]
  desk.click("Manage the trip of Salah (Salah's Star)")
  desk.click("This boatload never sailed")
  expect desk.has_text(css("body"), "6 people of group 1 will count as having left")
  desk.click("Call it off")
  expect names_in_line() == ["Omar", "Nour", "Salah", "Bakri", "Ali"]
  expect boatloads() == ["Nour 2", "Ali 4", "Salah 2"]
  expect desk.texts(css(".headcounts dd")) == ["11", "8", "0", "6"]

  desk.click("Manage party 1")
  desk.click("The party has left")
  desk.click("Remove")
  expect names_in_line() == ["Omar", "Nour", "Salah", "Bakri", "Ali"]
  expect holders() == ["Bakri", "Nour"] and sees_name(crew.hassan) and not sees_name(crew.nour)
  crew.hassan.send(Server.line.come_back(standing(crew.hassan)))
  expect not sees_name(crew.hassan)

  desk.click("Logbook")
  expect desk.is_visible("8 people of group 1 left without a boat")
  expect desk.texts(css(".stats dd")) == ["3", "2", "11", "1"]
  totals = crew.samira.send(Server.logbook.summary(none)).totals
  expect totals.captains.map(it => "{it.name} {it.skipped}")
    == ["Ali 0", "Bakri 1", "Omar 3", "Hassan 1", "Nour 1", "Salah 1"]
}

test "a group of 25 is shared out as captains answer, until the rest of it leaves"
    with scenarios, test_tabs {
  play(() => {
    crew = Crew()
    desk = crew.samira.open_tab("/")
    desk.click("New party")
    desk.type("How many people", "45")
    desk.type("Name (optional)", "Dubois")
    desk.click("Sunset sail")
    desk.click(group_box)
    expect desk.value("Smallest boatload") == "2" and desk.is_visible("5 people would wait.")
    desk.type("How many people", "25")
    expect desk.texts(css(".forecast :is(li, .status)")) == [
      "Ali (Ali's Star): 4 people",
      "Bakri (Bakri's Star): 12 people",
      "Hassan (Hassan's Star): 7 people",
      "Nour (Nour's Star): 2 people",
      "Nobody would wait.",
    ]

    desk.click("Find a boat")
    check_first_offers(crew)
    answer_and_come_back(crew)
    call_off_and_remove(crew)
  })
}

test "a group's boatloads and counts outlast a crash" with scenarios, test_tabs {
  play(() => {
    crew = Crew()
    _ = crew.samira.send(Server.parties.add(group_of(25)))
    answer_and_come_back(crew)
    before = crew.samira.send(Server.board.show())
    kill()
    start([])
    expect crew.samira.send(Server.board.show()) == before
    expect shown(".headcounts dd") == ["4", "19", "2", "0"]
    call_off_and_remove(crew)
  })
}

test "a boat that can't take a smallest boatload, or would leave too few, has too few seats"
    with scenarios, test_tabs {
  play(() => {
    crew = Crew()
    skipped: List<Text> = ["Ali (Ali's Star): only 4 seats"]
    if each(true, false) {
      _ = crew.samira.send(Server.parties.add(group_of(13, smallest: 5)))
      expect boatloads() == ["Bakri 8", "Hassan 5"]
      expect shown(".skips li") == skipped + ["Omar (Omar's Star): doesn't offer this trip"]
    } else {
      crew.bakri.send(Server.line.leave(standing(crew.bakri)))
      _ = crew.samira.send(Server.parties.add(group_of(9, smallest: 5)))
      expect boatloads() == ["Nour 9"]
      expect shown(".skips li")
        == skipped
          + ["Omar (Omar's Star): doesn't offer this trip", "Hassan (Hassan's Star): only 8 seats"]
    }
  })
}

test "a party becomes a group, which is corrected after a boatload has sailed"
    with scenarios, test_tabs {
  play(() => {
    crew = Crew()
    crew.enter_party(30)
    expect holders() == [""]
    desk = crew.samira.open_tab("/")
    desk.click("Manage party 1")
    desk.click("Correct the details")
    desk.click(group_box)
    desk.click("Save")
    expect desk.texts(css(".party h3")) == ["Group 1"]
    expect boatloads() == ["Ali 4", "Bakri 12", "Hassan 8", "Nour 6"]

    desk.click("Bakri (Bakri's Star) accepts")
    desk.click("Yes, accept")
    desk.click("Manage party 1")
    desk.click("Correct the details")
    desk.type("How many people", "13")
    desk.click("Save")
    expect desk.attribute("How many people", "aria-invalid") == "true"
    expect desk.has_text(css(".field-error"), "less than the smallest boatload on the dock")

    desk.type("How many people", "30")
    desk.click(group_box)
    desk.click("Save")
    expect desk.attribute(group_box, "aria-invalid") == "true"
    expect desk.texts(css(".field-error"))
      == ["A boatload has been accepted, so this has to stay a group."]
    expect boatloads() == ["Ali 4", "Hassan 8", "Nour 6"]

    desk.click(group_box)
    desk.type("How many people", "20")
    desk.click("Save")
    expect boatloads() == ["Ali 4", "Hassan 4"]
    expect names_in_line() == ["Ali", "Omar", "Hassan", "Nour", "Salah"]
    expect desk.texts(css("#voyages .facts")) == ["12 people of group 1 Sunset sail"]
  })
}

test "a group becomes an ordinary party, and keeps its turn" with scenarios, test_tabs {
  play(() => {
    samira = steward()
    line_up(samira, [listing_for("Ali", seats: 4), listing_for("Bakri", seats: 12)])
    for details in [group_of(10), party_of(11)] { _ = samira.send(Server.parties.add(details)) }
    desk = samira.open_tab("/")
    desk.click("Manage party 1")
    desk.click("Correct the details")
    desk.click(group_box)
    desk.click("Save")
    expect desk.texts(css(".party h3")) == ["Party 1", "Party 2"] and holders() == ["Bakri", ""]
  })
}

// `smallest` is "" for an ordinary party.
table Mistake      | people: Str | smallest: Str | field: Str {
  alone            | "1"         | "1"           | "How many people"
  alone_by_default | "1"         | "2"           | "How many people"
  too_large        | "301"       | "2"           | "How many people"
  no_smallest      | "200"       | "0"           | "Smallest boatload"
  large_smallest   | "200"       | "100"         | "Smallest boatload"
  over_the_group   | "6"         | "7"           | "Smallest boatload"
  large_party      | "100"       | ""            | "How many people"
}

test "a number that's out of range is refused at its field, when entering or correcting"
    with scenarios, test_tabs {
  set_time_limit(2m)
  play(() => {
    (samira, mistake, is_new) = (steward(), each(Mistake.all), each(true, false))
    _ = samira.send(Server.parties.add(party_of(5)))
    (desk, before) = (samira.open_tab("/"), waiting(samira))
    if not is_new { desk.click("Manage party 1") }
    desk.click(if is_new { "New party" } else { "Correct the details" })
    desk.type("How many people", mistake.people)
    desk.click("Sunset sail")
    if mistake.smallest != "" {
      desk.click(group_box)
      desk.type("Smallest boatload", mistake.smallest)
    }

    expect desk.count(css(".forecast .status")) == 0
    desk.click(if is_new { "Find a boat" } else { "Save" })
    expect desk.attribute(mistake.field, "aria-invalid") == "true"
    expect desk.count(css(".field-error")) == 1 and waiting(samira) == before
    expect samira.send(Server.logbook.entries(none, none, none)).entries.size == 1
  })
}

test "a captain is told of their own boatload, in either language" with scenarios, test_tabs {
  play(() => {
    crew = Crew()
    _ = crew.samira.send(Server.parties.add(group_of(25)))
    phone = crew.hassan.open_tab("/")
    expect phone.is_visible("Your turn! Will you take 7 people of group 1?")
    expect phone.texts(css("#my-turn .needs span")) == ["7 people", "Sunset sail", "Any language"]
    phone.click("Accept")
    expect phone.is_visible("You're out with 7 people of group 1")
    expect phone.has_text(css("#my-turn"), "One uses a wheelchair")
    phone.click("العربية")
    expect phone.is_visible("أنت في رحلة ومعك 7 أشخاص من الفوج 1")
  })
}

test "a captain who was busy isn't shown as skipped once they hold a boatload"
    with scenarios, test_tabs {
  play(() => {
    samira = steward()
    line_up(samira, [listing_for("Ali"), listing_for("Nour")])
    for details in [party_of(2), group_of(20)] { _ = samira.send(Server.parties.add(details)) }
    expect shown(".skips li") == ["Ali (Ali's Star): busy answering party 1"]
    samira.send(Server.parties.remove(1))
    expect boatloads() == ["Nour 8", "Ali 8"] and shown(".skips li").is_empty()
  })
}

test "38 captains accept their boatloads of a group of 300 at the same moment" with scenarios {
  set_time_limit(2m)
  play(() => {
    samira = steward()
    line_up(samira, List.filled_by(40, i => listing_for("C{i}")))
    _ = samira.send(Server.parties.add(group_of(300)))
    expect boatloads() == List.filled_by(38, i => "C{i} {if i < 37 { 8 } else { 4 }}")
    offers = waiting(samira)[0].group?.boatloads else []
    _ = tasks.map_index(38, i => {
      samira.send(Server.line.accept(Seen.of(offers[i].standing)))
      i
    })

    expect waiting(samira).is_empty() and names_in_line() == ["C38", "C39"]
    totals = samira.send(Server.logbook.summary(none)).totals
    expect (totals.parties, totals.trips, totals.passengers) == (1, 38, 300)
  })
}

test "on a phone, a card with ten boatloads has a short row for each" with scenarios, test_tabs {
  play(() => {
    samira = steward()
    line_up(samira, List.filled_by(10, i => listing_for("Abdou {i}")))
    _ = samira.send(Server.parties.add(group_of(90)))
    phone = samira.open_tab("/?lang={each("en", "ar")}")
    phone.resize(360, 700)
    expect not phone.overflows_horizontally(css(".party"))
    rows = phone.bounding_boxes(css(".boatloads li"))
    expect rows.size == 10 and rows.all(row => row.height < 80.0)
  })
}
