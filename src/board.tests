// These read the board back as people would see it.
import calls { Edit, Seen }
import test_tabs { becomes_true, css, open_tab }
import unicode
import server/scenarios
import ./captains { Listing }
import ./fleet
import ./helpers {
  QuietBuzzer, first_offer, first_trip, group_of, holders, line_up, lined_up, listing_for,
  names_in_line, party_of, shown, standing, steward,
}
import ./line
import ./main { busy_afternoon, play }
import ./parties
import ../site/src/offer_alert { Buzzer }

with Buzzer = QuietBuzzer {}

// For six French speakers at sunset, Omar has neither room nor the trip, and Nour has no French.
fn line_up_three() -> List<scenarios.TestClient> {
  [
    lined_up(listing_for("Omar", seats: 4, languages: [:french], trips: [:short_sail])).0,
    lined_up(listing_for("Nour")).0,
    lined_up(listing_for("Bakri", languages: [:french])).0,
  ]
}

test "a steward enters a party, and a visitor sees who was skipped and why"
    with scenarios, test_tabs {
  play(() => {
    _ = line_up_three()
    (desk, screen) = (steward().open_tab("/"), open_tab("/", browser: "dock"))
    desk.click("New party")
    desk.type("How many people", "6")
    desk.type("Name (optional)", "Dubois")
    desk.click("Sunset sail")
    expect desk.is_visible(
      "Nour (Nour's Star) is the first who fits, after 1 captain who is skipped."
    )
    desk.click("French")
    expect desk.is_visible(
      "Bakri (Bakri's Star) is the first who fits, after 2 captains who are skipped."
    )
    desk.click("Find a boat")
    expect desk.is_visible("Party 1 is on the board.") and desk.is_visible("Dubois")

    expect becomes_true(5s, () => screen.is_visible("Offered to Bakri"))
    expect screen.texts(css("#parties .needs span")) == ["6 people", "Sunset sail", "French"]
    expect screen.texts(css("#parties .skips li")) == [
      "Omar (Omar's Star): only 4 seats, doesn't offer this trip",
      "Nour (Nour's Star): no language in common",
    ]
    expect screen.texts(css("#line strong")) == ["Omar", "Nour", "Bakri"]
    expect screen.texts(css("#line .asked :is(strong, .badge)")) == ["Bakri", "Offered party 1"]
    expect screen.texts(css(".river h1")) == ["Omar (Omar's Star) is first in line"]
    expect screen.texts(css(".river text")) == ["1", "2", "3"]
    expect screen.texts(css(".river bdi")) == ["Omar", "Nour", "Bakri"]
    expect screen.texts(css(".river .asked bdi")) == ["Bakri"]
    expect not screen.received_text().contains("Dubois")
  })
}

test "a party that nobody fits is shown waiting, until it's corrected" with scenarios, test_tabs {
  play(() => {
    (_, samira) = (lined_up(listing_for("Omar")), steward())
    desk = samira.open_tab("/")
    desk.click("New party")
    desk.click("Find a boat")
    expect holders().is_empty() and desk.count(css(".field-error")) == 2
    desk.type("How many people", "80")
    desk.click("Sunset sail")
    expect desk.is_visible("No free boat fits just now, so they would wait.")
    desk.click("Find a boat")
    expect desk.is_visible("Waiting for a free boat that fits")
    expect desk.texts(css("#parties .skips li")) == ["Omar (Omar's Star): only 8 seats"]

    desk.click("Manage party 1")
    desk.click("Correct the details")
    desk.type("How many people", "8")
    desk.click("Save")
    expect desk.is_visible("Offered to Omar")

    desk.click("Manage party 1")
    desk.click("The party has left")
    desk.click("Remove")
    expect desk.is_visible("Nobody is waiting for a boat.")
      and desk.texts(css("#line strong")) == ["Omar"]
  })
}

test "a long list of skipped captains is folded, and none is left out" with scenarios, test_tabs {
  play(() => {
    samira = steward()
    for seats in 1..=7 {
      samira.send(
        Server.line.join(samira.send(Server.fleet.add(listing_for("C{seats}", seats: seats))))
      )
    }

    _ = samira.send(Server.parties.add(party_of(7)))
    screen = open_tab("/")
    names = ["C1", "C2", "C3", "C4", "C5", "C6"].map(name => "{name} ({name}'s Star)")
    expect screen.texts(css("#parties .skips b")) == names[..4]
    screen.click(css("#parties summary", text: "2 more"))
    expect screen.texts(css("#parties .skips b")) == names
  })
}

test "a party is entered once, whatever the network does" with scenarios, test_tabs {
  play(() => {
    desk = steward().open_tab("/")
    desk.click("New party")
    desk.type("How many people", "2")
    desk.click("Sunset sail")
    desk.set_network(each(:lost_request(1), :lost_reply(1), :repeat(5s)))
    desk.click("Find a boat")
    test_tabs.wait(45s)
    expect desk.texts(css("#parties h3")) == ["Party 1"]
  })
}

// ## Answering

test "one captain declines and the next accepts, sails and comes back" with scenarios, test_tabs {
  play(() => {
    phones = line_up_three().map(captain => captain.open_tab("/"))
    (omar, nour, bakri) = (phones[0], phones[1], phones[2])
    _ = steward().send(Server.parties.add(party_of(6)))
    expect becomes_true(5s, () => nour.is_visible("Your turn! Will you take party 1?"))
    expect nour.texts(css("#my-turn .needs span")) == ["6 people", "Sunset sail", "Any language"]
    expect nour.has_text(css("#my-turn"), "One uses a wheelchair") and nour.title() == "Your turn!"
    expect omar.is_visible("You're first in line") and not omar.is_visible("Accept")

    nour.click("Decline")
    nour.click("Yes, decline")
    expect nour.is_visible("You're number 3 in line")
    expect nour.is_visible("Declined by Nour (Nour's Star), who went to the back.")
    expect becomes_true(5s, () => bakri.is_visible("Accept"))
    bakri.click("Accept")
    expect bakri.is_visible("You're out with party 1")
    expect bakri.texts(css("#voyages .facts span")) == ["Party 1", "6 people", "Sunset sail"]
    expect bakri.texts(css("#voyages .skips li"))
      == ["Omar (Omar's Star): only 4 seats, doesn't offer this trip"]
    expect bakri.texts(css(".count")) == ["0", "1", "2"]

    bakri.click("I'm back: rejoin the line")
    bakri.click("Yes, I'm back")
    expect bakri.texts(css("#line strong")) == ["Omar", "Nour", "Bakri"]
    expect bakri.is_visible("No boats are out.")
  })
}

test "a steward answers for captains, asks again, and calls a trip off" with scenarios, test_tabs {
  play(() => {
    (_, samira) = (line_up_three(), steward())
    _ = samira.send(Server.parties.add(party_of(6, [:english])))
    desk = samira.open_tab("/")
    desk.click("Nour (Nour's Star) declines")
    desk.click("Yes, decline")
    expect desk.texts(css("#parties .skips span")).last() == "declined this party"

    desk.click("Manage party 1")
    desk.click("Ask those who declined again")
    desk.click("Nour (Nour's Star) accepts")
    desk.click("Yes, accept")
    _ = lined_up(listing_for("Idris"))
    desk.click("Manage the trip of Nour (Nour's Star)")
    desk.click("The party never sailed")
    desk.click("Call it off")
    expect desk.texts(css("#line strong")) == ["Omar", "Bakri", "Nour", "Idris"]
  })
}

test "a decline follows a boat that's renamed, and isn't shown once the boat is removed"
    with scenarios, test_tabs {
  play(() => {
    (lotus, horus) = (listing_for("Ali", boat: "Lotus"), listing_for("Ali", boat: "Horus"))
    ((ali, ali_id), samira) = (lined_up(lotus), steward())
    _ = samira.send(Server.parties.add(party_of(2)))
    ali.send(Server.line.decline(standing(ali)))
    ali.send(Server.line.leave(standing(ali)))
    _ = ali.send(Server.fleet.update(ali_id, Edit.of(lotus, horus)))
    expect shown(".party .declined") == ["Declined by Ali (Horus), who went to the back."]

    ali.send(Server.line.join(ali_id))
    expect holders() == [""] and shown(".party .skips li") == ["Ali (Horus): declined this party"]

    ali.send(Server.line.leave(standing(ali)))
    samira.send(Server.fleet.remove(Seen.of(samira.send(Server.fleet.list())[0])))
    expect shown(".party h3") == ["Party 1"] and shown(".party .declined").is_empty()
  })
}

test "a steward marks one boat back in the line, and another done" with scenarios, test_tabs {
  play(() => {
    (_, samira) = (line_up_three(), steward())
    for _ in 0..2 { _ = samira.send(Server.parties.add(party_of(6))) }
    desk = samira.open_tab("/")
    for name in ["Nour", "Bakri"] {
      desk.click("{name} ({name}'s Star) accepts")
      desk.click("Yes, accept")
    }

    expect desk.texts(css("#voyages strong")) == ["Nour", "Bakri"]
    desk.click("Bakri (Bakri's Star) is back")
    desk.click("Rejoin the line")
    desk.click("Manage the trip of Nour (Nour's Star)")
    desk.click("Back, and done for now")
    expect desk.texts(css("#line strong")) == ["Omar", "Bakri"]
      and desk.is_visible("No boats are out.")
  })
}

test "Accept is stopped once if the offer has changed under the captain's thumb"
    with scenarios, test_tabs {
  play(() => {
    ((omar, _), samira) = (lined_up(listing_for("Omar")), steward())
    for people in [2, 8] { _ = samira.send(Server.parties.add(party_of(people))) }
    phone = omar.open_tab("/")
    samira.send(Server.parties.remove(1))
    expect becomes_true(5s, () => phone.is_visible("Your turn! Will you take party 2?"))
    phone.click("Accept")
    expect holders() == ["Omar"] and phone.has_text(css("body"), "has changed since")
    phone.click("Accept")
    expect phone.is_visible("You're out with party 2")
  })
}

test "a captain who is on another screen is told that it's their turn" with scenarios, test_tabs {
  play(() => {
    phone = lined_up(listing_for("Omar")).0.open_tab("/fleet")
    _ = steward().send(Server.parties.add(party_of(2)))
    expect becomes_true(5s, () => phone.title() == "Your turn!")
    phone.click("Your turn! A party is waiting for your answer.")
    phone.set_network(:lost_reply(1))
    phone.click("Accept")
    expect becomes_true(45s, () => phone.is_visible("You're out with party 1"))
  })
}

test "a steward's answer for one captain never lands on the next" with scenarios, test_tabs {
  play(() => {
    (captains, samira) = (line_up_three(), steward())
    _ = samira.send(Server.parties.add(party_of(6)))
    (desk, verb) = (samira.open_tab("/"), each("accept", "decline"))
    desk.click("Nour (Nour's Star) {verb}s")
    captains[1].send(Server.line.decline(standing(captains[1])))
    expect becomes_true(5s, () => desk.has_text(css("#parties"), "Offered to Bakri"))
    desk.click("Yes, {verb}")
    expect holders() == ["Bakri"] and names_in_line() == ["Omar", "Bakri", "Nour"]
    expect desk.has_text(css("body"), "That wasn't saved, because this has changed")
  })
}

test "a captain reads the board in Arabic, and is refused in Arabic" with scenarios, test_tabs {
  play(() => {
    (captains, samira) = (line_up_three(), steward())
    _ = samira.send(Server.parties.add(party_of(6)))
    phone = captains[1].open_tab("/")
    phone.click("العربية")
    expect phone.attribute(css("html"), "dir") == "rtl"
    expect phone.is_visible("جاء دورك! هل تأخذ المجموعة 1؟")
    expect phone.texts(css("#parties .skips li"))
      == ["Omar (Omar's Star): 4 مقاعد فقط، لا يقدّم هذه الرحلة"]

    phone.set_network(:late_request(2s))
    phone.click("أقبل")
    samira.send(Server.parties.remove(1))
    refusal = "تغيّر الوضع منذ رأيت هذا، فلم يُنفّذ شيء. راجع اللوحة."
    expect becomes_true(10s, () => phone.has_text(css("body"), refusal))
  })
}

// ## A busy afternoon

test "a waiting captain sees every figure, but no guest's name and no steward's button"
    with scenarios, test_tabs {
  play(() => {
    phone = busy_afternoon().2.open_tab("/")
    expect phone.texts(css(".count")) == ["2", "1", "7"]
    expect phone.texts(css("#line time"))
      == [44, 30, 23, 19, 15, 11, 2].map(minutes => "{minutes} minutes ago")
    expect phone.texts(css("#parties .needs"))
      == ["7 people Sunset sail French or German", "3 people Elephantine Island Japanese"]
    expect phone.texts(css(".party > header time")) == ["2 minutes ago", "2 minutes ago"]
    expect phone.texts(css(".band small")) == ["Nefertari · 2 minutes ago"]
    expect phone.is_visible("no language in common, busy answering party 2")
    expect phone.texts(css("#voyages .names")) == ["Nour Eldin Nubian Moon 11 minutes ago"]
    expect phone.texts(css("main button")) == ["Step away", "Leave the line"]
    expect not phone.received_text().contains("Dubois")

    phone.click("Fleet")
    expect phone.texts(css("tr:has(.status:not(.success)) :is(td:first-child, .status)"))
      == ["Nour Eldin", "On the water"]
  })
}

test "a trip is no longer offered for calling off once it's too late" with scenarios, test_tabs {
  play(() => {
    (samira, _, _) = busy_afternoon()
    test_tabs.wait(5m)
    desk = samira.open_tab("/")
    desk.click("Manage the trip of Nour Eldin (Nubian Moon)")
    expect desk.texts(test_tabs.role(:menuitem)) == ["Back, and done for now"]
  })
}

test "a captain who is done for the day goes ashore, and can then change their listing"
    with scenarios, test_tabs {
  play(() => {
    phone = busy_afternoon().1.open_tab("/")
    phone.click("Accept")
    expect phone.has_text(css("#my-turn"), "Dubois")
    phone.click("Back, and done for now")
    phone.click("Yes, I'm back")
    expect phone.is_visible("You aren't in the line") and not phone.has_text(css("main"), "Dubois")

    phone.click("My boat")
    phone.click("Japanese")
    phone.click("Save")
    phone.click("Join the line")
    expect phone.is_visible("Your turn! Will you take party 3?")
  })
}

// ## Captains with one name

fn three_mahmouds() -> List<Listing> {
  [
    listing_for("Mahmoud", boat: "Lotus", seats: 4),
    listing_for("Mahmoud", boat: "Ibis", seats: 8),
    listing_for("Mahmoud", boat: "Amun", seats: 10),
  ]
}

test "three Mahmouds are told apart by their boats, even once those are renamed or removed"
    with scenarios, test_tabs {
  play(() => {
    samira = steward()
    line_up(samira, three_mahmouds())
    desk = samira.open_tab("/")
    desk.click("New party")
    desk.type("How many people", "6")
    desk.click("Sunset sail")
    expect desk.texts(css(".forecast"))
      == ["Mahmoud (Ibis) is the first who fits, after 1 captain who is skipped."]
    desk.click("Find a boat")
    desk.click("Mahmoud (Ibis) declines")
    expect desk.is_visible("Does Mahmoud (Ibis) decline?")
    desk.click("Yes, decline")

    screen = open_tab("/", browser: "dock")
    expect screen.texts(css(".river h1")) == ["Mahmoud (Lotus) is first in line"]
    expect screen.texts(css(".river bdi")) == ["Mahmoud", "Mahmoud", "Mahmoud"]
    expect screen.texts(css(".band :is(strong, small bdi)")) == ["Offered to Mahmoud", "Amun"]
    expect screen.texts(css(".skips li")) == ["Mahmoud (Lotus): only 4 seats"]
    expect screen.is_visible("Declined by Mahmoud (Ibis), who went to the back.")

    desk.click("Mahmoud (Amun) accepts")
    desk.click("Yes, accept")
    desk.click("Logbook")
    earlier = desk.texts(css(".sentence"))
    expect earlier[..4] == [
      "Mahmoud (Amun) accepted party 1",
      "Party 1 was offered to Mahmoud (Amun)",
      "Mahmoud (Ibis) declined party 1, and went to the back",
      "Party 1 was offered to Mahmoud (Ibis)",
    ]
    totals: List<Text> = [
      "Mahmoud (Amun) 1 6 0 0",
      "Mahmoud (Lotus) 0 0 1 0",
      "Mahmoud (Ibis) 0 0 0 1",
    ]
    expect desk.texts(css("#shares tbody tr")) == totals

    desk.click("Board")
    for boat in ["Lotus", "Ibis"] {
      desk.click("Take Mahmoud ({boat}) out of the line")
      desk.click("Take out")
    }

    desk.click("Fleet")
    desk.click("Manage Lotus")
    desk.click("Edit the listing")
    desk.type("Boat's name", "Papyrus")
    desk.click("Save")
    desk.click("Put Mahmoud (Papyrus) in the line")
    desk.click("Manage Ibis")
    desk.click("Remove from the fleet")
    desk.click("Remove")

    desk.click("Logbook")
    expect desk.texts(css(".sentence"))[..5] == [
      "Mahmoud (Ibis) was removed from the fleet",
      "Mahmoud (Papyrus) joined the line",
      "The listing of Mahmoud (Papyrus) was saved",
      "Mahmoud (Ibis) went ashore",
      "Mahmoud (Lotus) went ashore",
    ]
    expect desk.texts(css(".sentence"))[5..] == earlier
    expect desk.texts(css(".skips b")) == ["Mahmoud (Lotus)", "Mahmoud (Lotus)"]
    expect desk.texts(css("#shares tbody tr")) == totals
    desk.click("Mahmoud (Lotus)")
    expect desk.is_visible("What happened to Mahmoud (Lotus)")
    screen.reload()
    expect screen.texts(css("#voyages .skips li")) == ["Mahmoud (Lotus): only 4 seats"]
  })
}

// Each row leads to a screen, or to a question on one, in either language.
table Tour       | has_group: Bool | path: Str  | clicks: [Str] {
  board          | false           | "/"        | []
  accept         | false           | "/"        | [".answers button:first-child"]
  decline        | false           | "/"        | [".answers button:last-child"]
  take_out       | false           | "/"        | ["#line li:first-child > button"]
  is_back        | false           | "/"        | ["#voyages .row-actions > button:first-child"]
  call_off       | false           | "/"        | ["#voyages [aria-haspopup]", "#voyages [role=menuitem]:last-child"]
  fleet          | false           | "/fleet"   | []
  logbook        | false           | "/logbook" | []
  own_day        | false           | "/logbook" | ["#shares tbody tr:first-child a"]
  disable        | false           | "/people"  | ["tr:last-child [aria-haspopup]", "tr:last-child [role=menuitem]"]
  group          | true            | "/"        | []
  group_accept   | true            | "/"        | [".boatloads li:first-child .answers button:first-child"]
  group_call_off | true            | "/"        | ["#voyages [aria-haspopup]", "#voyages [role=menuitem]:last-child"]
  group_logbook  | true            | "/logbook" | []
  step_away      | false           | "/"        | ["#line li:last-child .row-actions button"]
}

// Lists six Mahmouds, and has them make every kind of move. It ends with one in each state.
fn day_of_mahmouds(samira: scenarios.TestClient) {
  line_up(samira, three_mahmouds())
  (horus, _) = lined_up(listing_for("Mahmoud", boat: "Horus", seats: 12))
  line_up(samira, [listing_for("Mahmoud", boat: "Karnak", seats: 2)])
  horus.send(Server.line.step_away(standing(horus)))
  horus.send(Server.line.return_to_place(standing(horus)))
  horus.send(Server.line.leave(standing(horus)))
  gone = samira.send(Server.fleet.add(listing_for("Mahmoud", boat: "Philae", seats: 2)))
  for captain in samira.send(Server.fleet.list()) {
    if captain.id == gone { samira.send(Server.fleet.remove(Seen.of(captain))) }
  }

  for round in 0..3 {
    _ = samira.send(Server.parties.add(party_of(6)))
    samira.send(Server.line.accept(first_offer(samira)))
    trip = first_trip(samira)
    if round == 0 { samira.send(Server.line.call_off(trip)) }
    if round == 1 { samira.send(Server.line.come_back(trip)) }
  }

  _ = samira.send(Server.parties.add(party_of(2)))
  samira.send(Server.line.decline(first_offer(samira)))
  _ = samira.send(Server.parties.add(party_of(50)))
}

// The same for a group, which ends with boatloads offered and out, and some people waiting.
fn coach_for_mahmouds(samira: scenarios.TestClient) {
  line_up(
    samira,
    [
      listing_for("Mahmoud", boat: "Karnak", seats: 2),
      listing_for("Mahmoud", boat: "Horus", seats: 12),
    ] + three_mahmouds(),
  )
  _ = samira.send(Server.parties.add(group_of(60, smallest: 3)))
  for round in 0..3 {
    boatloads = samira.send(Server.board.show()).parties[0].group?.boatloads else []
    seen = Seen.of(boatloads[0].standing)
    samira.send(if round == 0 { Server.line.decline(seen) } else { Server.line.accept(seen) })
  }

  samira.send(Server.line.call_off(first_trip(samira)))
}

fn letters_of(text: Str) -> Text {
  unicode.split_where(text, char => not unicode.is_letter(char)).join("")
}

// `screen` has the buttons' labels for a screen reader too.
test "wherever a captain is named, the next word is their boat, and it's said once"
    with scenarios, test_tabs {
  set_time_limit(2m)
  play(() => {
    (samira, tour) = (steward(), each(Tour.all))
    if tour.has_group { coach_for_mahmouds(samira) } else { day_of_mahmouds(samira) }
    desk = samira.open_tab("{tour.path}?lang={each("en", "ar")}")
    for target in tour.clicks { desk.click(css(target)) }

    // The river's small boats have only the captain's name, and an account is told by its address.
    small_boats = desk.texts(css(".river li")).map(it => letters_of(it))
    lines = desk.screen().lines().map(letters_of)
    words = lines.filter(it => not small_boats.has(it) and not it.contains("examplecom")).join("")
    mentions = words.split_text("Mahmoud").list()[1..]
    expect not mentions.is_empty()
    for rest in mentions {
      boats = ["Lotus", "Ibis", "Amun", "Horus", "Karnak", "Philae"]
      expect boats.any(boat => rest.starts_with(boat) and not rest[boat.size..].starts_with(boat))
    }
  })
}

test "a boat's whole name is in its brackets, beside its captain, in any mix of scripts"
    with scenarios, test_tabs {
  play(() => {
    samira = steward()
    line_up(samira, [
      listing_for("محمود", boat: "Bob Marley 2", seats: 4),
      listing_for("Omar", boat: "أمل", seats: 4),
    ])
    _ = samira.send(Server.parties.add(party_of(6)))
    screen = open_tab("/")
    skipped: List<Text> = ["محمود (Bob Marley 2)", "Omar (أمل)"]
    expect screen.texts(css(".skips b")) == skipped
    expect screen.texts(css(".skips bdi")) == ["محمود", "(أمل)"]
    screen.click("العربية")
    expect screen.texts(css(".skips b")) == skipped
    expect screen.texts(css(".skips bdi")) == ["محمود", "(Bob Marley 2)", "Omar", "(أمل)"]
    for pair in screen.bounding_boxes(css(".skips bdi")).chunks(2) {
      expect 0.0 < pair[0].x - (pair[1].x + pair[1].width) < 10.0  // The boat is just to the left.
    }
  })
}

// A question is plain text. A browser lays out what's between these two marks by itself.
fn apart(name: Str) -> Text { "\u{2068}{name}\u{2069}" }

test "marks that were pasted with a name can't disturb the question around it"
    with scenarios, test_tabs {
  play(() => {
    samira = steward()
    line_up(samira, [
      listing_for("\u{2069}\u{202d}علي\u{2029}حسن", boat: "\u{2067}\u{202a}3 نجوم!", seats: 4),
    ])
    desk = samira.open_tab("/")
    desk.click(css("#line li > button"))
    expect desk.is_visible("Take {apart("علي حسن")} {apart("(3 نجوم!)")} out of the line")
  })
}

test "on a phone, the heading has room for the longest names" with scenarios, test_tabs {
  play(() => {
    line_up(steward(), [listing_for("Mahmoud ".repeat(7) + "Awad", boat: "W".repeat(60), seats: 4)])
    phone = open_tab("/?lang={each("en", "ar")}")
    phone.resize(360, 700)
    expect not phone.overflows_horizontally(css(".river h1"))
    (river, boat) = (phone.bounding_box(css(".river")), phone.bounding_box(css(".river li")))
    expect boat.y + boat.height <= river.y + river.height
    expect not phone.bounding_box(css(".river h1")).overlaps(boat)
  })
}
