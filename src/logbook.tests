import calls { Edit, Seen }
import test_tabs { css }
import server/scenarios { TestClient, anonymous, wait }
import ./dock { Standing }
import ./fleet
import ./helpers {
  first_trip, group_of, joined, lined_up, listed, listing_for, party_of, signed_in, standing,
  steward, waiting,
}
import ./line
import ./main { play }
import ./parties
import ./people

test "the logbook tells the day's story, and says when a steward acted" with scenarios, test_tabs {
  play(() => {
    ((omar, _), (nour, nour_id)) =
      (lined_up(listing_for("Omar", seats: 4)), lined_up(listing_for("Nour")))
    samira = steward()
    _ = samira.send(Server.parties.add(party_of(6)))
    nour.send(Server.line.decline(standing(nour)))
    samira.send(Server.parties.ask_again(1))
    samira.send(Server.line.accept(standing(nour)))
    samira.send(Server.line.call_off(standing(nour)))
    _ = samira.send(Server.parties.add(party_of(20)))
    _ = samira.send(Server.parties.update(2, Edit.of(party_of(20), party_of(2))))
    omar.send(Server.line.accept(standing(omar)))
    omar.send(Server.line.come_back(standing(omar)))
    samira.send(Server.parties.remove(samira.send(Server.parties.add(party_of(30)))))
    signed_in("admin").send(Server.people.set_disabled(nour_id, true))

    tab = omar.open_tab("/logbook")
    expect tab.texts(css(".entries .names")).reversed() == [
      "The listing of Omar (Omar's Star) was saved",
      "Omar (Omar's Star) joined the line",
      "The listing of Nour (Nour's Star) was saved",
      "Nour (Nour's Star) joined the line",
      "Party 1 arrived Entered by Samira",
      "Party 1 was offered to Nour (Nour's Star)",
      "Nour (Nour's Star) declined party 1, and went to the back",
      "Those who declined party 1 can be asked again Entered by Samira",
      "Party 1 was offered to Nour (Nour's Star)",
      "Nour (Nour's Star) accepted party 1 Entered by Samira",
      "Party 1 never sailed, so Nour (Nour's Star) got their place back Entered by Samira",
      "Party 2 arrived Entered by Samira",
      "The needs of party 2 were corrected Entered by Samira",
      "Party 2 was offered to Omar (Omar's Star)",
      "Omar (Omar's Star) accepted party 2",
      "Omar (Omar's Star) came back, and rejoined at the end",
      "Party 3 arrived Entered by Samira",
      "Party 3 left without a boat Entered by Samira",
      "Nour (Nour's Star) went ashore Entered by Admin",
      "Nour (Nour's Star) was removed from the fleet Entered by Admin",
    ]
    expect tab.texts(css(".entries .skips li"))
      == ["Omar (Omar's Star): only 4 seats", "Omar (Omar's Star): only 4 seats"]
    expect tab.texts(css(".entries time"))[0] == "11:00 AM"  // It's 09:00 in UTC.
    expect not tab.received_text().contains("Dubois")
  })
}

test "a captain can look up which steward changed their listing" with scenarios, test_tabs {
  play(() => {
    (omar, omar_id) = listed(listing_for("Omar"))
    smaller = Edit.of(listing_for("Omar"), listing_for("Omar", seats: 2))
    _ = steward().send(Server.fleet.update(omar_id, smaller))
    expect omar.send(Server.logbook.entries(none, omar_id, none)).entries.first()?.steward
      == "Samira"

    phone = omar.open_tab("/logbook?captain={omar_id}")
    expect phone.texts(css(".entries li:first-child .details p")) == [
      "The listing of Omar (Omar's Star) was saved Entered by Samira",
      "2 seats Arabic, English",
      "One-hour sail, Sunset sail",
    ]
    expect phone.is_visible("No captain was at the dock.")
  })
}

test "the logbook is only for those who have been let in" with scenarios {
  play(() => {
    reading = Server.logbook.entries(none, none, none)
    expect joined("mal").send(reading) fails e and e.kind is :forbidden
    expect joined("eve").send(Server.logbook.summary(none)) fails e and e.kind is :forbidden
    expect anonymous().send(reading) fails e and e.kind is :signed_out
  })
}

test "the day's totals leave out a trip that was called off, and count a skipped party once"
    with scenarios, test_tabs {
  play(() => {
    (omar, _) = lined_up(listing_for("Omar", seats: 4))
    ((nour, _), (bakri, _)) = (lined_up(listing_for("Nour")), lined_up(listing_for("Bakri")))
    samira = steward()
    for people in [6, 30] { _ = samira.send(Server.parties.add(party_of(people))) }
    nour.send(Server.line.decline(standing(nour)))
    bakri.send(Server.line.accept(standing(bakri)))
    bakri.send(Server.line.come_back(standing(bakri)))
    samira.send(Server.parties.remove(2))
    for people in [7, 5, 3] { _ = samira.send(Server.parties.add(party_of(people))) }
    for captain in [copy nour, copy bakri, copy omar] {
      captain.send(Server.line.accept(standing(captain)))
    }

    samira.send(Server.line.call_off(standing(nour)))
    omar.send(Server.line.come_back(standing(omar)))

    tab = omar.open_tab("/logbook")
    expect tab.texts(css(".stats div"))
      == ["Parties 5", "Trips taken 3", "Passengers 14", "Left without a boat 2"]
    expect tab.texts(css("#shares tbody tr")) == [
      "Bakri (Bakri's Star) 2 11 0 0",
      "Omar (Omar's Star) 1 3 3 0",
      "Nour (Nour's Star) 0 0 1 1",
    ]
  })
}

test "a group's entries give each boatload, and only the trip that was called off isn't counted"
    with scenarios, test_tabs {
  play(() => {
    ((omar, _), samira) = (lined_up(listing_for("Omar")), steward())
    _ = samira.send(Server.parties.add(group_of(30)))
    omar.send(Server.line.accept(standing(omar)))
    first_trip = standing(omar)
    omar.send(Server.line.come_back(first_trip))
    omar.send(Server.line.accept(standing(omar)))

    // His second trip is with the same group, and mustn't be taken for the first.
    expect samira.send(Server.line.call_off(first_trip)) fails e and e.code == "changed_elsewhere"
    samira.send(Server.line.call_off(standing(omar)))
    _ = samira.send(Server.parties.update(1, Edit.of(group_of(30), group_of(17, smallest: 1))))
    omar.send(Server.line.decline(standing(omar)))
    samira.send(Server.parties.remove(1))

    tab = omar.open_tab("/logbook")
    expect tab.texts(css(".sentence")).reversed()[2..] == [
      "Group 1 arrived",
      "Omar (Omar's Star) was offered 8 people of group 1",
      "Omar (Omar's Star) accepted 8 people of group 1",
      "Omar (Omar's Star) came back, and rejoined at the end",
      "Omar (Omar's Star) was offered 8 people of group 1",
      "Omar (Omar's Star) accepted 8 people of group 1",
      "8 people of group 1 never sailed, so Omar (Omar's Star) got their place back",
      "Omar (Omar's Star) was offered 8 people of group 1",
      "The needs of group 1 were corrected",
      "Omar (Omar's Star) was offered 1 person of group 1",
      "Omar (Omar's Star) declined 1 person of group 1, and went to the back",
      "1 person of group 1 left without a boat",
    ]
    expect tab.texts(css(".entries .needs")) == [
      "17 people Sunset sail Any language At least 1 to a boat",
      "30 people Sunset sail Any language At least 2 to a boat",
    ]
    expect tab.texts(css(".stats dd")) == ["1", "1", "8", "1"]
    expect tab.texts(css("#shares tbody tr")) == ["Omar (Omar's Star) 1 8 0 1"]
  })
}

test "a group's entries are a group's in Arabic too, apart from asking again"
    with scenarios, test_tabs {
  play(() => {
    ((ali, _), samira) = (lined_up(listing_for("Ali", boat: "Lotus", seats: 4)), steward())
    _ = samira.send(Server.parties.add(group_of(10)))
    ali.send(Server.line.decline(standing(ali)))
    samira.send(Server.parties.ask_again(1))
    ali.send(Server.line.accept(standing(ali)))
    samira.send(Server.line.call_off(standing(ali)))
    samira.send(Server.parties.remove(1))

    tab = samira.open_tab("/logbook?lang=ar")
    offered: Text = "عُرضت على Ali (Lotus) حمولة: 4 أشخاص من الفوج 1"
    expect tab.texts(css(".sentence")).reversed()[2..] == [
      "وصل الفوج 1",
      offered,
      "رفض Ali (Lotus) حمولة (4 أشخاص من الفوج 1) ورجع إلى آخر الدور",
      "يمكن سؤال من رفضوا المجموعة 1 مرة أخرى",
      offered,
      "قبل Ali (Lotus) حمولة: 4 أشخاص من الفوج 1",
      "لم تُبحر الحمولة (4 أشخاص من الفوج 1)، فاستعاد Ali (Lotus) مكانه",
      offered,
      "غادر دون مركب: 6 أشخاص من الفوج 1",
    ]

    tab.click("English")
    expect tab.is_visible("Those who declined party 1 can be asked again")
    expect tab.texts(css(".stats div"))
      == ["Parties 1", "Trips taken 0", "Passengers 0", "Left without a boat 1"]
  })
}

test "a captain can look up why they were skipped" with scenarios, test_tabs {
  play(() => {
    ((omar, _), (nour, _)) =
      (lined_up(listing_for("Omar", seats: 4)), lined_up(listing_for("Nour")))
    _ = steward().send(Server.parties.add(party_of(6)))
    nour.send(Server.line.accept(standing(nour)))
    phone = omar.open_tab("/")
    phone.click("Was I skipped today?")
    expect phone.is_visible("What happened to Omar (Omar's Star)")
    expect phone.texts(css(".sentence")) == [
      "Party 1 was offered to Nour (Nour's Star)",
      "Omar (Omar's Star) joined the line",
      "The listing of Omar (Omar's Star) was saved",
    ]
    expect phone.texts(css(".skips li")) == ["Omar (Omar's Star): only 4 seats"]
    phone.click("Show everyone")
    expect phone.count(css(".sentence")) == 7
  })
}

test "a day ends at midnight in Aswan, and a trip can be called off across it"
    with scenarios, test_tabs {
  play(() => {
    ((omar, _), samira) = (lined_up(listing_for("Omar")), steward())
    wait(12h + 55m)  // to 23:55 in Aswan, which is 21:55 in UTC
    _ = samira.send(Server.parties.add(party_of(2)))
    omar.send(Server.line.accept(standing(omar)))
    wait(10m)
    samira.send(Server.line.call_off(standing(omar)))

    tab = samira.open_tab("/logbook")
    expect tab.texts(css("#day")) == ["Tuesday, March 2, 2027"] and not tab.is_visible("Day after")
    expect tab.texts(css(".stats dd")) == ["0", "0", "0", "1"]
    tab.click("Day before")
    expect tab.texts(css(".stats dd")) == ["1", "0", "0", "0"] and tab.count(css(".sentence")) == 5
    tab.click("Day before")
    expect tab.is_visible("Nothing was logged.") and tab.is_visible("No captain was at the dock.")
    tab.visit("/logbook?day=9999-12-31")
    tab.click("Today")
    expect tab.texts(css("#day")) == ["Tuesday, March 2, 2027"]
  })
}

test "in summer, the day ends an hour sooner" {
  midnight = time.parse("2027-06-01T21:00:00Z") else panic("that's a time")
  expect day_in_aswan(midnight - 1ms).day == 1 and day_in_aswan(midnight).day == 2
}

test "a long day is read a page at a time, with nothing missed" with scenarios, test_tabs {
  play(() => {
    samira = steward()
    for _ in 0..42 { _ = samira.send(Server.parties.add(party_of(2))) }
    tab = samira.open_tab("/logbook")
    expect tab.texts(css(".sentence")).last() == "Party 3 arrived"
    tab.click("Earlier that day")
    expect tab.texts(css(".sentence")) == ["Party 2 arrived", "Party 1 arrived"]
    expect tab.texts(css(".stats dd"))[0] == "42"
  })
}

// ## How much one captain can write

test "a captain can't join and leave without end" with scenarios {
  set_time_limit(2m)
  play(() => {
    (omar, omar_id) = listed(listing_for("Omar"))
    expect for_a_thousand_rounds(() => {
      omar.send(Server.line.join(omar_id))
      omar.send(Server.line.leave(standing(omar)))
    }) fails _
  })
}

fn for_a_thousand_rounds<E>(round: fn() fails E) {
  for _ in 0..1000 { round() }
}

// Between them, these have every move that a captain can repeat.
type Habit = dithering | relisting | declining | sailing | wandering

// Makes the captain's next move. A steward enters a party when one is needed.
fn Habit.move(self, captain: TestClient, steward: TestClient) {
  mine = captain.send(Server.fleet.mine()) else panic("they have a boat")
  seen = Seen.of(Standing { captain_id: mine.id, whereabouts: mine.whereabouts })
  match (self, mine.whereabouts) {
    (:relisting, _) =>
      _ = captain.send(Server.fleet.update(mine.id, Edit.of(mine.listing, mine.listing)))
    (_, :ashore) => captain.send(Server.line.join(mine.id))
    (:dithering, _) => captain.send(Server.line.leave(seen))
    (_, :away(_, _)) => captain.send(Server.line.return_to_place(seen))
    (:wandering, _) => captain.send(Server.line.step_away(seen))
    (_, :in_line(_)) => {
      for party in waiting(steward) { steward.send(Server.parties.remove(party.number)) }
      _ = steward.send(Server.parties.add(party_of(2)))
      @move(captain, steward)
    }
    (:declining, _) => captain.send(Server.line.decline(seen))
    (_, :offered(_)) => captain.send(Server.line.accept(seen))
    (_, :sailing(_)) => captain.send(Server.line.come_back(seen))
  }
}

// A very busy captain might sail 24 times and decline 300 parties, which is 372 moves.
test "a captain can make 500 moves a day, of whatever kind, and no more" with scenarios {
  set_time_limit(5m)
  play(() => {
    ((omar, omar_id), samira) = (listed(listing_for("Omar")), steward())
    habit = each(Habit.all)
    for _ in 1..500 { habit.move(omar, samira) }  // Listing the boat was the first.
    expect habit.move(omar, samira) fails e
      and e.message == "That's too many moves for one day. Ask a steward to act for you."

    // It holds up nobody else, and ends at midnight.
    _ = listed(listing_for("Nour"))
    samira.send(Server.line.leave(standing(signed_in("Omar"))))
    samira.send(Server.line.join(omar_id))
    wait(13h)
    omar.send(Server.line.leave(standing(omar)))
  })
}
