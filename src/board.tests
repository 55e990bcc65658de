// These read the board back as people would see it.
import test_tabs { becomes_true, css, open_tab }
import server/scenarios
import ./fleet { listing_for, steward }
import ./line { lined_up }
import ./main { play }
import ./parties { holders, party_of }

// For six French speakers at sunset, Omar has neither room nor the trip, and Nour has no French.
pub fn line_up_three() -> List<scenarios.TestClient> {
  [
    lined_up(listing_for("Omar", seats: 4, languages: [:french], trips: [:short_sail])).0,
    lined_up(listing_for("Nour")).0,
    lined_up(listing_for("Bakri", languages: [:french])).0,
  ]
}

test "a steward enters a party, and a visitor sees who was skipped and why"
    with scenarios, test_tabs {
  play(() => {
    _ = line_up_three()
    (desk, screen) = (steward().open_tab("/"), open_tab("/", browser: "dock"))
    desk.click("New party")
    desk.type("How many people", "6")
    desk.type("Name (optional)", "Dubois")
    desk.click("Sunset sail")
    expect desk.is_visible("Nour is the first who fits, after 1 captain who is skipped.")
    desk.click("French")
    expect desk.is_visible("Bakri is the first who fits, after 2 captains who are skipped.")
    desk.click("Find a boat")
    expect desk.is_visible("Party 1 is on the board.") and desk.is_visible("Dubois")

    expect becomes_true(5s, () => screen.is_visible("Offered to Bakri"))
    expect screen.texts(css("#parties .needs span")) == ["6 people", "Sunset sail", "French"]
    expect screen.texts(css("#parties .skips li"))
      == ["Omar has only 4 seats, doesn't offer this trip", "Nour has no language in common"]
    expect screen.texts(css("#line strong")) == ["Omar", "Nour", "Bakri"]
    expect screen.texts(css("#line .asked .names")) == ["Bakri Bakri's Star Offered party 1"]
    expect not screen.received_text().contains("Dubois")
  })
}

test "a party that nobody fits is shown waiting, until it's corrected" with scenarios, test_tabs {
  play(() => {
    (_, samira) = (lined_up(listing_for("Omar")), steward())
    desk = samira.open_tab("/")
    desk.click("New party")
    desk.click("Find a boat")
    expect holders().is_empty() and desk.count(css(".field-error")) == 2
    desk.type("How many people", "80")
    desk.click("Sunset sail")
    expect desk.is_visible("No free boat fits just now, so they would wait.")
    desk.click("Find a boat")
    expect desk.is_visible("Waiting for a free boat that fits")
    expect desk.texts(css("#parties .skips li")) == ["Omar has only 8 seats"]

    desk.click("Manage party 1")
    desk.click("Correct the details")
    desk.type("How many people", "8")
    desk.click("Save")
    expect desk.is_visible("Offered to Omar")

    desk.click("Manage party 1")
    desk.click("The party has left")
    desk.click("Remove")
    expect desk.is_visible("Nobody is waiting for a boat.")
      and desk.texts(css("#line strong")) == ["Omar"]
  })
}

test "a long list of skipped captains is folded, and none is left out" with scenarios, test_tabs {
  play(() => {
    samira = steward()
    for seats in 1..=7 {
      samira.send(
        Server.line.join(samira.send(Server.fleet.add(listing_for("C{seats}", seats: seats))))
      )
    }

    _ = samira.send(Server.parties.add(party_of(7)))
    screen = open_tab("/")
    expect screen.texts(css("#parties .skips b")) == ["C1", "C2", "C3", "C4"]
    screen.click(css("#parties summary", text: "2 more"))
    expect screen.texts(css("#parties .skips b")) == ["C1", "C2", "C3", "C4", "C5", "C6"]
  })
}

test "a party is entered once, whatever the network does" with scenarios, test_tabs {
  play(() => {
    desk = steward().open_tab("/")
    desk.click("New party")
    desk.type("How many people", "2")
    desk.click("Sunset sail")
    desk.set_network(each(:lost_request(1), :lost_reply(1), :repeat(5s)))
    desk.click("Find a boat")
    test_tabs.wait(45s)
    expect desk.texts(css("#parties h3")) == ["Party 1"]
  })
}
