import calls { Edit }
import test_tabs { css }
import server/scenarios { anonymous }
import ./account { joined, signed_in }
import ./fleet { listing_for, steward }
import ./line { lined_up, standing }
import ./main { play }
import ./parties { party_of }
import ./people

test "the logbook tells the day's story, and says when a steward acted" with scenarios, test_tabs {
  play(() => {
    ((omar, _), (nour, nour_id)) =
      (lined_up(listing_for("Omar", seats: 4)), lined_up(listing_for("Nour")))
    samira = steward()
    _ = samira.send(Server.parties.add(party_of(6)))
    nour.send(Server.line.decline(standing(nour)))
    samira.send(Server.parties.ask_again(1))
    samira.send(Server.line.accept(standing(nour)))
    samira.send(Server.line.call_off(standing(nour)))
    _ = samira.send(Server.parties.add(party_of(20)))
    _ = samira.send(Server.parties.update(2, Edit.of(party_of(20), party_of(2))))
    omar.send(Server.line.accept(standing(omar)))
    omar.send(Server.line.come_back(standing(omar)))
    samira.send(Server.parties.remove(samira.send(Server.parties.add(party_of(30)))))
    signed_in("admin").send(Server.people.set_disabled(nour_id, true))

    tab = omar.open_tab("/logbook")
    expect tab.texts(css(".entries .names")).reversed() == [
      "Omar joined the line",
      "Nour joined the line",
      "Party 1 arrived Entered by Samira",
      "Party 1 was offered to Nour",
      "Nour declined party 1, and went to the back",
      "Those who declined party 1 can be asked again Entered by Samira",
      "Party 1 was offered to Nour",
      "Nour accepted party 1 Entered by Samira",
      "Party 1 never sailed, so Nour got their place back Entered by Samira",
      "Party 2 arrived Entered by Samira",
      "The needs of party 2 were corrected Entered by Samira",
      "Party 2 was offered to Omar",
      "Omar accepted party 2",
      "Omar came back, and rejoined at the end",
      "Party 3 arrived Entered by Samira",
      "Party 3 left without a boat Entered by Samira",
      "Nour went ashore Entered by Admin",
    ]
    expect tab.texts(css(".entries .skips li")) == ["Omar: only 4 seats", "Omar: only 4 seats"]
    expect tab.texts(css(".entries time"))[0] == "11:00 AM"  // It's 09:00 in UTC.
    expect not tab.received_text().contains("Dubois")
  })
}

test "the logbook is only for those who have been let in" with scenarios {
  play(() => {
    reading = Server.logbook.entries(none, none, none)
    expect joined("mal").send(reading) fails e and e.kind is :forbidden
    expect anonymous().send(reading) fails e and e.kind is :signed_out
  })
}
