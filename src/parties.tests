import test_tabs
import server/scenarios { TestClient, anonymous, checkpoint, count_files_containing, wait }
import ./helpers {
  holders, lined_up, listing_for, names_in_line, party_of, standing, steward, waiting,
}
import ./line
import ./main { play }

test "a party is offered as soon as it arrives, or as soon as a boat that fits does"
    with scenarios {
  play(() => {
    (_, samira) = (lined_up(listing_for("Omar", seats: 4)), steward())
    for people in [6, 4] { _ = samira.send(Server.parties.add(party_of(people))) }
    expect holders() == ["", "Omar"]
    expect waiting(samira)[0].skipped[0].reasons == [:too_few_seats(4), :answering(2)]
    _ = lined_up(listing_for("Nour", seats: 6))
    expect holders() == ["Nour", "Omar"]
  })
}

test "new needs start the offer again, but a new name doesn't" with scenarios {
  play(() => {
    ((omar, _), _) = (lined_up(listing_for("Omar", seats: 4)), lined_up(listing_for("Nour")))
    samira = steward()
    number = samira.send(Server.parties.add(party_of(4)))
    as_offered = standing(omar).value
    renamed = PartyDetails { ..party_of(4), guests: Guests { name: "Dupont" } }
    _ = samira.send(Server.parties.update(number, Edit.of(party_of(4), renamed)))
    expect standing(omar).value == as_offered and waiting(omar)[0].guests?.name == "Dupont"

    expect samira.send(Server.parties.update(number, Edit.of(party_of(4), party_of(5)))) fails e
      and e.code == "changed_elsewhere"
    _ = samira.send(Server.parties.update(number, Edit.of(renamed, party_of(5))))
    expect holders() == ["Nour"] and names_in_line() == ["Omar", "Nour"]
  })
}

test "unticking a language and ticking it again isn't a change of needs" with scenarios, test_tabs {
  play(() => {
    ((omar, _), (nour, _)) = (lined_up(listing_for("Omar")), lined_up(listing_for("Nour")))
    samira = steward()
    _ = samira.send(Server.parties.add(party_of(2, [:english, :french])))
    omar.send(Server.line.decline(standing(omar)))
    (desk, as_offered) = (samira.open_tab("/"), standing(nour).value)
    desk.click("Manage party 1")
    desk.click("Correct the details")
    for _ in 0..2 { desk.click("English") }
    desk.type("Name (optional)", "Dupont")
    desk.click("Save")
    expect waiting(samira)[0].guests?.name == "Dupont" and not desk.is_visible("Correct party 1")
    expect standing(nour).value == as_offered
    expect waiting(samira)[0].declined_by.map(captain => copy captain.name) == ["Omar"]

    desk.click("Manage party 1")
    desk.click("Correct the details")
    desk.click("French")
    desk.click("Save")
    expect standing(nour).value != as_offered and waiting(samira)[0].declined_by.is_empty()
  })
}

test "a captain whose party leaves keeps their place, and is offered the next" with scenarios {
  play(() => {
    (_, samira) = (lined_up(listing_for("Omar")), steward())
    first = samira.send(Server.parties.add(party_of(2)))
    _ = samira.send(Server.parties.add(party_of(3)))
    samira.send(Server.parties.remove(first))
    expect holders() == ["Omar"] and waiting(samira)[0].needs.people == 3
    expect samira.send(Server.parties.remove(first)) fails e
      and e.message == "That party is no longer waiting."
  })
}

test "only stewards and the captain who is asked see a party's name" with scenarios {
  play(() => {
    ((omar, _), (nour, _)) = (lined_up(listing_for("Omar")), lined_up(listing_for("Nour")))
    samira = steward()
    _ = samira.send(Server.parties.add(party_of(2)))
    viewers = [copy samira, copy omar, copy nour, anonymous()]
    expect viewers.map(viewer => waiting(viewer)[0].guests is not none)
      == [true, true, false, false]
    omar.send(Server.line.leave(standing(omar)))
    expect viewers.map(viewer => waiting(viewer)[0].guests is not none)
      == [true, false, true, false]
  })
}

test "a captain can't enter, change or remove a party" with scenarios {
  play(() => {
    (omar, _) = lined_up(listing_for("Omar"))
    number = steward().send(Server.parties.add(party_of(2)))
    change = Edit.of(party_of(2), party_of(50))
    expect omar.send(Server.parties.add(party_of(2))) fails e and e.kind is :forbidden
    expect omar.send(Server.parties.update(number, change)) fails e and e.kind is :forbidden
    expect omar.send(Server.parties.remove(number)) fails e and e.kind is :forbidden
  })
}

// The store keeps a mutation's reply for a day, in case it's sent again, and takes up to another to
// erase what has been removed.
test "a party's name is never logged or mailed, and is off the disk two days after it has gone"
    with scenarios {
  play(() => {
    ((omar, _), samira, since) = (lined_up(listing_for("Omar")), steward(), checkpoint())
    number = samira.send(Server.parties.add(party_of(2)))
    correction = Server.parties.update(number, Edit.of(party_of(2), party_of(3)))
    _ = samira.send(correction)
    expect samira.send(correction) fails _
    expect omar.send(correction) fails _
    omar.send(Server.line.accept(standing(omar)))
    expect count_files_containing("Dubois") > 0

    omar.send(Server.line.come_back(standing(omar)))
    wait(48h)
    expect count_files_containing("Dubois") == 0 and count_files_containing("wheelchair") == 0
    expect since.places_reached("Dubois").is_empty()
  })
}
