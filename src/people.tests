import test_tabs { becomes_true, css }
import server/scenarios { TestClient, anonymous, checkpoint }
import ./account
import ./fleet
import ./helpers {
  id_of, invited, joined, lined_up, listing_for, mailed_code, names_in_line, party_of, signed_in,
  standing,
}
import ./line
import ./main { play }
import ./parties
import ./people
import ./reset

test "an admin invites someone as a steward, demotes them, and disables them"
    with scenarios, test_tabs {
  play(() => {
    (office, since) = (signed_in("admin").open_tab("/"), checkpoint())
    office.click("People")
    office.click("Invite someone")
    office.type("Their name", "ann")
    office.type("Their email", "ann@example.com")
    office.type("Their role", "Steward")
    office.click("Invite")
    anonymous().send(Server.reset.set_password(mailed_code("ann", since), "a-password"))

    ann = signed_in("ann")
    expect ann.send(Server.people.list()).size == 2
    office.click("Manage ann@example.com")
    office.click("Change role to Captain")
    expect ann.send(Server.people.list()) fails e and e.kind is :forbidden
    office.click("Manage ann@example.com")
    office.click("Disable")
    expect office.is_visible("Their boat will be taken out of the line and the fleet.")
    office.click("OK")
    expect ann.send(Server.people.list()) fails e and e.kind is :signed_out
  })
}

test "a withdrawn invitation's link is refused, and a new one to the same address works"
    with scenarios, test_tabs {
  play(() => {
    (admin, since) = (signed_in("admin"), checkpoint())
    admin.send(Server.people.invite("Amr", "amr@example.com", :captain))
    code = mailed_code("Amr", since)
    office = admin.open_tab("/people")
    office.click("Manage amr@example.com")
    office.click("Withdraw the invitation")
    expect office.texts(css("tbody td:first-child")) == ["Admin"]
    expect anonymous().send(Server.reset.set_password(code, "a-password")) fails e
      and e.message == "This link has been used or has expired."

    expect invited("Amr").0.send(Server.account.me())?.is_captain == true
  })
}

test "a captain who is disabled while out keeps the trip in the totals, and later starts afresh"
    with scenarios, test_tabs {
  play(() => {
    lotus = listing_for("Omar", boat: "Lotus")
    ((omar, _), _) = (lined_up(lotus), lined_up(listing_for("Bakri")))
    admin = signed_in("admin")
    _ = admin.send(Server.parties.add(party_of(2)))
    omar.send(Server.line.accept(standing(omar)))
    office = admin.open_tab("/people")
    office.click("Manage omar@example.com")
    office.click("Disable")
    office.click("OK")
    office.click("Board")
    expect office.is_visible("No boats are out.")
    office.click("Logbook")
    expect office.texts(css(".sentence"))[..2]
      == ["Omar (Lotus) was removed from the fleet", "Omar (Lotus) went ashore"]
    expect office.texts(css(".stats div"))[1..3] == ["Trips taken 1", "Passengers 2"]

    office.click("People")
    office.click("Manage omar@example.com")
    office.click("Enable")
    expect office.count(css("dialog")) == 0 and not office.is_visible("Disabled")

    again = signed_in("Omar")
    phone = again.open_tab("/")
    expect phone.is_visible("List my boat")
    again.send(Server.fleet.add_mine(lotus))
    phone.reload()
    phone.click("Join the line")
    expect names_in_line() == ["Bakri", "Omar"]
  })
}

test "a steward can't make another, or change their equals or an admin" with scenarios {
  play(() => {
    ((ann, _), _) = (invited("ann", :steward), invited("bo", :steward))
    inviting = Server.people.invite("cy", "cy@example.com", :steward)
    expect ann.send(inviting) fails e and e.kind is :forbidden
    for person in ann.send(Server.people.list()) {
      expect ann.send(Server.people.set_disabled(person.id, true)) fails e and e.kind is :forbidden
    }
  })
}

test "an admin can disable another, even the first, but not themselves" with scenarios {
  play(() => {
    ((ann, ann_id), first) = (invited("ann", :admin), signed_in("admin"))
    ann.send(Server.people.set_disabled(id_of(ann, "admin"), true))
    expect first.send(Server.people.list()) fails e and e.kind is :signed_out
    expect ann.send(Server.people.set_disabled(ann_id, true)) fails e and e.kind is :forbidden
  })
}

test "a newcomer waits until a steward lets them in" with scenarios, test_tabs {
  play(() => {
    ((samira, _), omar) = (invited("Samira", :steward), joined("Omar"))
    phone = omar.open_tab("/")
    expect phone.is_visible("You've joined. Ask a steward at the dock to let you in.")
    expect omar.send(Server.fleet.list()) fails e
      and e.message == "Ask a steward to let you in first."
    expect omar.send(Server.people.let_in(id_of(samira, "Omar"))) fails e and e.kind is :forbidden

    desk = samira.open_tab("/people")
    expect desk.texts(css("tbody .badge")) == ["Newcomer", "Admin", "Steward"]
    desk.click("Let Omar in")
    expect desk.is_visible("Let Omar in as a captain?") and desk.is_visible("Omar@example.com")
    desk.click("Yes, let them in")
    expect becomes_true(5s, () => phone.is_visible("Fleet"))
    expect not phone.is_visible("People")
  })
}

test "letting someone in never lowers their role" with scenarios {
  play(() => {
    (_, samira_id) = invited("Samira", :steward)
    expect signed_in("admin").send(Server.people.let_in(samira_id)) fails e
      and e.message == "They've already been let in."
  })
}
