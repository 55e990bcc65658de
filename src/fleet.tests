import tasks
import test_tabs { css }
import server/scenarios { TestClient, wait }
import ./helpers { invited, listed, listing_for, signed_in, steward }
import ./main { play }
import ./people

test "a captain lists their boat, and is told what's missing" with scenarios, test_tabs {
  play(() => {
    tab = invited("Omar").0.open_tab("/fleet")
    expect tab.is_visible("No boats are listed yet.")
    tab.click("My boat")
    tab.type("Captain's name", "Omar")
    tab.type("Boat's name", "Lotus")
    tab.type("Passenger limit", "0")
    tab.click("List the boat")
    expect tab.is_visible("Enter a number from 1 to 99.")
    expect tab.is_visible("Choose at least one language.")
    expect tab.is_visible("Choose at least one trip.")

    tab.type("Passenger limit", "12")
    for choice in ["French", "Nubian", "Sunset sail"] { tab.click(choice) }
    tab.click("List the boat")
    tab.click("Fleet")
    expect tab.texts(css("tbody td"))
      == ["Omar", "Lotus", "12", "Nubian, French", "Sunset sail", "Ashore"]
    expect not tab.is_visible("Add a captain") and not tab.is_visible("Manage Lotus")
  })
}

test "a steward adds, corrects and removes a captain who has no phone" with scenarios, test_tabs {
  play(() => {
    samira = steward()
    tab = samira.open_tab("/fleet")
    tab.click("Add a captain")
    tab.type("Captain's name", "Idris")
    tab.type("Boat's name", "Ibis")
    tab.type("Passenger limit", "6")
    for choice in ["Arabic", "Sehel Island"] { tab.click(choice) }
    tab.click("List the boat")

    tab.click("Manage Ibis")
    tab.click("Edit the listing")
    tab.type("Passenger limit", "9")
    tab.click("Save")
    expect samira.send(Server.fleet.list()).map(captain => captain.listing.seats) == [9]

    tab.click("Manage Ibis")
    tab.click("Remove from the fleet")
    tab.click("Remove")
    expect tab.is_visible("No boats are listed yet.")
  })
}

test "a captain changes only their own listing, and a steward has none" with scenarios {
  play(() => {
    ((omar, omar_id), (nour, _)) = (listed(listing_for("Omar")), listed(listing_for("Nour")))
    change = Edit.of(listing_for("Omar"), listing_for("Omar", seats: 2))
    expect nour.send(Server.fleet.update(omar_id, change)) fails e and e.kind is :forbidden
    expect nour.send(Server.fleet.add(listing_for("Idris"))) fails e and e.kind is :forbidden
    expect steward().send(Server.fleet.add_mine(listing_for("Samira"))) fails e
      and e.kind is :forbidden

    expect omar.send(Server.fleet.update(omar_id, change)).seats == 2
    expect omar.send(Server.fleet.update(omar_id, change)) fails e and e.code == "changed_elsewhere"
  })
}

// The server learns who is calling from a request's headers, and its body may come much later.
test "a captain who is made a steward while their listing is on its way gets no boat"
    with scenarios {
  play(() => {
    ((omar, omar_id), admin) = (invited("Omar"), signed_in("admin"))
    replies = tasks.map_index(2, i => {
      if i == 0 {
        return omar.with_slow_body(4s).post_call(Server.fleet.add_mine(listing_for("Omar")))
      }

      wait(2s)
      admin.post_call(Server.people.set_role(omar_id, :steward))
    })

    expect admin.send(Server.fleet.list()).is_empty()
    expect replies.map(reply => reply.status()) == [403, 200]
  })
}
