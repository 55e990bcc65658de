import calls { Edit, Seen }
import test_tabs { becomes_true, css, open_tab }
import server/scenarios { TestClient, anonymous }
import ./account { signed_in }
import ./board
import ./captains { Listing }
import ./fleet { listed, listing_for, steward }
import ./main { play }
import ./people

// Returns a captain who has joined the line with this boat, and their id.
pub fn lined_up(listing: Listing) -> (TestClient, Text) {
  (captain, id) = listed(listing)
  captain.send(Server.line.join(id))
  (captain, id)
}

pub fn names_in_line() -> List<Text> {
  anonymous().send(Server.board.show()).line.map(place => place.listing.captain_name)
}

// What the captain's own screen would pass to a move.
pub fn standing(captain: TestClient) -> Seen<Standing> {
  Seen.of(captain.send(Server.line.my_standing()) else panic("they have no boat"))
}

test "a captain joins at the back, and loses their place by leaving" with scenarios, test_tabs {
  play(() => {
    (_, (nour, _)) = (lined_up(listing_for("Omar")), listed(listing_for("Nour")))
    (phone, screen) = (nour.open_tab("/"), open_tab("/", browser: "dock"))
    phone.click("Join the line")
    _ = lined_up(listing_for("Bakri"))
    expect phone.is_visible("You're number 2 in line")
      and phone.is_visible("1 boat is ahead of you.")
    expect becomes_true(5s, () => screen.texts(css("#line strong")) == ["Omar", "Nour", "Bakri"])
    expect screen.texts(css("#line .position")) == ["1", "2", "3"]
    expect screen.count(css("main button")) == 0

    phone.click("Leave the line")
    phone.click("Leave")
    phone.click("Join the line")
    expect phone.texts(css("#line strong")) == ["Omar", "Bakri", "Nour"]
    expect phone.texts(css("#line .mine strong")) == ["Nour"]
  })
}

test "a steward puts a captain who has no phone in the line, and takes them out"
    with scenarios, test_tabs {
  play(() => {
    samira = steward()
    _ = samira.send(Server.fleet.add(listing_for("Idris", seats: 6, trips: [:sehel])))
    desk = samira.open_tab("/fleet")
    desk.click("Put Idris in the line")
    expect desk.is_visible("In the line")
    desk.click("Board")
    expect desk.texts(css("#line .facts span")) == ["6 seats", "Arabic, English", "Sehel Island"]
    desk.click("Take Idris out of the line")
    desk.click("Take out")
    expect desk.is_visible("Nobody is in the line yet.")
  })
}

test "nobody joins twice, or moves another captain" with scenarios {
  play(() => {
    ((omar, omar_id), (nour, nour_id)) =
      (lined_up(listing_for("Omar")), listed(listing_for("Nour")))
    expect omar.send(Server.line.join(omar_id)) fails e
      and e.message.contains("already in the line")
    expect omar.send(Server.line.join(nour_id)) fails e and e.kind is :forbidden
    expect nour.send(Server.line.leave(standing(omar))) fails e and e.kind is :forbidden
    expect anonymous().send(Server.line.leave(standing(omar))) fails e and e.kind is :signed_out
    expect names_in_line() == ["Omar"]
  })
}

test "a screen that's out of date can't give up a captain's later place" with scenarios {
  play(() => {
    (omar, omar_id) = lined_up(listing_for("Omar"))
    earlier = standing(omar)
    omar.send(Server.line.leave(earlier))
    omar.send(Server.line.join(omar_id))
    expect steward().send(Server.line.leave(earlier)) fails e and e.message.contains("moved on")
    expect names_in_line() == ["Omar"]
  })
}

test "a boat in the line can't be changed or removed" with scenarios, test_tabs {
  play(() => {
    ((omar, omar_id), samira) = (lined_up(listing_for("Omar")), steward())
    change =
      Server.fleet.update(omar_id, Edit.of(listing_for("Omar"), listing_for("Omar", seats: 2)))
    removal = Server.fleet.remove(Seen.of(samira.send(Server.fleet.list())[0]))
    expect omar.send(change) fails e and e.message.contains("while it's in the line")
    expect samira.send(change) fails e and e.message.contains("while it's in the line")
    expect samira.send(removal) fails e and e.message.contains("while it's in the line")
    expect omar.open_tab("/boat").is_disabled("Save")
  })
}

test "a captain who is disabled or made a steward leaves the fleet and the line" with scenarios {
  play(() => {
    ((_, omar_id), (_, nour_id)) = (lined_up(listing_for("Omar")), lined_up(listing_for("Nour")))
    ((_, bakri_id), admin) = (lined_up(listing_for("Bakri")), signed_in("admin"))
    admin.send(Server.people.set_disabled(omar_id, true))
    admin.send(Server.people.set_role(nour_id, :steward))
    admin.send(Server.people.set_role(bakri_id, :captain))
    admin.send(Server.people.set_disabled(bakri_id, false))
    expect names_in_line() == ["Bakri"]
    expect admin.send(Server.fleet.list()).map(captain => captain.id) == [bakri_id]
  })
}
