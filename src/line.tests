import calls { Edit, Seen }
import tasks
import test_tabs { becomes_true, css, open_tab }
import server/scenarios { TestClient, anonymous, kill, start, wait }
import ./board
import ./fleet
import ./guests { Guests }
import ./helpers {
  holders, lined_up, listed, listing_for, names_in_line, party_of, signed_in, standing, steward,
}
import ./main { play }
import ./parties { PartyDetails }
import ./people

test "a captain joins at the back, and loses their place by leaving" with scenarios, test_tabs {
  play(() => {
    (_, (nour, _)) = (lined_up(listing_for("Omar")), listed(listing_for("Nour")))
    (phone, screen) = (nour.open_tab("/"), open_tab("/", browser: "dock"))
    phone.click("Join the line")
    _ = lined_up(listing_for("Bakri"))
    expect phone.is_visible("You're number 2 in line")
      and phone.is_visible("1 boat is ahead of you.")
    expect becomes_true(5s, () => screen.texts(css("#line strong")) == ["Omar", "Nour", "Bakri"])
    expect screen.texts(css("#line .position")) == ["1", "2", "3"]
    expect screen.count(css("main button")) == 0

    phone.click("Leave the line")
    phone.click("Leave")
    phone.click("Join the line")
    expect phone.texts(css("#line strong")) == ["Omar", "Bakri", "Nour"]
    expect phone.texts(css("#line .mine strong")) == ["Nour"]
  })
}

test "a steward puts a captain who has no phone in the line, and takes them out"
    with scenarios, test_tabs {
  play(() => {
    samira = steward()
    _ = samira.send(Server.fleet.add(listing_for("Idris", seats: 6, trips: [:sehel])))
    desk = samira.open_tab("/fleet")
    desk.click("Put Idris (Idris's Star) in the line")
    expect desk.is_visible("In the line")
    desk.click("Board")
    expect desk.texts(css("#line .facts span")) == ["6 seats", "Arabic, English", "Sehel Island"]
    desk.click("Take Idris (Idris's Star) out of the line")
    desk.click("Take out")
    expect desk.is_visible("Nobody is in the line yet.")
  })
}

test "nobody joins twice, or moves another captain" with scenarios {
  play(() => {
    ((omar, omar_id), (nour, nour_id)) =
      (lined_up(listing_for("Omar")), listed(listing_for("Nour")))
    expect omar.send(Server.line.join(omar_id)) fails e
      and e.message.contains("already in the line")
    expect omar.send(Server.line.join(nour_id)) fails e and e.kind is :forbidden
    expect nour.send(Server.line.leave(standing(omar))) fails e and e.kind is :forbidden
    expect anonymous().send(Server.line.leave(standing(omar))) fails e and e.kind is :signed_out
    expect names_in_line() == ["Omar"]
  })
}

test "a screen that's out of date can't give up a captain's later place" with scenarios {
  play(() => {
    (omar, omar_id) = lined_up(listing_for("Omar"))
    earlier = standing(omar)
    omar.send(Server.line.leave(earlier))
    omar.send(Server.line.join(omar_id))
    expect steward().send(Server.line.leave(earlier)) fails e and e.message.contains("moved on")
    expect names_in_line() == ["Omar"]
  })
}

test "a boat in the line can't be changed or removed" with scenarios, test_tabs {
  play(() => {
    ((omar, omar_id), samira) = (lined_up(listing_for("Omar")), steward())
    change =
      Server.fleet.update(omar_id, Edit.of(listing_for("Omar"), listing_for("Omar", seats: 2)))
    removal = Server.fleet.remove(Seen.of(samira.send(Server.fleet.list())[0]))
    expect omar.send(change) fails e and e.message.contains("while it's in the line")
    expect samira.send(change) fails e and e.message.contains("while it's in the line")
    expect samira.send(removal) fails e and e.message.contains("while it's in the line")
    expect omar.open_tab("/boat").is_disabled("Save")
  })
}

test "a captain who is disabled or made a steward leaves the fleet and the line" with scenarios {
  play(() => {
    ((_, omar_id), (_, nour_id)) = (lined_up(listing_for("Omar")), lined_up(listing_for("Nour")))
    ((_, bakri_id), admin) = (lined_up(listing_for("Bakri")), signed_in("admin"))
    admin.send(Server.people.set_disabled(omar_id, true))
    admin.send(Server.people.set_role(nour_id, :steward))
    admin.send(Server.people.set_role(bakri_id, :captain))
    admin.send(Server.people.set_disabled(bakri_id, false))
    expect names_in_line() == ["Bakri"]
    expect admin.send(Server.fleet.list()).map(captain => captain.id) == [bakri_id]
  })
}

// ## Answering an offer

test "a party goes down the line until a captain accepts, who later rejoins at the end"
    with scenarios {
  play(() => {
    ((omar, _), (nour, _)) = (lined_up(listing_for("Omar")), lined_up(listing_for("Nour")))
    (_, samira) = (lined_up(listing_for("Bakri")), steward())
    _ = samira.send(Server.parties.add(party_of(2)))
    omar.send(Server.line.decline(standing(omar)))
    expect holders() == ["Nour"] and names_in_line() == ["Nour", "Bakri", "Omar"]
    nour.send(Server.line.accept(standing(nour)))
    expect holders().is_empty() and names_in_line() == ["Bakri", "Omar"]
    nour.send(Server.line.come_back(standing(nour)))
    expect names_in_line() == ["Bakri", "Omar", "Nour"]
  })
}

test "only the captain who is asked, or a steward, can answer" with scenarios {
  play(() => {
    ((omar, _), (nour, _)) = (lined_up(listing_for("Omar")), lined_up(listing_for("Nour")))
    samira = steward()
    _ = samira.send(Server.parties.add(party_of(2)))
    expect nour.send(Server.line.accept(standing(omar))) fails e and e.kind is :forbidden
    expect nour.send(Server.line.decline(standing(omar))) fails e and e.kind is :forbidden
    expect nour.send(Server.line.accept(standing(nour))) fails e
      and e.message == "There's no offer to answer."
    expect nour.send(Server.line.come_back(standing(nour))) fails e
      and e.message == "That boat isn't out on a trip."
    expect nour.send(Server.parties.ask_again(1)) fails e and e.kind is :forbidden

    samira.send(Server.line.accept(standing(omar)))
    expect nour.send(Server.line.come_back(standing(omar))) fails e and e.kind is :forbidden
    expect omar.send(Server.line.call_off(standing(omar))) fails e and e.kind is :forbidden
    expect names_in_line() == ["Nour"]
  })
}

test "an answer to one offer is never taken for an answer to the next" with scenarios {
  play(() => {
    ((omar, _), samira) = (lined_up(listing_for("Omar")), steward())
    number = samira.send(Server.parties.add(party_of(2)))
    for_two = standing(omar)
    _ = samira.send(Server.parties.update(number, Edit.of(party_of(2), party_of(8))))
    expect omar.send(Server.line.accept(for_two)) fails e and e.message.contains("moved on")
    expect omar.send(Server.line.decline(for_two)) fails e and e.message.contains("moved on")
    expect holders() == ["Omar"]
  })
}

test "a trip can be called off for 15 minutes, and no longer" with scenarios {
  play(() => {
    ((omar, _), _) = (lined_up(listing_for("Omar")), lined_up(listing_for("Nour")))
    (samira, minutes) = (steward(), each(14, 16))
    _ = samira.send(Server.parties.add(party_of(2)))
    omar.send(Server.line.accept(standing(omar)))
    wait(1m * minutes)
    calling_off = Server.line.call_off(standing(omar))
    if minutes == 14 {
      samira.send(calling_off)
      expect names_in_line() == ["Omar", "Nour"] and holders().is_empty()
    } else {
      expect samira.send(calling_off) fails e and e.message.contains("first 15 minutes")
      expect names_in_line() == ["Nour"]
    }
  })
}

// ## At the same time, and after a crash

// Each generated input runs in another order. A scene with none is only tried in five or six.
type SmallParty = Int where 1 <= it <= 8

test "if a captain accepts just as a steward declines for them, only one answer counts" (
  people: SmallParty,
  who: Guests,
) with scenarios {
  play(() => {
    ((omar, _), _) = (lined_up(listing_for("Omar")), lined_up(listing_for("Nour")))
    samira = steward()
    _ = samira.send(Server.parties.add(PartyDetails { ..party_of(people), guests: who }))
    offer = standing(omar)
    simulate(only: [], () => {
      replies = tasks.map_index(2, i => {
        if i == 0 {
          omar.post_call(Server.line.accept(offer))
        } else {
          samira.post_call(Server.line.decline(offer))
        }
      })

      expect replies.count(reply => reply.status() < 300) == 1
      if replies[0].status() < 300 {
        expect holders().is_empty() and names_in_line() == ["Nour"]
      } else {
        expect holders() == ["Nour"] and names_in_line() == ["Nour", "Omar"]
      }
    })
  })
}

test "five parties that are entered at once go to three different captains, in order" (
  sizes: [SmallParty; 5],
) with scenarios {
  play(() => {
    for name in ["Omar", "Nour", "Bakri"] { _ = lined_up(listing_for(name)) }
    desks = [steward(), signed_in("admin")]
    simulate(only: [], () => {
      numbers = tasks.map_index(5, i => desks[i % 2].send(Server.parties.add(party_of(sizes[i]))))
      expect numbers.sorted() == [1, 2, 3, 4, 5]
      expect holders() == ["Omar", "Nour", "Bakri", "", ""]
    })
  })
}

test "a decline counts once, even if the server crashes or its disk fails" with scenarios {
  play(() => {
    ((omar, _), samira) = (lined_up(listing_for("Omar")), steward())
    for people in [2, 3] { _ = samira.send(Server.parties.add(party_of(people))) }
    (same_call, declining) =
      (omar.with_header("idempotency-key", "k1"), Server.line.decline(standing(omar)))
    _ = simulate(() => same_call.post_call(declining))
    same_call.send(declining)
    expect holders() == ["", "Omar"]
  })
}

test "the line, the offers and the trips outlast a restart" with scenarios {
  play(() => {
    ((omar, _), (nour, _)) = (lined_up(listing_for("Omar")), lined_up(listing_for("Nour")))
    (_, samira) = (lined_up(listing_for("Bakri")), steward())
    for people in [2, 3] { _ = samira.send(Server.parties.add(party_of(people))) }
    omar.send(Server.line.accept(standing(omar)))
    (before, offer) = (samira.send(Server.board.show()), standing(nour))
    kill()
    start([])
    expect samira.send(Server.board.show()) == before
    nour.send(Server.line.accept(offer))
    omar.send(Server.line.come_back(standing(omar)))
    expect names_in_line() == ["Bakri", "Omar"]
  })
}
