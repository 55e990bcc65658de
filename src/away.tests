// Captains who step away and return, as they, the steward and a visitor see it.
import calls { Seen }
import test_tabs { becomes_true, css, open_tab }
import server/scenarios { TestClient, anonymous, kill, start, wait }
import ./board
import ./helpers { Crew, QuietBuzzer, group_of, holders, names_in_line, shown, standing }
import ./line
import ./logbook
import ./main { play }
import ./parties
import ../site/src/offer_alert { Buzzer }

with Buzzer = QuietBuzzer {}

// Ali, Bakri, Hassan and Nour are in the line.
fn crew_of_four() -> Crew { Crew(ashore: ["Omar", "Salah"]) }

fn step_away(captain: TestClient) { captain.send(Server.line.step_away(standing(captain))) }

fn return_to_place(captain: TestClient) {
  captain.send(Server.line.return_to_place(standing(captain)))
}

fn who_is_away() -> List<Text> {
  places = anonymous().send(Server.board.show()).line.filter(place => place.away_since is not none)
  places.map(place => place.listing.captain_name)
}

test "parties pass a captain by until he returns, and the offers behind him stand"
    with scenarios, test_tabs {
  set_time_limit(2m)
  play(() => {
    crew = crew_of_four()
    wait(1h)  // so that the time in the line differs from the time away
    (phone, desk) = (crew.ali.open_tab("/"), crew.samira.open_tab("/"))
    screen = open_tab("/", browser: "dock")
    phone.click("Step away")
    expect phone.texts(css("#my-turn :is(h2, p, button)")) == [
      "Parties are passing you by",
      "Stepped away now",
      "You're still number 1 in line, but nobody is offered to you until you return.",
      "Was I skipped today?",
      "I'm here",
      "Leave the line",
    ]
    expect becomes_true(
      5s,
      () => screen.texts(css("#line .away :is(.position, strong)")) == ["1", "Ali"],
    )
    expect screen.texts(css(".river .away bdi")) == ["Ali"]
      and screen.count(css("main button")) == 0

    desk.click("New party")
    desk.type("How many people", "2")
    desk.click("Sunset sail")
    expect desk.texts(css(".forecast"))
      == ["Bakri (Bakri's Star) is the first who fits, after 1 captain who is skipped."]
    desk.click("Find a boat")
    crew.enter_party(6)
    expect holders() == ["Bakri", "Hassan"]
    skips: List<Text> = [
      "Ali (Ali's Star): stepped away",
      "Ali (Ali's Star): only 4 seats, stepped away",
      "Bakri (Bakri's Star): busy answering party 1",
    ]
    expect becomes_true(5s, () => screen.texts(css(".skips li")) == skips)

    test_tabs.wait(20m + 5s)
    expect screen.texts(css("#line .away-mark")) == ["Stepped away 20 minutes ago"]
    phone.click("I'm here")
    expect phone.is_visible("You're first in line") and holders() == ["Bakri", "Hassan"]
    expect becomes_true(5s, () => screen.count(css(".away, .away-mark")) == 0)
    crew.enter_party(2)
    expect holders() == ["Bakri", "Hassan", "Ali"]

    phone.click("Logbook")
    expect phone.texts(css("#shares tbody tr")) == [
      "Ali (Ali's Star) 0 0 2 0",
      "Bakri (Bakri's Star) 0 0 1 0",
      "Hassan (Hassan's Star) 0 0 0 0",
      "Nour (Nour's Star) 0 0 0 0",
    ]
    expect phone.texts(css(".skips li")) == skips[1..] + skips[..1]
    expect phone.is_visible("Ali (Ali's Star) stepped away, and kept their place")
    expect phone.is_visible("Ali (Ali's Star) returned to their place")
    expect phone.texts(css(".entries small")) == List.filled(3, Text("Entered by Samira"))
  })
}

test "a group passes by a captain whom the steward marked away, and he gets the rest on his return"
    with scenarios, test_tabs {
  play(() => {
    crew = crew_of_four()
    (desk, phone) = (crew.samira.open_tab("/"), crew.bakri.open_tab("/"))
    desk.click("Bakri (Bakri's Star) steps away")
    desk.click("Logbook")
    expect desk.texts(css(".entries .names"))[0]
      == "Bakri (Bakri's Star) stepped away, and kept their place Entered by Samira"

    forecast =
      crew.samira.send(Server.parties.forecast(group_of(30).needs)) else panic("it's valid")
    expect forecast.boatloads.map(it => "{it.captain.name} {it.people}")
      == ["Ali 4", "Hassan 8", "Nour 10"]
    _ = crew.samira.send(Server.parties.add(group_of(30)))
    expect shown(".boatloads :is(strong, b)") == [
      "Ali (Ali's Star)",
      "4 people",
      "Hassan (Hassan's Star)",
      "8 people",
      "Nour (Nour's Star)",
      "10 people",
    ]
    expect shown(".headcounts dd") == ["0", "22", "8", "0"]
    expect shown(".skips li") == ["Bakri (Bakri's Star): stepped away"]

    crew.ali.send(Server.line.accept(standing(crew.ali)))
    expect shown("#line .away :is(.position, strong)") == ["1", "Bakri"]
    expect becomes_true(5s, () => phone.has_text(css("#my-turn"), "You're still number 1 in line"))
    phone.click("I'm here")
    expect phone.is_visible("Your turn! Will you take 8 people of group 1?")
  })
}

test "a steward brings a captain back, and nobody is shown a way to step away from an offer"
    with scenarios, test_tabs {
  play(() => {
    crew = crew_of_four()
    (desk, phone) = (crew.samira.open_tab("/"), crew.ali.open_tab("/"))
    phone.click("Step away")
    expect becomes_true(5s, () => desk.is_visible("Ali (Ali's Star) is here"))
    desk.click("Ali (Ali's Star) is here")
    crew.enter_party(2)
    expect becomes_true(5s, () => phone.texts(css("#my-turn button")) == ["Accept", "Decline"])
    expect desk.texts(css("#line li:has(.row-actions) strong")) == ["Bakri", "Hassan", "Nour"]
    desk.click("Logbook")
    expect desk.texts(css(".entries .names"))[2]
      == "Ali (Ali's Star) returned to their place Entered by Samira"
  })
}

test "a captain steps away in Arabic, on a phone, and leaves the line" with scenarios, test_tabs {
  play(() => {
    crew = crew_of_four()
    phone = crew.ali.open_tab("/?lang=ar")
    phone.resize(360, 700)
    phone.click("أغيب مؤقتًا")
    crew.enter_party(6)
    test_tabs.wait(20m + 5s)
    expect phone.texts(css("#my-turn h2")) == ["المجموعات تتخطّاك الآن"]
    expect phone.texts(css("#line .away-mark")) == ["غاب مؤقتًا قبل 20 دقيقة"]
    expect phone.texts(css(".skips li")) == ["Ali (Ali's Star): 4 مقاعد فقط، غائب مؤقتًا"]

    phone.click("English")
    phone.click("Leave the line")
    phone.click("Leave")
    expect phone.is_visible("You aren't in the line") and who_is_away().is_empty()
  })
}

test "a party waits while everyone is away, and stays with the first who returns"
    with scenarios, test_tabs {
  play(() => {
    crew = crew_of_four()
    for captain in [crew.ali, crew.bakri, crew.hassan, crew.nour] { step_away(captain) }
    crew.enter_party(2)
    order: List<Text> = ["Ali", "Bakri", "Hassan", "Nour"]
    expect holders() == [""]
    expect shown(".skips li") == order.map(name => "{name} ({name}'s Star): stepped away")

    return_to_place(crew.hassan)
    expect holders() == ["Hassan"]
    return_to_place(crew.ali)
    expect holders() == ["Hassan"] and names_in_line() == order
    expect who_is_away() == ["Bakri", "Nour"]
  })
}

test "a captain who is taken out while away joins again at the back, and isn't away"
    with scenarios {
  play(() => {
    crew = crew_of_four()
    step_away(crew.ali)
    crew.samira.send(Server.line.leave(standing(crew.ali)))
    crew.ali.send(Server.line.join(standing(crew.ali).value.captain_id))
    expect names_in_line() == ["Bakri", "Hassan", "Nour", "Ali"] and who_is_away().is_empty()
  })
}

test "a move that's refused says why, and saves nothing" with scenarios {
  play(() => {
    // Ali is away, Bakri is out, Hassan holds an offer, and Nour is ashore.
    crew = crew_of_four()
    step_away(crew.ali)
    for _ in 0..2 { crew.enter_party(2) }
    crew.bakri.send(Server.line.accept(standing(crew.bakri)))
    crew.nour.send(Server.line.leave(standing(crew.nour)))
    crew.omar.send(Server.line.join(standing(crew.omar).value.captain_id))
    (board, entries) = (Server.board.show(), Server.logbook.entries(none, none, none))
    before = (crew.samira.send(board), crew.samira.send(entries))

    is_by_steward = each(false, true)
    for (captain, why) in [
      (crew.nour, "That boat isn't in the line."),
      (crew.bakri, "That boat is still out on a trip."),
      (crew.ali, "That captain has already stepped away."),
      (crew.hassan, "Accept or decline the offer before stepping away."),
    ] {
      actor = if is_by_steward { crew.samira } else { captain }
      expect actor.send(Server.line.step_away(standing(captain))) fails e and e.message == why
    }

    for captain in [crew.omar, crew.nour, crew.bakri, crew.hassan] {
      actor = if is_by_steward { crew.samira } else { captain }
      expect actor.send(Server.line.return_to_place(standing(captain))) fails e
        and e.message == "That captain hasn't stepped away."
    }

    for move in [
      Server.line.step_away(standing(crew.omar)),
      Server.line.return_to_place(standing(crew.ali)),
    ] {
      expect crew.bakri.send(move) fails e
        and e.message == "Only that captain or a steward can do that."
      expect anonymous().send(move) fails e and e.kind is :signed_out
    }

    expect (crew.samira.send(board), crew.samira.send(entries)) == before
  })
}

test "a screen that's out of date can't take out a captain who has returned, or end a later absence"
    with scenarios {
  play(() => {
    crew = crew_of_four()
    step_away(crew.ali)
    earlier = standing(crew.ali)
    wait(5m)
    return_to_place(crew.ali)
    expect crew.samira.send(Server.line.leave(earlier)) fails e and e.message.contains("moved on")
    step_away(crew.ali)
    expect crew.samira.send(Server.line.return_to_place(earlier)) fails e
      and e.message.contains("moved on")
    expect who_is_away() == ["Ali"]
  })
}

test "being away outlasts a crash and the night" with scenarios {
  play(() => {
    crew = crew_of_four()
    step_away(crew.ali)
    for people in [2, 6] { crew.enter_party(people) }
    before = crew.samira.send(Server.board.show())
    wait(20m)
    kill()
    start([])
    expect crew.samira.send(Server.board.show()) == before

    wait(24h)
    crew.enter_party(2)
    expect holders() == ["Bakri", "Hassan", "Nour"] and who_is_away() == ["Ali"]
    expect crew.samira.send(Server.board.show()).line[0] == before.line[0]
  })
}
