// Captains who step away and return, as they, the steward and a visitor see it.
import calls { Seen }
import test_tabs { css, open_tab }
import server/scenarios { TestClient, anonymous, kill, start, wait }
import ./board { QuietBuzzer }
import ./fleet { listing_for, steward }
import ./line { lined_up, names_in_line, standing }
import ./logbook
import ./main { play }
import ./parties { group_of, holders, party_of, waiting }
import ../site/src/offer_alert { Buzzer }

with Buzzer = QuietBuzzer {}

// Samira is the steward.
pub data Quay {
  ali: TestClient,
  bakri: TestClient,
  hassan: TestClient,
  nour: TestClient,
  samira: TestClient,
}

pub fn Quay.new() -> Quay {
  Quay {
    ali: lined_up(listing_for("Ali", seats: 4)).0,
    bakri: lined_up(listing_for("Bakri", seats: 12)).0,
    hassan: lined_up(listing_for("Hassan", seats: 8)).0,
    nour: lined_up(listing_for("Nour", seats: 10)).0,
    samira: steward(),
  }
}

fn Quay.arrive(self, people: Int) { _ = @samira.send(Server.parties.add(party_of(people))) }
fn step_away(captain: TestClient) { captain.send(Server.line.step_away(standing(captain))) }

fn return_to_place(captain: TestClient) {
  captain.send(Server.line.return_to_place(standing(captain)))
}

fn who_is_away() -> List<Text> {
  places = anonymous().send(Server.board.show()).line.filter(place => place.away_since is not none)
  places.map(place => place.listing.captain_name)
}

// What a visitor reads on the board.
fn shown(selector: Str) -> List<Text> {
  screen = open_tab("/", browser: "dock")
  texts = screen.texts(css(selector))
  screen.close()
  texts
}

test "a party waits while everyone is away, and stays with the first who returns"
    with scenarios, test_tabs {
  play(() => {
    quay = Quay()
    for captain in [quay.ali, quay.bakri, quay.hassan, quay.nour] { step_away(captain) }
    quay.arrive(2)
    order: List<Text> = ["Ali", "Bakri", "Hassan", "Nour"]
    expect holders() == [""]
    expect shown(".skips li") == order.map(name => "{name} ({name}'s Star): stepped away")

    return_to_place(quay.hassan)
    expect holders() == ["Hassan"]
    return_to_place(quay.ali)
    expect holders() == ["Hassan"] and names_in_line() == order
    expect who_is_away() == ["Bakri", "Nour"]
  })
}

test "a captain who is taken out while away joins again at the back, and isn't away"
    with scenarios {
  play(() => {
    quay = Quay()
    step_away(quay.ali)
    quay.samira.send(Server.line.leave(standing(quay.ali)))
    quay.ali.send(Server.line.join(standing(quay.ali).value.captain_id))
    expect names_in_line() == ["Bakri", "Hassan", "Nour", "Ali"] and who_is_away().is_empty()
  })
}

test "a move that's refused says why, and saves nothing" with scenarios {
  play(() => {
    // Ali is away, Bakri is out, Hassan holds an offer, and Nour is ashore.
    quay = Quay()
    step_away(quay.ali)
    for _ in 0..2 { quay.arrive(2) }
    quay.bakri.send(Server.line.accept(standing(quay.bakri)))
    quay.nour.send(Server.line.leave(standing(quay.nour)))
    (omar, _) = lined_up(listing_for("Omar"))
    (board, entries) = (Server.board.show(), Server.logbook.entries(none, none, none))
    before = (quay.samira.send(board), quay.samira.send(entries))

    is_by_steward = each(false, true)
    for (captain, why) in [
      (quay.nour, "That boat isn't in the line."),
      (quay.bakri, "That boat is still out on a trip."),
      (quay.ali, "That captain has already stepped away."),
      (quay.hassan, "Accept or decline the offer before stepping away."),
    ] {
      actor = if is_by_steward { quay.samira } else { captain }
      expect actor.send(Server.line.step_away(standing(captain))) fails e and e.message == why
    }

    for captain in [omar, quay.nour, quay.bakri, quay.hassan] {
      actor = if is_by_steward { quay.samira } else { captain }
      expect actor.send(Server.line.return_to_place(standing(captain))) fails e
        and e.message == "That captain hasn't stepped away."
    }

    for move in [
      Server.line.step_away(standing(omar)),
      Server.line.return_to_place(standing(quay.ali)),
    ] {
      expect quay.bakri.send(move) fails e
        and e.message == "Only that captain or a steward can do that."
      expect anonymous().send(move) fails e and e.kind is :signed_out
    }

    expect (quay.samira.send(board), quay.samira.send(entries)) == before
  })
}

test "a screen that's out of date can't take out a captain who has returned, or end a later absence"
    with scenarios {
  play(() => {
    quay = Quay()
    step_away(quay.ali)
    earlier = standing(quay.ali)
    wait(5m)
    return_to_place(quay.ali)
    expect quay.samira.send(Server.line.leave(earlier)) fails e and e.message.contains("moved on")
    step_away(quay.ali)
    expect quay.samira.send(Server.line.return_to_place(earlier)) fails e
      and e.message.contains("moved on")
    expect who_is_away() == ["Ali"]
  })
}

test "being away outlasts a crash and the night" with scenarios {
  play(() => {
    quay = Quay()
    step_away(quay.ali)
    for people in [2, 6] { quay.arrive(people) }
    before = quay.samira.send(Server.board.show())
    wait(20m)
    kill()
    start([])
    expect quay.samira.send(Server.board.show()) == before

    wait(24h)
    quay.arrive(2)
    expect holders() == ["Bakri", "Hassan", "Nour"] and who_is_away() == ["Ali"]
    expect quay.samira.send(Server.board.show()).line[0] == before.line[0]
  })
}
