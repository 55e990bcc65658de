// A slow double tap never agrees to something that its first half brought under the finger. These
// touch a spot on the screen, whatever is there, so they need Chromium.
import test_tabs { BoundingBox, BrowserTab, becomes_true, css, wait }
import server/scenarios { TestClient, anonymous }
import ./account
import ./helpers {
  QuietBuzzer, holders, joined, lined_up, listed, listing_for, party_of, signed_in, standing,
  steward,
}
import ./line
import ./main { play }
import ./parties
import ./people
import ../site/src/offer_alert { Buzzer }

with Buzzer = QuietBuzzer {}

// The page mustn't be scrolled.
fn touch_middle(tab: BrowserTab, box: BoundingBox) {
  tab.finger_down(css("html"), box.x + box.width / 2.0, box.y + box.height / 2.0)
  tab.finger_up()
}

fn point_at_middle(tab: BrowserTab, box: BoundingBox) {
  tab.point_at(css("html"), box.x + box.width / 2.0, box.y + box.height / 2.0)
}

fn click_there(tab: BrowserTab) {
  tab.pointer_down()
  tab.pointer_up()
}

// Returns a page that has been open for a while.
fn on_phone(captain: TestClient, address: Str) -> BrowserTab {
  phone = captain.open_tab(address)
  phone.resize(360, 740)
  wait(5s)
  phone
}

fn newcomers(samira: TestClient) -> List<Text> {
  samira.send(Server.people.list()).filter(it => it.role is :newcomer).map(it => copy it.name)
}

test "a double tap on returning or joining leaves the offer unanswered" with scenarios, test_tabs {
  set_time_limit(2m)
  play(() => {
    ((ali, ali_id), button) = (listed(listing_for("Ali")), each("I'm here", "Join the line"))
    if button == "I'm here" {
      ali.send(Server.line.join(ali_id))
      ali.send(Server.line.step_away(standing(ali)))
    }

    _ = steward().send(Server.parties.add(party_of(2)))
    phone = on_phone(ali, "/")
    spot = phone.bounding_box(button)
    touch_middle(phone, spot)
    wait(each(300ms, 700ms, 1200ms))
    touch_middle(phone, spot)
    expect holders() == ["Ali"]

    wait(3s)
    touch_middle(phone, phone.bounding_box("Accept"))
    expect phone.is_visible("You're out with party 1")
  })
}

test "a double click on Let in doesn't reach the next newcomer" with scenarios, test_tabs {
  set_time_limit(2m)
  play(() => {
    (_, _, samira) = (joined("Amr"), joined("Badr"), steward())
    desk = samira.open_tab("/people")
    spot = desk.bounding_box("Let Amr in")
    expect spot.y < desk.bounding_box("Let Badr in").y
    point_at_middle(desk, spot)
    click_there(desk)
    wait(700ms)
    click_there(desk)
    expect newcomers(samira).has("Badr")
  })
}

// ## Whatever the first tap was

// Each row is a tap that brings an offer's Accept, or uncovers it.
table FirstTap     | address: Str | label: Str {
  joining          | "/"          | "Join the line"
  returning        | "/"          | "I'm here"
  coming_back      | "/"          | "Yes, I'm back"
  declining        | "/"          | "Yes, decline"
  not_declining    | "/"          | "Cancel"
  accepting_late   | "/"          | "Accept"
  following_link   | "/fleet"     | "Your turn! A party is waiting for your answer."
  changing_page    | "/logbook"   | "Board"
  translating      | "/?lang=ar"  | "English"
  signing_in       | "/sign-in"   | "Sign in"
  signing_in_again | "/"          | "Sign in"
}

// Returns Ali's phone, just before the tap. Two parties have come, and he's the only captain.
fn FirstTap.prepare(self) -> BrowserTab {
  ((ali, ali_id), samira) = (listed(listing_for("Ali")), steward())
  if self is not :joining { ali.send(Server.line.join(ali_id)) }
  if self is :returning { ali.send(Server.line.step_away(standing(ali))) }
  for _ in 0..2 { _ = samira.send(Server.parties.add(party_of(2))) }
  if self is :coming_back { ali.send(Server.line.accept(standing(ali))) }

  phone = on_phone(if self is :signing_in { anonymous() } else { ali }, @address)
  match self {
    :coming_back => phone.click("I'm back: rejoin the line")
    :declining | :not_declining => phone.click("Decline")
    :accepting_late => phone.set_network(:late_request(300ms))
    :signing_in | :signing_in_again => {
      signed_in("Ali").send(Server.account.change_password("a-password", "another-password"))
      wait(5s)
      phone.type("Email", "ali@example.com")
      phone.type("Password", "another-password")
    }
    else => {}
  }

  wait(3s)
  phone
}

// Where Accept appears depends on the phone and the party, so the second tap goes wherever it is.
test "no tap that brings Accept or uncovers it lets a second one accept" with scenarios, test_tabs {
  set_time_limit(2m)
  play(() => {
    first = each(FirstTap.all)
    phone = first.prepare()
    phone.tap(first.label)
    if first is :accepting_late { signed_in("Samira").send(Server.parties.remove(1)) }
    wait(each(700ms, 1500ms))
    touch_middle(phone, phone.bounding_box("Accept"))
    expect holders().has("Ali") and phone.has_text(css("#my-turn"), "Your turn!")

    wait(1500ms)
    touch_middle(phone, phone.bounding_box("Accept"))
    expect phone.has_text(css("#my-turn"), "You're out with party")
  })
}

test "an offer that no tap brought can be accepted at once, even just after another tap"
    with scenarios, test_tabs {
  play(() => {
    phone = on_phone(lined_up(listing_for("Ali")).0, "/")
    _ = steward().send(Server.parties.add(party_of(2)))
    expect becomes_true(5s, () => phone.is_visible("Accept"))
    expect phone.is_enabled("Accept")
    phone.tap(css(".river h1"))
    expect phone.is_enabled("Accept")
  })
}

// Ali is away, and a party of 2 is waiting. Returns him and the steward.
fn away_while_party_waits() -> (TestClient, TestClient) {
  ((ali, _), samira) = (lined_up(listing_for("Ali", boat: "Lotus")), steward())
  ali.send(Server.line.step_away(standing(ali)))
  _ = samira.send(Server.parties.add(party_of(2)))
  (ali, samira)
}

test "while Accept waits out a double tap, Decline works, and asks first"
    with scenarios, test_tabs {
  play(() => {
    phone = on_phone(away_while_party_waits().0, "/")
    phone.tap("I'm here")
    wait(700ms)
    expect phone.is_disabled("Accept") and phone.is_enabled("Decline")
    phone.tap("Decline")
    expect phone.is_visible("Decline this party?")
  })
}

test "a steward's answers don't wait, since they ask first" with scenarios, test_tabs {
  play(() => {
    desk = away_while_party_waits().1.open_tab("/")
    desk.click("Ali (Lotus) is here")
    expect desk.is_enabled("Ali (Lotus) accepts") and desk.is_enabled("Ali (Lotus) declines")
    desk.click("Ali (Lotus) accepts")
    expect desk.is_visible("Does Ali (Lotus) accept?") and holders() == ["Ali"]
  })
}

// Expects Accept to be dimmed for that much longer, give or take a fifth of a second.
fn expect_accept_after(phone: BrowserTab, delay: Duration) {
  wait(delay - 200ms)
  expect phone.is_disabled("Accept")
  wait(400ms)
  expect phone.is_enabled("Accept")
}

test "Accept waits 1.8 seconds from when it appears, and again from each tap on a dialog"
    with scenarios, test_tabs {
  play(() => {
    (phone, samira) = (on_phone(lined_up(listing_for("Ali")).0, "/"), steward())
    phone.tap(css(".river h1"))
    wait(1s)
    _ = samira.send(Server.parties.add(party_of(2)))
    expect becomes_true(700ms, () => phone.is_visible("Accept"))
    expect_accept_after(phone, 1800ms)

    phone.tap("Decline")
    wait(1s)
    phone.tap(css("dialog h2"))
    wait(1s)
    phone.tap("Cancel")
    expect_accept_after(phone, 1800ms)
  })
}

test "a double click on the answer lets in only the newcomer who was asked about"
    with scenarios, test_tabs {
  set_time_limit(2m)
  play(() => {
    (_, _, samira) = (joined("Amr"), joined("Badr"), steward())
    desk = samira.open_tab("/people")
    badr_moves_to = desk.bounding_box("Let Amr in")
    desk.click("Let Amr in")
    desk.click("Yes, let them in")
    wait(700ms)
    point_at_middle(desk, badr_moves_to)
    click_there(desk)
    expect desk.is_visible("Let Badr in as a captain?") and newcomers(samira) == ["Badr"]
  })
}
