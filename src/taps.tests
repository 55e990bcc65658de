// A slow double tap never agrees to something that its first half brought under the finger. These
// touch a spot on the screen, whatever is there, so they need Chromium.
import test_tabs { BoundingBox, BrowserTab, css, wait }
import server/scenarios { TestClient }
import ./account { joined }
import ./board { QuietBuzzer }
import ./fleet { listed, listing_for, steward }
import ./line { standing }
import ./main { play }
import ./parties { holders, party_of }
import ./people
import ../site/src/offer_alert { Buzzer }

with Buzzer = QuietBuzzer {}

// The page mustn't be scrolled.
fn touch_middle(tab: BrowserTab, box: BoundingBox) {
  tab.finger_down(css("html"), box.x + box.width / 2.0, box.y + box.height / 2.0)
  tab.finger_up()
}

fn click_middle(tab: BrowserTab, box: BoundingBox) {
  tab.point_at(css("html"), box.x + box.width / 2.0, box.y + box.height / 2.0)
  tab.pointer_down()
  tab.pointer_up()
}

// Returns a page that has been open for a while.
fn on_phone(captain: TestClient, address: Str) -> BrowserTab {
  phone = captain.open_tab(address)
  phone.resize(360, 740)
  wait(5s)
  phone
}

fn newcomers(samira: TestClient) -> List<Text> {
  samira.send(Server.people.list()).filter(it => it.role is :newcomer).map(it => copy it.name)
}

test "a double tap on returning or joining leaves the offer unanswered" with scenarios, test_tabs {
  set_time_limit(2m)
  play(() => {
    ((ali, ali_id), button) = (listed(listing_for("Ali")), each("I'm here", "Join the line"))
    if button == "I'm here" {
      ali.send(Server.line.join(ali_id))
      ali.send(Server.line.step_away(standing(ali)))
    }

    _ = steward().send(Server.parties.add(party_of(2)))
    phone = on_phone(ali, "/")
    spot = phone.bounding_box(button)
    touch_middle(phone, spot)
    wait(each(300ms, 700ms, 1200ms))
    touch_middle(phone, spot)
    expect holders() == ["Ali"]

    wait(3s)
    touch_middle(phone, phone.bounding_box("Accept"))
    expect phone.is_visible("You're out with party 1")
  })
}

test "a double click on Let in doesn't reach the next newcomer" with scenarios, test_tabs {
  set_time_limit(2m)
  play(() => {
    (_, _, samira) = (joined("Amr"), joined("Badr"), steward())
    desk = samira.open_tab("/people")
    spot = desk.bounding_box("Let Amr in")
    expect spot.y < desk.bounding_box("Let Badr in").y
    click_middle(desk, spot)
    wait(700ms)
    click_middle(desk, spot)
    expect newcomers(samira).has("Badr")
  })
}
