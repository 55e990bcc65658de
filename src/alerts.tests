// A captain whose page is running is told of their offer, or that they have to sign in.
import test_tabs { BrowserTab, becomes_true, css, open_tab }
import server/scenarios { checkpoint, consistently, wait }
import ./account
import ./helpers {
  QuietBuzzer, holders, lined_up, listing_for, mailed_code, names_in_line, party_of,
  sign_in_by_form, signed_in, steward,
}
import ./main { play }
import ./parties
import ./people
import ./reset
import ../site/src/offer_alert { Buzzer }

with Buzzer = QuietBuzzer {}

fn change_password_elsewhere(name: Str) {
  signed_in(name).send(Server.account.change_password("a-password", "another-password"))
}

// An open page calls the server at each jump, so this makes few.
fn let_sessions_expire() { wait(720h, jumps: 10) }

fn asks_to_sign_in(tab: BrowserTab) -> Bool {
  tab.title() == "Sign in again" and tab.is_visible("Your session has ended.")
}

fn is_public_board(tab: BrowserTab) -> Bool {
  tab.title() == "Next Felucca in Line"
    and tab.texts(css(".shell > header a.button")) == ["العربية", "Sign in"]
    and tab.count(css("dialog, [role=alert]")) == 0
}

// ## A session that ends

test "a captain whose session ends is asked to sign in, and still has his place and his offer"
    with scenarios, test_tabs {
  set_time_limit(2m)
  play(() => {
    ((omar, _), _) = (lined_up(listing_for("Omar")), lined_up(listing_for("Bakri")))
    (phone, desk) = (omar.open_tab("/"), steward().open_tab("/"))
    screen = open_tab("/", browser: "dock")
    has_expired = each(false, true)
    if has_expired {
      let_sessions_expire()
    } else {
      for name in ["Omar", "Samira"] { change_password_elsewhere(name) }
    }

    expect becomes_true(1m, () => asks_to_sign_in(phone) and asks_to_sign_in(desk))
    _ = signed_in("admin").send(Server.parties.add(party_of(2)))
    expect consistently(1m, () => asks_to_sign_in(phone) and is_public_board(screen))
    expect names_in_line() == ["Omar", "Bakri"] and holders() == ["Omar"]

    sign_in_by_form(phone, "Omar", if has_expired { "a-password" } else { "another-password" })
    expect becomes_true(5s, () => phone.title() == "Your turn!")
    phone.click("Accept")
    expect phone.is_visible("You're out with party 1")
  })
}

test "he's asked in Arabic on the Arabic page" with scenarios, test_tabs {
  play(() => {
    phone = lined_up(listing_for("Omar")).0.open_tab("/?lang=ar")
    change_password_elsewhere("Omar")
    expect becomes_true(1m, () => phone.is_visible("انتهت جلستك."))
    expect phone.title() == "سجّل الدخول مرة أخرى"
  })
}

test "he can go on as a visitor, and the public board still has his offer"
    with scenarios, test_tabs {
  play(() => {
    (omar, _) = lined_up(listing_for("Omar"))
    _ = steward().send(Server.parties.add(party_of(2)))
    phone = omar.open_tab("/")
    change_password_elsewhere("Omar")
    expect becomes_true(1m, () => asks_to_sign_in(phone))
    phone.click("Continue as a visitor")
    expect consistently(2m, () => is_public_board(phone) and not phone.is_visible("Accept"))
    expect phone.is_visible("Omar (Omar's Star) is first in line")
    expect phone.is_visible("Offered to Omar")
  })
}

test "someone who signs out gets the public board with no notice, in every tab"
    with scenarios, test_tabs {
  play(() => {
    (bakri, _) = lined_up(listing_for("Bakri"))
    (phone, other) = (bakri.open_tab("/"), bakri.open_tab("/"))
    phone.click("Your account")
    phone.click("Sign out")
    expect consistently(2m, () => is_public_board(phone) and is_public_board(other))
  })
}

// Every screen, and an address that has none. A captain is refused at /people.
const addresses: [Str] = [
  "/", "/boat", "/fleet", "/logbook", "/people", "/account", "/sign-in", "/forgot-password",
  "/reset#a-code", "/nowhere",
]

type Ending = new_password | expiry | disabling

test "every screen asks for a sign-in when its session ends, and not before"
    with scenarios, test_tabs {
  set_time_limit(2m)
  play(() => {
    (omar, omar_id) = lined_up(listing_for("Omar"))
    address = each(addresses)
    (phone, screen) = (omar.open_tab(address), open_tab(address, browser: "dock"))
    expect consistently(1m, () => not phone.is_visible("Your session has ended."))
    match each(Ending.all) {
      :new_password => change_password_elsewhere("Omar")
      :expiry => let_sessions_expire()
      :disabling => signed_in("admin").send(Server.people.set_disabled(omar_id, true))
    }

    expect becomes_true(1m, () => asks_to_sign_in(phone))
    expect not screen.is_visible("Your session has ended.")
  })
}

test "a session is seen to end on a quiet dock, and so is the next one" with scenarios, test_tabs {
  play(() => {
    (omar, _) = lined_up(listing_for("Omar"))
    wait(720h - 3m)
    phone = omar.open_tab("/")
    expect consistently(2m, () => not asks_to_sign_in(phone))
    expect becomes_true(2m, () => asks_to_sign_in(phone))
    sign_in_by_form(phone, "Omar", "a-password")
    expect becomes_true(5s, () => phone.is_visible("You're first in line"))
    change_password_elsewhere("Omar")
    expect becomes_true(1m, () => asks_to_sign_in(phone))
  })
}

test "a captain who changes his password on this phone stays signed in, in every tab"
    with scenarios, test_tabs {
  play(() => {
    (omar, _) = lined_up(listing_for("Omar"))
    (phone, other) = (omar.open_tab("/account"), omar.open_tab("/"))
    phone.type("Current password", "a-password")
    phone.type("New password", "another-password")
    phone.click("Change password")
    wait(1m)
    expect phone.is_visible("Your password has been changed.")
    expect other.is_visible("You're first in line")
  })
}

// Returns Omar's page, just after he has set another password on it by a mailed link.
fn reset_while_signed_in() -> BrowserTab {
  (omar, _) = lined_up(listing_for("Omar"))
  since = checkpoint()
  omar.send(Server.reset.send_link("omar@example.com"))
  phone = omar.open_tab("/reset#{mailed_code("Omar", since)}")
  phone.type("Password", "another-password")
  phone.click("Set password")
  phone
}

test "one who resets it there is told that it's set, though that ends his session"
    with scenarios, test_tabs {
  play(() => {
    phone = reset_while_signed_in()
    expect consistently(1m, () => phone.is_visible("Your password has been set."))
    phone.click("Sign in with it")
    sign_in_by_form(phone, "Omar", "another-password")
    expect phone.is_visible("You're first in line")
  })
}

test "that lasts through a change of language, but a second link asks him to sign in"
    with scenarios, test_tabs {
  play(() => {
    phone = reset_while_signed_in()
    for language in ["العربية", "English"] { phone.click(language) }
    expect consistently(1m, () => phone.is_visible("Your password has been set."))
    phone.visit("{phone.address()}#another-code")  // Any other address would load the page afresh.
    expect becomes_true(1m, () => asks_to_sign_in(phone))
  })
}

// ## A page in the background

test "a hidden page's title says when an offer comes and goes, and when the session ends"
    with scenarios, test_tabs {
  play(() => {
    (phone, samira) = (lined_up(listing_for("Omar")).0.open_tab("/"), steward())
    phone.hide()
    number = samira.send(Server.parties.add(party_of(2)))
    expect becomes_true(90s, () => phone.title() == "Your turn!")
    samira.send(Server.parties.remove(number))
    expect becomes_true(90s, () => phone.title() == "Next Felucca in Line")
    change_password_elsewhere("Omar")
    expect becomes_true(90s, () => phone.title() == "Sign in again")
  })
}

type Happening = party_comes_or_goes | hidden_or_shown | outage
type Afternoon = List<Happening> where it.size <= 6

test "on any screen, hidden or not, the title says whether it's the captain's turn" (
  screen: u8,
  afternoon: Afternoon,
) with scenarios, test_tabs {
  set_time_limit(2m)
  play(() => {
    ((omar, _), samira) = (lined_up(listing_for("Omar")), steward())
    phone = omar.open_tab(addresses[screen % addresses.size])
    usual_title = phone.title()
    var party: Int? = none, is_hidden = false
    for happening in afternoon + [:party_comes_or_goes] {
      match happening {
        :party_comes_or_goes => match party.take() {
          some(number) => samira.send(Server.parties.remove(number))
          none => party = samira.send(Server.parties.add(party_of(2)))
        }
        :hidden_or_shown => {
          is_hidden = not is_hidden
          if is_hidden { phone.hide() } else { phone.show() }
        }
        :outage => {
          phone.set_network(:offline, optional: true)
          wait(45s)
          phone.set_network(:ok)
        }
      }

      title: Text = if party is none { usual_title } else { "Your turn!" }
      expect becomes_true(90s, () => phone.title() == title)
    }

    change_password_elsewhere("Omar")
    expect becomes_true(90s, () => phone.title() == "Sign in again")
  })
}

shared type CountingBuzzer { buzzes: Int = 0 }

CountingBuzzer is Buzzer {
  fn buzz(edit self) { @buzzes += 1 }
}

test "a hidden page saves its one buzz until it's shown"
    with scenarios, test_tabs, Buzzer = CountingBuzzer {} {
  play(() => {
    phone = lined_up(listing_for("Omar")).0.open_tab("/")
    phone.hide()
    _ = steward().send(Server.parties.add(party_of(2)))
    expect becomes_true(90s, () => phone.title() == "Your turn!") and Buzzer.buzzes == 0
    for _ in 0..2 {
      phone.show()
      expect Buzzer.buzzes == 1
      phone.hide()
    }
  })
}
