// What several files of tests share. `play`, which runs a scene, is in main.tests beside `main`.
//
// `Server.FILE.NAME(…)` makes the call that the page would. A client's `send` sends it and returns
// the result, or fails as it would on the page. `post_call` returns the whole reply.
import calls { Seen }
import test_tabs { BrowserTab, css, open_tab }
import server/scenarios {
  Checkpoint, Reply, TestClient, anonymous, as_user, becomes_true, checkpoint, last_as_reply,
}
import ../share/joining { anyone_may_join }
import ./account
import ./board { ShownParty }
import ./captains { Language, Listing, Trip }
import ./dock { Standing }
import ./fit { Group, Needs }
import ./fleet
import ./guests { Guests }
import ./line
import ./parties { PartyDetails }
import ./people
import ./reset
import ./roles { Role }
import ../site/src/offer_alert { Buzzer }

// ## People

// The settings in `play` add an admin, who is `signed_in("admin")`.
pub fn signed_in(name: Str) -> TestClient {
  signing_in = Server.account.sign_in("{name}@example.com", "a-password")
  as_user(name).with_login(anonymous().post_call(signing_in))
}

// Returns someone whom the admin has invited, and their account's id.
pub fn invited(name: Str, role: Role = :captain) -> (TestClient, Text) {
  (admin, since) = (signed_in("admin"), checkpoint())
  admin.send(Server.people.invite(name, "{name.lower_ascii()}@example.com", role))
  anonymous().send(Server.reset.set_password(mailed_code(name, since), "a-password"))
  (signed_in(name), id_of(admin, name))
}

pub fn steward() -> TestClient { invited("Samira", :steward).0 }

// Returns a newcomer who has created their own account.
pub fn joined(name: Str) -> TestClient {
  if not anyone_may_join { return invited(name).0 }
  since = checkpoint()
  _ = post_join(name, none)
  as_user(name).with_login(post_join(name, mailed_code(name, since)))
}

pub fn post_join(name: Str, code: Text?) -> Reply {
  anonymous().post_call(Server.account.join(name, "{name}@example.com", "a-password", code))
}

// Returns the code in the newest mail to them, which starts with that or with a link that ends in
// it.
pub fn mailed_code(name: Str, since: Checkpoint) -> Text {
  to_them: Text = "MAIL {name.lower_ascii()}@example.com"
  expect becomes_true(20s, () => not since.outgoing_calls(to_them).is_empty())
  line = copy last_as_reply(since.outgoing_calls(to_them)).body.lines()[0]
  Text(line.cut('#').1 else line)
}

pub fn id_of(staff: TestClient, name: Str) -> Text {
  everyone = staff.send(Server.people.list())
  copy (everyone.first_where(it => it.email.equals_no_case_ascii("{name}@example.com"))
    else panic("not listed")).id
}

pub fn sign_in_by_form(tab: BrowserTab, name: Str, password: Str) {
  tab.type("Email", "{name}@example.com")
  tab.type("Password", password)
  tab.click("Sign in")
}

// ## Boats

// The boat is named after its captain, unless `boat` gives it a name.
pub fn listing_for(
  name: Str,
  boat: Text? = none,
  seats: Int = 8,
  languages: List<Language> = [:arabic, :english],
  trips: List<Trip> = [:short_sail, :sunset],
) -> Listing {
  Listing { captain_name: name, boat_name: boat else "{name}'s Star", seats, languages, trips }
}

// Returns a captain who has listed this boat, and their id.
pub fn listed(listing: Listing) -> (TestClient, Text) {
  (captain, id) = invited(listing.captain_name)
  captain.send(Server.fleet.add_mine(listing))
  (captain, id)
}

// Returns a captain who has joined the line with this boat, and their id.
pub fn lined_up(listing: Listing) -> (TestClient, Text) {
  (captain, id) = listed(listing)
  captain.send(Server.line.join(id))
  (captain, id)
}

// The steward lists these boats and puts them in the line.
pub fn line_up(samira: TestClient, listings: [Listing]) {
  for listing in listings {
    samira.send(Server.line.join(samira.send(Server.fleet.add(listing))))
  }
}

// Six captains who have phones, and Samira the steward.
pub data Crew {
  ali: TestClient,
  bakri: TestClient,
  omar: TestClient,
  hassan: TestClient,
  nour: TestClient,
  salah: TestClient,
  samira: TestClient,
}

// They join the line in this order, unless they're `ashore`. All but Omar offer the sunset sail.
pub fn Crew.new(ashore: [Str] = []) -> Crew {
  Crew {
    ali: crew_member(listing_for("Ali", seats: 4), ashore),
    bakri: crew_member(listing_for("Bakri", seats: 12), ashore),
    omar: crew_member(listing_for("Omar", seats: 10, trips: [:short_sail]), ashore),
    hassan: crew_member(listing_for("Hassan", seats: 8), ashore),
    nour: crew_member(listing_for("Nour", seats: 10), ashore),
    salah: crew_member(listing_for("Salah", seats: 6), ashore),
    samira: steward(),
  }
}

fn crew_member(listing: Listing, ashore: [Str]) -> TestClient {
  if ashore.has(listing.captain_name) { listed(listing).0 } else { lined_up(listing).0 }
}

// The steward enters an ordinary party.
pub fn Crew.enter_party(self, people: Int) {
  _ = @samira.send(Server.parties.add(party_of(people)))
}

// ## Parties

pub fn party_of(people: Int, languages: List<Language> = [], trip: Trip = :sunset) -> PartyDetails {
  PartyDetails {
    guests: Guests { name: "Dubois", note: "One uses a wheelchair" },
    needs: Needs { people, trip, languages },
  }
}

pub fn group_of(people: Int, smallest: Int = 2) -> PartyDetails {
  var details = party_of(people)
  details.needs.group = Group { smallest_boatload: smallest }
  details
}

// ## Reading the board

pub fn names_in_line() -> List<Text> {
  anonymous().send(Server.board.show()).line.map(place => place.listing.captain_name)
}

pub fn waiting(viewer: TestClient) -> List<ShownParty> { viewer.send(Server.board.show()).parties }

// Who holds each waiting party's offer, or "" for nobody.
pub fn holders() -> List<Text> {
  waiting(anonymous()).map(party => party.offer?.captain_name else "")
}

// What a visitor reads on the board.
pub fn shown(selector: Str) -> List<Text> {
  screen = open_tab("/", browser: "dock")
  texts = screen.texts(css(selector))
  screen.close()
  texts
}

// What the captain's own screen would pass to a move.
pub fn standing(captain: TestClient) -> Seen<Standing> {
  Seen.of(captain.send(Server.line.my_standing()) else panic("they have no boat"))
}

// What a steward's screen would pass, to answer for the first party's captain.
pub fn first_offer(viewer: TestClient) -> Seen<Standing> {
  Seen.of(waiting(viewer)[0].offer?.standing else panic("there's no offer"))
}

// The same, for the boat that has been out longest.
pub fn first_trip(viewer: TestClient) -> Seen<Standing> {
  Seen.of(viewer.send(Server.board.show()).voyages[0].standing)
}

// ## The page

// A file whose scenes open a captain's page needs `with Buzzer = QuietBuzzer {}`.
pub data QuietBuzzer {}

pub QuietBuzzer is Buzzer {
  fn buzz(self) {}
}
