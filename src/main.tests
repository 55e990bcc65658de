// Scenes run the real main on a simulated network, disk and clock.
import calls { Seen }
import test_tabs { css, open_tab }
import server/scenarios { TestClient, wait }
import ./captains { Language, Listing, Trip }
import ./fleet
import ./helpers {
  first_offer, first_trip, line_up, lined_up, listing_for, party_of, sign_in_by_form, signed_in,
  steward, waiting,
}
import ./line
import ./parties

// Starts the server and runs a scene. Put any settings that the server needs here, as in "LIMIT=5".
pub fn play(scene: fn()) {
  settings: [Str] = [
    "ADMIN_EMAIL=admin@example.com",
    "ADMIN_PASSWORD=a-password",
    "SMTP={scenarios.mail_relay_address("smtp")}",
    "MAIL_FROM=app@example.com",
    "SITE_URL=https://app.example",
  ]

  scenarios.run(main, settings: settings, scene)
}

const near: List<Trip> = [:short_sail, :sunset, :elephantine, :botanical_garden]

// The captains of `busy_afternoon`.
table Regular | captain: Str | boat: Str | seats: Int | languages: List<Language>
    | trips: List<Trip> {
  omar    | "Omar"         | "Lotus"         | 4  | [:arabic, :english]                     | near
  nour    | "Nour Eldin"   | "Nubian Moon"   | 10 | [:arabic, :nubian, :english]            | near + [:nubian_village]
  idris   | "Idris Saleh"  | "Ibis"          | 8  | [:arabic, :nubian]                      | [:short_sail, :west_bank, :sehel]
  mahmoud | "Mahmoud Awad" | "Bob Marley"    | 14 | [:arabic, :english, :german]            | near + [:overnight]
  bakri   | "Bakri"        | "Nefertari"     | 12 | [:arabic, :english, :french]            | near
  hamdi   | "Hamdi Osman"  | "Amun Ra"       | 9  | [:arabic, :english, :spanish, :italian] | near
  yasser  | "Yasser Gamal" | "Golden Falcon" | 16 | [:arabic, :english, :russian]           | near + [:sehel]
  abdou   | "Abdou Fathy"  | "Gharb Soheil"  | 6  | [:arabic, :nubian, :english]            | [:nubian_village]
}

fn Regular.listing(self) -> Listing {
  listing_for(@captain, boat: @boat, seats: @seats, languages: @languages, trips: @trips)
}

// An afternoon with a bit of everything, to test or to look at with `stet eval`. It returns the
// steward, a captain who holds an offer, and one who is waiting.
pub fn busy_afternoon() -> (TestClient, TestClient, TestClient) {
  samira = steward()
  (omar, _) = lined_up(Regular.omar.listing())
  for regular in [Regular.nour, :idris, :mahmoud] {
    wait(7m)
    line_up(samira, [regular.listing()])
  }

  (bakri, _) = lined_up(Regular.bakri.listing())
  for regular in [Regular.hamdi, :yasser, :abdou] {
    wait(4m)
    line_up(samira, [regular.listing()])
  }

  _ = samira.send(Server.parties.add(party_of(6, [:english], trip: :nubian_village)))
  samira.send(Server.line.accept(first_offer(samira)))
  wait(9m)
  _ = samira.send(Server.parties.add(party_of(7, [:french, :german])))
  samira.send(Server.line.decline(first_offer(samira)))
  _ = samira.send(Server.parties.add(party_of(3, [:japanese], trip: :elephantine)))
  wait(2m)
  (samira, bakri, omar)
}

test "the example in README.md runs as shown" with scenarios, test_tabs {
  play(() => {
    tab = open_tab("/")
    tab.click("Sign in")
    sign_in_by_form(tab, "admin", "a-password")
    tab.click("Fleet")
    for (captain, boat, seats) in [("Ali", "Lotus", "4"), ("Bakri", "Ibis", "12")] {
      tab.click("Add a captain")
      tab.type("Captain's name", captain)
      tab.type("Boat's name", boat)
      tab.type("Passenger limit", seats)
      for label in ["Arabic", "Sunset sail", "List the boat"] { tab.click(label) }
    }

    for name in ["Ali (Lotus)", "Bakri (Ibis)"] { tab.click("Put {name} in the line") }
    tab.click("Board")
    tab.click("New party")
    tab.type("How many people", "6")
    tab.click("Sunset sail")
    tab.click("Find a boat")
    expect tab.texts(css(".party :is(strong, .skips li)"))
      == ["Offered to Bakri", "Ali (Lotus): only 4 seats"]

    tab.click(css("button", text: "Accepts"))
    tab.click("Yes, accept")
    expect tab.texts(css("#voyages :is(strong, .facts)"))
      == ["Bakri", "Party 1 6 people Sunset sail"]
    expect tab.is_visible("Ali (Lotus) is first in line")
  })
}

// An address's path, each parameter but the language, and its fragment.
fn parts_of(address: Str) -> (Text, List<Text>, Text?) {
  (location, fragment) = address.cut('#')
  (path, query) = location.cut('?')
  parameters = (query else "").split('&').list().map(it => Text(it))
  (
    path,
    parameters.filter(it => it != "" and not it.starts_with("lang=")),
    fragment.map(it => Text(it)),
  )
}

// A screen's address may hold a mailed code, a day, a captain or a page of entries.
test "changing the language changes nothing else, on any screen" with scenarios, test_tabs {
  play(() => {
    path = each("/", "/fleet", "/people", "/account", "/logbook", "/reset", "/forgot-password")
    address: Text = "{path}{each("", "?day=2027-02-01&captain=a&before=b")}{each("", "#a-code")}"
    tab = signed_in("admin").open_tab(address)
    in_english = tab.texts(css("main"))
    for (label, direction) in [("العربية", "rtl"), ("English", "ltr")] {
      tab.click(label)
      expect tab.attribute(css("html"), "dir") == direction
      expect parts_of(tab.address()) == parts_of(address)
    }

    expect tab.texts(css("main")) == in_english
  })
}

// ## Old data

// Starts the server on the files that an earlier release saved, and gives the scene their admin.
fn play_on(files: [(Str, [u8])], admin_name: Str, scene: fn(TestClient)) {
  settings: [Str] = ["ADMIN_EMAIL={admin_name}@example.com", "ADMIN_PASSWORD=a-password"]
  scenarios.run(main, autostart: false, settings: settings, () => {
    for (name, contents) in files { scenarios.write_file("data/{name}", contents) }
    scenarios.start([])
    scene(signed_in(admin_name))
  })
}

// These were saved on 8 January 2027 by the last release that kept no boat's name with a skip or an
// entry, and that took any name. Don't make them again with a later one. The Ibis has declined
// party 1, and the Amun has carried it. Party 2 is offered to the Horus, whose captain's name is
// U+200F.
const old_data = embed "../test/old_data/"

test "an earlier release's data opens, and a captain with no proper name can go on working"
    with scenarios, test_tabs {
  play_on(old_data, "mona", mona => {
    desk = mona.open_tab("/")
    expect desk.texts(css("#line .muted")) == ["Lotus", "Horus", "Ibis", "Amun"]
    expect desk.texts(css(".band small bdi")) == ["Horus"]
    expect desk.texts(css(".skips li")) == ["Mahmoud: only 4 seats"]

    desk.visit("/logbook?day=2027-01-08")
    (entries, totals) = (desk.texts(css(".entries li")), desk.texts(css("#shares tbody tr")))
    expect desk.is_visible("Mahmoud declined party 1, and went to the back")
    expect desk.is_visible("The listing of Mahmoud (Ibis) was saved")
    expect desk.texts(css(".stats dd")) == ["2", "1", "6", "0"]
    expect totals == ["Mahmoud 1 6 0 0", "Mahmoud 0 0 2 0", "Mahmoud 0 0 0 1", "\u{200f} 0 0 0 0"]

    // The Horus takes the old offer, and then a new one.
    for _ in 0..2 {
      expect waiting(mona)[0].offer?.boat_name == "Horus"
      mona.send(Server.line.accept(first_offer(mona)))
      mona.send(Server.line.come_back(first_trip(mona)))
      _ = mona.send(Server.parties.add(party_of(12)))
    }

    mona.send(Server.line.leave(first_offer(mona)))
    desk.click("Fleet")
    desk.click("Manage Horus")
    desk.click("Edit the listing")
    desk.type("Passenger limit", "9")
    desk.click("Save")
    expect desk.texts(css(".field-error")) == ["A name needs at least one letter or digit."]
    expect desk.attribute("Captain's name", "aria-invalid") == "true"
    desk.type("Captain's name", "Nour")
    desk.click("Save")
    expect desk.texts(css("tbody tr", showing: "Horus"))[0].starts_with("Nour Horus 9")

    desk.visit("/logbook?day=2027-01-08")
    expect desk.texts(css(".entries li")) == entries
    expect desk.texts(css("#shares tbody tr")) == totals
  })
}

// These were saved on 8 January 2027 by the last release that had no groups, and the figures below
// are the ones that it showed. Party 1's trip was called off, party 2 is out, party 3 has left,
// party 4 has an offer, and party 5 is waiting.
const before_groups = embed "../test/before_groups/"

test "data from before there were groups gives the same board and totals"
    with scenarios, test_tabs {
  play_on(before_groups, "admin", admin => {
    desk = admin.open_tab("/")
    expect desk.texts(css("#line strong")) == ["Ali", "Nour", "Bakri"]
    expect desk.texts(css("#parties :is(h3, .needs, .guests, .band strong, .skips li)")) == [
      "Party 4",
      "7 people Sunset sail Any language",
      "Tanaka",
      "Offered to Nour",
      "Ali (Lotus): only 4 seats",
      "Party 5",
      "30 people Sunset sail Any language",
      "Okafor",
      "Ali (Lotus): only 4 seats",
      "Nour (Horus): only 10 seats, busy answering party 4",
      "Bakri (Ibis): only 12 seats",
    ]
    expect desk.texts(css("#voyages :is(strong, .facts span, .guests, .skips li)"))
      == ["Hassan", "Party 2", "6 people", "Sunset sail", "Dubois", "Ali (Lotus): only 4 seats"]

    // The old offer is taken, and the old trip ends.
    admin.send(Server.line.accept(first_offer(admin)))
    admin.send(Server.line.come_back(first_trip(admin)))
    desk.reload()
    expect desk.texts(css("#voyages .facts span")) == ["Party 4", "7 people", "Sunset sail"]

    desk.visit("/logbook?day=2027-01-08")
    expect desk.is_visible("Party 1 never sailed, so Bakri (Ibis) got their place back")
    expect desk.is_visible("Party 3 left without a boat")
    expect desk.texts(css(".stats dd")) == ["5", "1", "6", "2"]
    expect desk.texts(css("#shares tbody tr")) == [
      "Hassan (Amun) 1 6 0 0",
      "Ali (Lotus) 0 0 3 0",
      "Bakri (Ibis) 0 0 0 1",
      "Nour (Horus) 0 0 0 0",
    ]
  })
}

// These were saved on 9 January 2027 by the last release in which nobody could step away, and the
// figures below are the ones that it showed. Bakri declined party 1, and Hassan is out with it.
// Group 2 has one boatload out, two that are open, and some people waiting.
const before_away = embed "../test/before_away/"

test "data from before captains could step away gives the same board and totals"
    with scenarios, test_tabs {
  play_on(before_away, "mona", mona => {
    desk = mona.open_tab("/")
    expect desk.texts(css("#line :is(strong, .badge)"))
      == ["Ali", "Salah", "Offered 6 people of group 2", "Bakri", "Offered 12 people of group 2"]
    expect desk.count(css(".away")) == 0
    expect desk.texts(css(".headcounts dd")) == ["10", "18", "12", "0"]
    expect desk.texts(css("#parties :is(.guests, .skips li)"))
      == ["Tanaka", "Ali (Lotus): only 4 seats"]
    expect desk.texts(css("#voyages :is(strong, .facts, .guests)")) == [
      "Hassan", "Party 1 6 people Sunset sail", "Dubois",
      "Nour", "10 people of group 2 Sunset sail", "Tanaka",
    ]

    desk.visit("/logbook?day=2027-01-09")
    expect desk.count(css(".entries > li")) == 20
    expect desk.texts(css(".stats dd")) == ["2", "2", "16", "0"]
    expect desk.texts(css("#shares tbody tr")) == [
      "Hassan (Amun) 1 6 0 0",
      "Nour (Horus) 1 10 0 0",
      "Ali (Lotus) 0 0 2 0",
      "Bakri (Ibis) 0 0 0 1",
      "Salah (Karnak) 0 0 0 0",
    ]
  })
}

// These were saved on 9 January 2027 by the last release that told these three boats' names apart.
const twin_boats = embed "../test/twin_boats/"

test "boats whose names no longer pass go on working, until their listings are edited"
    with scenarios, test_tabs {
  play_on(twin_boats, "admin", admin => {
    for name in ["Amun", "Amun!", "\u{202e}numA"] {
      _ = admin.send(Server.parties.add(party_of(2)))
      expect waiting(admin)[0].offer?.boat_name == name
      admin.send(Server.line.accept(first_offer(admin)))
      admin.send(Server.line.come_back(first_trip(admin)))
    }

    places = admin.send(Server.board.show()).line
    expect places.map(place => place.listing.captain_name) == ["Ali", "Bakri", "Hassan"]
    place = places[each(1, 2)]
    admin.send(Server.line.leave(Seen.of(place.standing)))
    desk = admin.open_tab("/fleet")
    desk.click(css("tbody [aria-haspopup]"))
    desk.click("Edit the listing")
    desk.type("Passenger limit", "9")
    desk.click("Save")
    expect desk.count(css("dialog [aria-invalid=true]")) == 1
    expect desk.attribute("Boat's name", "aria-invalid") == "true"
    expect admin.send(Server.fleet.list()).all(captain => captain.listing.seats == 8)

    desk.type("Boat's name", "Horus")
    desk.click("Save")
    row = desk.texts(css("tbody tr", showing: "Horus"))[0]
    expect row.starts_with("{place.listing.captain_name} Horus 9")
  })
}
