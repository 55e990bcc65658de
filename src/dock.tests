import ./captains { Language, Trip }
import ./fit { Group }
import ./helpers { listing_for }

const noon = Moment.epoch()

fn captain(name: Str, seats: Int = 8, languages: List<Language> = [:english]) -> Captain {
  Captain { id: name, listing: listing_for(name, seats: seats, languages: languages) }
}

fn dock_with(captains: [Captain]) -> Dock {
  var dock = Dock()
  for one in captains { dock.join(one, noon) }
  dock
}

fn arrive(edit dock: Dock, people: Int, languages: List<Language> = []) {
  _ = dock.add_party(Needs { people, trip: :sunset, languages }, noon)
  dock.make_offers(noon)
}

fn names(dock: Dock) -> List<Text> { dock.line.map(place => place.captain.id) }

// Who holds each party's offer, or "" for nobody.
fn holders(dock: Dock) -> List<Text> {
  dock.parties.map(party => party.offers.map(it => it.captain_id).join(" "))
}

fn skips(party: Party) -> List<(Text, List<Reason>)> {
  party.offers[0].skipped.map(skip => (copy skip.captain_name, copy skip.reasons))
}

test "the first captain who fits is offered the party, and those ahead keep their places" {
  var dock = dock_with([
    captain("Omar", seats: 4, languages: [:french]),
    captain("Nour"),
    captain("Bakri", languages: [:french]),
    captain("Idris", languages: [:french]),
  ])
  arrive(edit dock, 6, [:french])
  expect holders(dock) == ["Bakri"]
  expect skips(dock.parties[0]) == [("Omar", [:too_few_seats(4)]), ("Nour", [:no_shared_language])]
  expect names(dock) == ["Omar", "Nour", "Bakri", "Idris"]
}

test "a captain who is answering one party is skipped for the next" {
  var dock = dock_with([captain("Omar"), captain("Nour")])
  for _ in 0..3 { arrive(edit dock, 2) }
  expect holders(dock) == ["Omar", "Nour", ""]
  expect skips(dock.parties[1]) == [("Omar", [:answering(1)])]
}

test "a party that nobody fits doesn't hold up the next, and is first when a boat comes" {
  var dock = dock_with([captain("Omar")])
  for people in [20, 2, 2] { arrive(edit dock, people) }
  expect holders(dock) == ["", "Omar", ""]

  dock.join(captain("Nour", seats: 20), noon)
  dock.make_offers(noon)
  expect holders(dock) == ["Nour", "Omar", ""]
}

test "when a captain leaves, their party goes to the next who fits" {
  var dock = dock_with([captain("Omar"), captain("Nour")])
  arrive(edit dock, 2)
  dock.leave("Omar")
  dock.make_offers(noon)
  expect holders(dock) == ["Nour"] and names(dock) == ["Nour"]
}

test "a party waits at an empty dock" {
  var dock = Dock()
  arrive(edit dock, 1)
  expect holders(dock) == [""] and dock.search_for(dock.parties[0]).1.is_empty()
}

test "a captain who declines goes to the back, and the party goes on from the front" {
  var dock = dock_with([captain("Omar", seats: 2), captain("Nour"), captain("Bakri")])
  arrive(edit dock, 4)
  dock.decline("Nour", noon)
  dock.make_offers(noon)
  expect names(dock) == ["Omar", "Bakri", "Nour"] and holders(dock) == ["Bakri"]
}

test "a party that everyone has declined waits until they're asked again" {
  var dock = dock_with([captain("Omar")])
  arrive(edit dock, 4)
  dock.decline("Omar", noon)
  dock.make_offers(noon)
  expect holders(dock) == [""] and dock.search_for(dock.parties[0]).1[0].reasons == [:declined]

  dock.ask_again(1)
  dock.make_offers(noon)
  expect holders(dock) == ["Omar"]
}

test "a captain who comes back from a trip is behind those who joined meanwhile" {
  var dock = dock_with([captain("Omar"), captain("Nour")])
  arrive(edit dock, 4)
  dock.accept("Omar", noon)
  expect names(dock) == ["Nour"] and dock.parties.is_empty()
  expect dock.join(captain("Omar"), noon) fails _

  dock.join(captain("Bakri"), noon)
  dock.come_back("Omar", noon + 1h)
  expect names(dock) == ["Nour", "Bakri", "Omar"] and dock.voyages.is_empty()
}

test "trips that are called off put their captains back in their old order" {
  var dock =
    dock_with([captain("Omar", seats: 2), captain("Nour"), captain("Bakri"), captain("Idris")])
  for name in ["Nour", "Bakri"] {
    arrive(edit dock, 4)
    dock.accept(name, noon)
  }

  expect dock.call_off("Nour", noon + 15m + 1ms) fails _
  for name in each(["Nour", "Bakri"], ["Bakri", "Nour"]) { dock.call_off(name, noon + 15m) }
  expect names(dock) == ["Omar", "Nour", "Bakri", "Idris"]
}

// ## Groups

fn coach(people: Int, smallest: Int = 2) -> Needs {
  Needs { people, trip: :sunset, group: Group { smallest_boatload: smallest } }
}

fn boatloads(party: Party) -> List<Text> { party.offers.map(it => "{it.captain_id} {it.people}") }
fn counts(party: Party) -> [Int; 4] { [party.sailed, party.offered(), party.waiting(), party.left] }

// Omar is offered 4, Nour 7 and Bakri 2.
fn dock_with_coach() -> Dock {
  var dock = dock_with([captain("Omar", seats: 4), captain("Nour"), captain("Bakri")])
  _ = dock.add_party(coach(13), noon)
  dock.make_offers(noon)
  dock
}

test "a group is shared among several captains at once, and none of them is skipped" {
  party = dock_with_coach().parties[0]
  expect boatloads(party) == ["Omar 4", "Nour 7", "Bakri 2"] and counts(party) == [0, 13, 0, 0]
  expect party.offers.all(offer => offer.skipped.is_empty())
}

test "a boatload that's given up is shared out afresh, and the open offers don't grow" {
  var dock = dock_with_coach()
  if each(true, false) { dock.decline("Nour", noon) } else { dock.leave("Nour") }
  dock.join(captain("Idris", seats: 6), noon)
  dock.make_offers(noon)
  expect boatloads(dock.parties[0]) == ["Omar 4", "Bakri 2", "Idris 5"]
  expect counts(dock.parties[0]) == [0, 11, 2, 0]
}

test "a group is on the dock until its last boatload sails, and one that's called off has left" {
  var dock = dock_with_coach()
  for name in ["Nour", "Omar"] { dock.accept(name, noon) }
  dock.call_off("Omar", noon)
  dock.make_offers(noon)
  expect counts(dock.parties[0]) == [7, 2, 0, 4] and names(dock) == ["Omar", "Bakri"]

  dock.accept("Bakri", noon)
  dock.call_off("Nour", noon)
  expect dock.parties.is_empty() and dock.has_party(1) and names(dock) == ["Omar", "Nour"]
}

test "a correction counts those who have sailed or left, and keeps a group that has begun a group" {
  var dock = dock_with_coach()
  dock.accept("Omar", noon)
  if each(true, false) { dock.call_off("Omar", noon) }
  before = copy dock
  for needs in [coach(3), coach(4), coach(5), coach(13, smallest: 10)] {
    expect dock.change_needs(1, needs) fails e and e.field == "needs.people"
  }

  expect dock.change_needs(1, Needs { people: 13, trip: :sunset }) fails e
    and e.field == "needs.group"
  expect dock == before

  dock.change_needs(1, coach(13, smallest: 9))
  expect dock.parties[0].waiting() == 9 and dock.voyages == before.voyages
}

// ## Stepping away

test "a captain who is away is skipped with every reason that's true, and moves up" {
  var dock = dock_with([captain("Omar"), captain("Nour", seats: 4), captain("Bakri")])
  dock.step_away("Nour", noon)
  for people in [2, 6, 2] { arrive(edit dock, people) }
  expect holders(dock) == ["Omar", "Bakri", ""]
  expect skips(dock.parties[1])
    == [("Omar", [:answering(1)]), ("Nour", [:too_few_seats(4), :stepped_away])]

  dock.accept("Omar", noon)
  expect names(dock) == ["Nour", "Bakri"] and dock.whereabouts_of("Nour") == :away(2, noon)
  dock.return_to_place("Nour")
  dock.make_offers(noon)
  expect holders(dock) == ["Bakri", "Nour"] and names(dock) == ["Nour", "Bakri"]
}

test "a captain can't step away from an offer or a boatload, but can once they've declined it" {
  var dock = dock_with([captain("Omar"), captain("Nour")])
  _ = dock.add_party(each(Needs { people: 2, trip: :sunset }, coach(20)), noon)
  dock.make_offers(noon)
  before = copy dock
  expect dock.step_away("Omar", noon) fails e and e.message.starts_with("Accept or decline")
  expect dock == before

  dock.decline("Omar", noon)
  dock.step_away("Omar", noon)
  expect names(dock) == ["Nour", "Omar"]
  expect dock.search_for(dock.parties[0]).1.all(it => it.reasons == [:declined, :stepped_away])
}

// ## The rules

// These reach inside the dock, to make changes that none of its methods would.
test "the rules notice a decline that costs nothing, or that's forgotten" {
  var before = dock_with([captain("Omar"), captain("Nour")])
  arrive(edit before, 2)
  var unmoved = copy before
  unmoved.record_decline("Omar")
  expect not dock_rules.sends_decliners_back(before, unmoved)
  expect not dock_rules.keeps_offers(before, unmoved)
  expect dock_rules.keeps_parties(before, unmoved) and not dock_rules.keeps_parties(unmoved, before)
}

test "the rules notice a boatload that changes size, and people who go without a boat" {
  before = dock_with_coach()
  var resized = copy before, thinned = copy before
  resized.parties[0].offers[1].people = 5
  expect not dock_rules.keeps_offers(before, resized)

  thinned.parties[0] = Party { ..before.parties[0], offers: [], left: 4 }
  expect not dock_rules.keeps_parties(before, thinned)
  expect not dock_rules.leaves_nobody_waiting(thinned)
}

test "the rules notice an offer that's dropped by stepping away" {
  var before = dock_with([captain("Omar"), captain("Nour")])
  arrive(edit before, 2)
  var dodged = copy before
  dodged.parties[0].offers = []
  dodged.line[0].away_since = noon
  expect not dock_rules.keeps_offers(before, dodged)
}
