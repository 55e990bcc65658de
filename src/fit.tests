import ./fleet { listing_for }

test "a boat that's exactly full fits, and one more passenger doesn't" {
  boat = listing_for("Omar", seats: 6)
  expect mismatches(boat, Needs { people: 6, trip: :sunset }).is_empty()
  expect mismatches(boat, Needs { people: 7, trip: :sunset }) == [:too_few_seats(6)]
}

test "one shared language is enough" {
  boat = listing_for("Omar", languages: [:arabic, :french])
  wanting = Needs { people: 2, trip: :sunset, languages: [:german, :french] }
  expect mismatches(boat, wanting).is_empty()
  expect mismatches(boat, Needs { ..wanting, languages: [:german] }) == [:no_shared_language]
}

test "every reason is given" {
  needs = Needs { people: 9, trip: :sehel, languages: [:japanese] }
  expect mismatches(listing_for("Omar", seats: 8), needs)
    == [:too_few_seats(8), :trip_not_offered, :no_shared_language]
}
