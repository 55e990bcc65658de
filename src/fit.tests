import ./helpers { listing_for }

test "a boat that's exactly full fits, and one more passenger doesn't" {
  boat = listing_for("Omar", seats: 6)
  expect mismatches(boat, Needs { people: 6, trip: :sunset }, 6).is_empty()
  expect mismatches(boat, Needs { people: 7, trip: :sunset }, 7) == [:too_few_seats(6)]
}

test "one shared language is enough" {
  boat = listing_for("Omar", languages: [:arabic, :french])
  wanting = Needs { people: 2, trip: :sunset, languages: [:german, :french] }
  expect mismatches(boat, wanting, 2).is_empty()
  expect mismatches(boat, Needs { ..wanting, languages: [:german] }, 2) == [:no_shared_language]
}

test "every reason is given" {
  needs = Needs { people: 9, trip: :sehel, languages: [:japanese] }
  expect mismatches(listing_for("Omar", seats: 8), needs, 9)
    == [:too_few_seats(8), :trip_not_offered, :no_shared_language]
}

test "a boatload is as large as it can be without leaving too few behind" {
  coach = Needs { people: 40, trip: :sunset, group: Group { smallest_boatload: 5 } }
  expect [0, 4, 5, 8, 9, 10, 12, 13, 40].map(waiting => boatload(8, coach, waiting) else 0)
    == [0, 0, 5, 8, 0, 5, 7, 8, 8]
  expect boatload(4, coach, 40) is none and boatload(5, coach, 40) == 5
}

test "an ordinary party's only boatload is all of it" (seats: Headcount, people: Headcount) {
  expect boatload(seats, Needs { people, trip: :sunset }, people)
    == if people <= seats { some(people) } else { none }
}
