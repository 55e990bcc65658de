// Whether a boat fits a party, and if it doesn't, why not.
import calls
import json { Json }
import ./captains { Headcount, Language, Listing, Trip }

// Any one of a party's languages will do, and if it names none, so will any captain.
pub type WantedLanguages = List<Language>
  where it.size <= Language.all.size, "Choose each language only once."

pub type PartySize = Int
  where 1 <= it <= 300, "Enter a number from 1 to 99, or from 2 to 300 for a group."

// A group is a party that may be split among boats.
pub data Group { smallest_boatload: Headcount = 2 }

pub data Needs {
  people: PartySize,
  trip: Trip,
  languages: WantedLanguages = [],
  group: Group? = none,
}

pub Needs is Json

// An ordinary party is never split, so its smallest boatload is all of it.
pub fn Needs.smallest_boatload(self) -> PartySize { @group?.smallest_boatload else @people }

pub fn Needs.is_valid(self) -> Bool {
  group = @group else return @people <= 99
  2 <= @people and group.smallest_boatload <= @people
}

// These are the limits that depend on another field. The types have the rest.
pub fn Needs.check(self) {
  claim succeeds == @is_valid()

  group = @group else {
    if @people <= 99 { return }
    fail calls.invalid("A party of more than 99 has to be a group.", field: "needs.people")
  }

  if @people < 2 {
    fail calls.invalid("A group has at least 2 people.", field: "needs.people")
  }

  if group.smallest_boatload > @people {
    fail calls.invalid(
      "The smallest boatload can't be more than the group.",
      field: "needs.group.smallest_boatload",
    )
  }
}

// A form lists the languages in the order that they were ticked, which means nothing.
pub fn Needs.is_same_as(self, other: Needs) -> Bool {
  claim result
    == (@people == other.people
      and @group == other.group
      and @trip == other.trip
      and every language: Language { @languages.has(language) == other.languages.has(language) })

  @people == other.people
    and @group == other.group
    and @trip == other.trip
    and @languages.all(language => other.languages.has(language))
    and other.languages.all(language => @languages.has(language))
}

// Why a captain wasn't offered a party.
pub type Reason =
  | too_few_seats(seats: Int)
  | trip_not_offered
  | no_shared_language
  | answering(party: Int)
  | declined
  | stepped_away

pub Reason is Json

// How many of the `waiting` people a boat is offered, or none if it has no room for a boatload.
pub fn boatload(seats: Headcount, needs: Needs, waiting: Int) -> Headcount? {
  claim result is not some(people) or is_boatload(people, seats, needs, waiting)
  claim every people: Int {
    not is_boatload(people, seats, needs, waiting) or (result is some(most) and people <= most)
  }

  claim (result is not none) == has_room(seats, needs, waiting)

  smallest = needs.smallest_boatload()
  people = if waiting <= seats { waiting } else { min(seats, waiting - smallest) }
  if people < smallest { return none }
  people
}

pub spec fn is_boatload(people: Int, seats: Int, needs: Needs, waiting: Int) -> Bool {
  smallest = needs.smallest_boatload()
  smallest <= people <= seats and (people == waiting or waiting - people >= smallest)
}

// The boat can take all who are waiting, or one smallest boatload while leaving another.
pub fn has_room(seats: Int, needs: Needs, waiting: Int) -> Bool {
  smallest = needs.smallest_boatload()
  smallest <= waiting <= seats or (smallest <= seats and 2 * smallest <= waiting)
}

// What it means to fit, in the words of NOTES.md. Offers are made by `mismatches`,
// and the claims and rules hold them to this.
pub fn fits(listing: Listing, needs: Needs, waiting: Int) -> Bool {
  has_room(listing.seats, needs, waiting) and suits(listing, needs)
}

pub fn suits(listing: Listing, needs: Needs) -> Bool {
  listing.trips.has(needs.trip)
    and (needs.languages.is_empty()
      or needs.languages.any(language => listing.languages.has(language)))
}

pub fn mismatches(listing: Listing, needs: Needs, waiting: Int) -> List<Reason> {
  claim result.is_empty() == fits(listing, needs, waiting)

  // Nobody is given a reason that isn't true, and none that's true is left out.
  claim every reason: Reason {
    result.has(reason) == is_mismatch(listing, needs, waiting, reason)
  }

  var reasons = List<Reason>()
  if boatload(listing.seats, needs, waiting) is none { reasons.push(:too_few_seats(listing.seats)) }
  if not listing.trips.has(needs.trip) { reasons.push(:trip_not_offered) }
  shares_language = needs.languages.any(language => listing.languages.has(language))
  if not needs.languages.is_empty() and not shares_language { reasons.push(:no_shared_language) }
  reasons
}

pub spec fn is_mismatch(listing: Listing, needs: Needs, waiting: Int, reason: Reason) -> Bool {
  match reason {
    :too_few_seats(seats) => seats == listing.seats and not has_room(seats, needs, waiting)
    :trip_not_offered => not listing.trips.has(needs.trip)
    :no_shared_language => not needs.languages.is_empty()
      and every language in needs.languages { not listing.languages.has(language) }
    :answering(_) | :declined | :stepped_away => false
  }
}
