// Whether a boat fits a party, and if it doesn't, why not.
import json { Json }
import ./captains { Headcount, Language, Listing, Trip }

// Any one of a party's languages will do, and if it names none, so will any captain.
pub type WantedLanguages = List<Language>
  where it.size <= Language.all.size, "Choose each language only once."

pub data Needs { people: Headcount, trip: Trip, languages: WantedLanguages = [] }

pub Needs is Json

// A form lists the languages in the order that they were ticked, which means nothing.
pub fn Needs.is_same_as(self, other: Needs) -> Bool {
  claim result
    == (@people == other.people
      and @trip == other.trip
      and every language: Language { @languages.has(language) == other.languages.has(language) })

  @people == other.people
    and @trip == other.trip
    and @languages.all(language => other.languages.has(language))
    and other.languages.all(language => @languages.has(language))
}

// Why a captain wasn't offered a party.
pub type Reason =
  | too_few_seats(seats: Int)
  | trip_not_offered
  | no_shared_language
  | answering(party: Int)
  | declined

pub Reason is Json

// What it means to fit, in the words of NOTES.md. Offers are made by `mismatches`,
// and the claims and rules hold them to this.
pub fn fits(listing: Listing, needs: Needs) -> Bool {
  needs.people <= listing.seats
    and listing.trips.has(needs.trip)
    and (needs.languages.is_empty()
      or needs.languages.any(language => listing.languages.has(language)))
}

pub fn mismatches(listing: Listing, needs: Needs) -> List<Reason> {
  claim result.is_empty() == fits(listing, needs)

  // Nobody is given a reason that isn't true, and none that's true is left out.
  claim every reason: Reason { result.has(reason) == is_mismatch(listing, needs, reason) }

  var reasons = List<Reason>()
  if listing.seats < needs.people { reasons.push(:too_few_seats(listing.seats)) }
  if not listing.trips.has(needs.trip) { reasons.push(:trip_not_offered) }
  shares_language = needs.languages.any(language => listing.languages.has(language))
  if not needs.languages.is_empty() and not shares_language { reasons.push(:no_shared_language) }
  reasons
}

pub spec fn is_mismatch(listing: Listing, needs: Needs, reason: Reason) -> Bool {
  match reason {
    :too_few_seats(seats) => seats == listing.seats and seats < needs.people
    :trip_not_offered => not listing.trips.has(needs.trip)
    :no_shared_language => not needs.languages.is_empty()
      and every language in needs.languages { not listing.languages.has(language) }
    :answering(_) | :declined => false
  }
}
