// What the logbook records. Names are copied in, so an entry still makes sense once a boat is gone.
import json { Json }
import time
import tzdata
import ../share/aswan
import ./captains { Captain, Listing }
import ./dock { Offer, Skip }
import ./fit { Needs }

// Captains may share a name, so it takes the boat's to say which is meant. `boat_name` is none only
// if an earlier release saved this.
pub data Named { id: Text, name: Text, boat_name: Text? = none }

pub Named is Json

pub fn Named.new(captain: Captain) -> Named {
  Named { id: captain.id, name: captain.listing.captain_name, boat_name: captain.listing.boat_name }
}

pub type Event =
  | joined(captain: Named)
  | went_ashore(captain: Named)
  | came_back(captain: Named)
  | arrived(party: Int, needs: Needs)
  | needs_changed(party: Int, needs: Needs)
  | asked_again(party: Int)
  | party_left(party: Int)
  | offered(captain: Named, party: Int, needs: Needs, skipped: List<Skip>)
  | accepted(captain: Named, party: Int, people: Int)
  | declined(captain: Named, party: Int)
  | called_off(captain: Named, party: Int)
  | listed(captain: Named, listing: Listing)
  | unlisted(captain: Named)
  | stepped_away(captain: Named)
  | returned_to_place(captain: Named)

pub Event is Json

// The people of a group whom an entry is about. A captain may carry several boatloads of one group,
// so it takes the offer's id to say which. Those who leave from the dock have none.
pub data Portion { people: Int, offer_id: Int? }

// This is none for an ordinary party.
pub fn portion_of(needs: Needs, offer: Offer) -> Portion? {
  if needs.group is none { return none }
  Portion { people: offer.people, offer_id: offer.id }
}

// `steward` is the name of the steward who did it, if one did.
pub data Entry { at: Moment, event: Event, steward: Text?, portion: Portion? = none }

pub fn Event.captain(self) -> Named? {
  match self {
    :joined(captain) | :went_ashore(captain) | :came_back(captain) => captain
    :offered(captain, _, _, _) | :accepted(captain, _, _) => captain
    :declined(captain, _) | :called_off(captain, _) => captain
    :listed(captain, _) | :unlisted(captain) => captain
    :stepped_away(captain) | :returned_to_place(captain) => captain
    :arrived(_, _) | :needs_changed(_, _) | :asked_again(_) | :party_left(_) => none
  }
}

pub fn Event.concerns(self, captain_id: Str) -> Bool {
  @captain()?.id == captain_id
    or (self is :offered(_, _, _, skipped) and skipped.any(skip => skip.captain_id == captain_id))
}

pub fn day_in_aswan(moment: Moment) -> time.Date {
  zone = tzdata.load(aswan.time_zone) else panic("Egypt's time zone is built in")
  zone.to_local(moment).date
}
