// The line of captains, the parties that are waiting, and the boats that are out. Only this module
// and its parts can change those, and each method has to keep the claims below the type.
part dock_lemmas
part dock_moves
part dock_offers
part dock_parties
part dock_upgrades

import calls
import json { Json }
import server/store
import ./captains { Captain, Headcount }
import ./dock_rules
import ./fit { Needs, Reason, boatload, fits, is_boatload, is_mismatch, mismatches, suits }

// `turn` is like a number from a ticket machine, so no two places ever have the same one.
// `away_since` is none unless the captain has stepped away.
pub data Place { captain: Captain, turn: Int, since: Moment, away_since: Moment? = none }

pub fn Place.is_away(self) -> Bool { @away_since is not none }

// A captain who was passed over. The names are kept, since the reason outlasts their listing.
// `boat_name` is none only if an earlier release saved this.
pub data Skip {
  captain_id: Text,
  captain_name: Text,
  reasons: List<Reason>,
  boat_name: Text? = none,
}

pub Skip is Json

// `skipped` has everyone who was ahead of the captain when the offer was made, front first, apart
// from those who held another boatload of the same group.
pub data Offer { id: Int, captain_id: Text, people: Headcount, made: Moment, skipped: List<Skip> }

pub type Count = Int where 0 <= it <= 300

// `offers` has those that are open, oldest first. `sailed` and `left` count a group's people who
// are no longer on the dock.
pub data Party {
  number: Int,
  needs: Needs,
  arrived: Moment,
  offers: List<Offer> = [],
  declined_by: List<Text> = [],
  sailed: Count = 0,
  left: Count = 0,
}

pub fn Party.on_dock(self) -> Int { @needs.people - @sailed - @left }
pub fn Party.offered(self) -> Int { @offers.sum(offer => Int(offer.people)) }
pub fn Party.waiting(self) -> Int { @on_dock() - @offered() }

// A trip that's under way. `place` is the one that the captain gave up for it, and `needs` is
// what the party needed when they accepted the offer.
pub data Voyage { place: Place, party: Int, needs: Needs, offer: Offer, left: Moment }

pub type Dock {
  pub readonly line: List<Place> = [],
  pub readonly parties: List<Party> = [],   // in the order that they arrived
  pub readonly voyages: List<Voyage> = [],  // in the order that they left
  last_turn: Int = 0,
  last_party: Int = 0,
  last_offer: Int = 0,
}
  // Nobody has two places, and the line is in the order that its turns were given out.
  // allow(slow-guard): it's only tested as the server starts, on one dock's boats.
  claim every i in 0..@line.size {
    every j in 0..i {
      @line[j].captain.id != @line[i].captain.id and @line[j].turn < @line[i].turn
    }
  }
  claim every place in @line { place.turn <= @last_turn }
  // No two parties have the same number, and no two offers the same captain or the same id. The
  // logbook tells which offers are new by that id, and a captain's answer says which one it's for.
  // allow(slow-guard): it's only tested as the server starts, on one dock's parties.
  claim every i in 0..@parties.size {
    every j in 0..i {
      @parties[j].number < @parties[i].number and have_separate_offers(@parties[j], @parties[i])
    }
  }
  // allow(slow-guard): it's only tested as the server starts, on one dock's parties.
  claim every party in @parties {
    every i in 0..party.offers.size {
      every j in 0..i { are_separate(party.offers[j], party.offers[i]) }
    }
  }
  // allow(slow-guard): it's only tested as the server starts, on one dock's parties.
  claim every party in @parties {
    party.number <= @last_party and every offer in party.offers { offer.id <= @last_offer }
  }
  // Nobody is counted twice, and those who are waiting are enough for a boatload. A party is only
  // here while some of it is on the dock.
  // allow(slow-guard): it's only tested as the server starts, on one dock's parties.
  claim every party in @parties {
    party.needs.is_valid()
      and party.on_dock() > 0
      and (party.waiting() == 0 or party.waiting() >= party.needs.smallest_boatload())
  }
  // An ordinary party is never split, and is offered to one captain at a time.
  claim every party in @parties {
    party.needs.group is not none
      or (party.offers.size <= 1 and party.sailed == 0 and party.left == 0)
  }
  // Whoever holds an offer is in the line and isn't away, and has a boat that can carry it.
  // allow(slow-guard): it's only tested as the server starts, on one dock's boats.
  claim every party in @parties {
    every offer in party.offers {
      any place in @line { can_carry(place, offer, party.needs) }
    }
  }
  // A boat that's out has no place in the line, and carries one offer, which fits it.
  // allow(slow-guard): it's only tested as the server starts, on one dock's boats.
  claim every voyage in @voyages {
    voyage.place.turn <= @last_turn
      and can_carry(voyage.place, voyage.offer, voyage.needs)
      and every place in @line { are_distinct(place, voyage.place) }
  }
  // allow(slow-guard): it's only tested as the server starts, on one dock's boats.
  claim every i in 0..@voyages.size {
    every j in 0..i { are_distinct(@voyages[j].place, @voyages[i].place) }
  }
  // A party's name is kept under its number, so that is never given to another party.
  claim every voyage in @voyages { voyage.party <= @last_party }
  // Those who are out aren't also on the dock, and only a group is on more than one boat.
  // allow(slow-guard): it's only tested as the server starts, on one dock's boats.
  claim every party in @parties { people_out(@voyages, party.number) <= party.sailed }
  // allow(slow-guard): it's only tested as the server starts, on one dock's boats.
  claim every voyage in @voyages {
    voyage.needs.group is not none or every party in @parties { party.number != voyage.party }
  }
  // allow(slow-guard): it's only tested as the server starts, on one dock's boats.
  claim every i in 0..@voyages.size {
    every j in 0..i {
      @voyages[j].party != @voyages[i].party
        or (@voyages[j].needs.group is not none and @voyages[i].needs.group is not none)
    }
  }

pub Dock is store.Row

pub fn Dock.new() -> Dock { Dock {} }

fn are_distinct(a: Place, b: Place) -> Bool { a.captain.id != b.captain.id and a.turn != b.turn }

fn are_separate(a: Offer, b: Offer) -> Bool { a.captain_id != b.captain_id and a.id != b.id }

fn have_separate_offers(a: Party, b: Party) -> Bool {
  a.offers.all(one => b.offers.all(other => are_separate(one, other)))
}

fn can_carry(place: Place, offer: Offer, needs: Needs) -> Bool {
  captain = place.captain
  offer.captain_id == captain.id
    and not place.is_away()
    and needs.smallest_boatload() <= offer.people <= min(captain.listing.seats, needs.people)
    and suits(captain.listing, needs)
}

fn people_out(voyages: [Voyage], number: Int) -> Int {
  voyages.sum(voyage => if voyage.party == number { Int(voyage.offer.people) } else { 0 })
}

pub fn Party.is_offered_to(self, captain_id: Str) -> Bool {
  claim result == any offer in @offers { offer.captain_id == captain_id }

  @offers.any(offer => offer.captain_id == captain_id)
}

pub fn Party.offer_to(self, captain_id: Str) -> read Offer? {
  @offers.first_where(offer => offer.captain_id == captain_id)
}

pub fn Dock.is_in_line(self, captain_id: Str) -> Bool {
  @line.any(place => place.captain.id == captain_id)
}

pub fn Dock.is_sailing(self, captain_id: Str) -> Bool {
  @voyages.any(voyage => voyage.place.captain.id == captain_id)
}

pub fn Dock.party_offered_to(self, captain_id: Str) -> read Party? {
  @parties.first_where(party => party.is_offered_to(captain_id))
}

pub fn Dock.holder_of(self, offer: Offer) -> read Captain {
  place = @line.first_where(it => it.captain.id == offer.captain_id)
    else panic("whoever holds an offer is in the line")
  place.captain
}

// Whether the party is still the dock's business.
pub fn Dock.has_party(self, number: Int) -> Bool {
  @parties.any(party => party.number == number) or @voyages.any(voyage => voyage.party == number)
}

// Whether the captain has a reason to know who the party is.
pub fn Dock.is_serving(self, captain_id: Str, number: Int) -> Bool {
  @parties.any(party => party.number == number and party.is_offered_to(captain_id))
    or @voyages.any(voyage => voyage.party == number and voyage.place.captain.id == captain_id)
}

// An offer never changes, and its id is never used again. So a captain whose whereabouts are the
// same as before is deciding on the same thing. `since` tells one absence from the next.
pub type Whereabouts =
  | ashore
  | in_line(turn: Int)
  | away(turn: Int, since: Moment)
  | offered(offer_id: Int)
  | sailing(offer_id: Int)

pub data Standing { captain_id: Text, whereabouts: Whereabouts }

pub fn Dock.whereabouts_of(self, captain_id: Str) -> Whereabouts {
  if @party_offered_to(captain_id)?.offer_to(captain_id) is some(offer) {
    return :offered(offer.id)
  }

  voyage = @voyages.first_where(it => it.place.captain.id == captain_id)
  if voyage is some(found) { return :sailing(found.offer.id) }
  place = @line.first_where(it => it.captain.id == captain_id) else return :ashore
  if place.away_since is some(since) { return :away(place.turn, since) }
  :in_line(place.turn)
}

pub fn Dock.standing_of(self, captain_id: Str) -> Standing {
  Standing { captain_id, whereabouts: @whereabouts_of(captain_id) }
}
