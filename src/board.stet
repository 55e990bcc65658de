// The board, which anyone may read. Only a party's name and note depend on who is asking.
import server/backend { Now, User }
import ./access
import ./captains { Listing }
import ./dock { Dock, Offer, Party, Skip, Standing, Voyage }
import ./dock_rules
import ./events { Named }
import ./fit { Needs }
import ./guests { Guests }
import ./state { State }

// `position` is 1 at the front.
pub data ShownPlace {
  key turn: Int,
  position: Int,
  standing: Standing,
  listing: Listing,
  since: Moment,
  offered_party: Int?,
}

pub data ShownOffer { standing: Standing, captain_name: Text, boat_name: Text, made: Moment }

// If there's no offer, `skipped` says why each captain in the line can't take the party now.
pub data ShownParty {
  key number: Int,
  needs: Needs,
  arrived: Moment,
  guests: Guests?,
  offer: ShownOffer?,
  skipped: List<Skip>,
  declined_by: List<Named>,
}

pub data ShownVoyage {
  key party: Int,
  standing: Standing,
  captain_name: Text,
  boat_name: Text,
  needs: Needs,
  guests: Guests?,
  left: Moment,
  skipped: List<Skip>,
  may_call_off: Bool,
}

pub data Board { line: List<ShownPlace>, parties: List<ShownParty>, voyages: List<ShownVoyage> }

export query show(user: User?, db: State, now: Now) -> Board by anyone {
  // The board leaves nobody out, and has the order, the offers and the reasons that are saved.
  claim succeeds and shows_line(result.line, db.dock)
  claim succeeds
    and result.parties.size == db.dock.parties.size
    and every i, party in db.dock.parties { shows_party(result.parties[i], db.dock, party) }
  claim succeeds
    and result.voyages.size == db.dock.voyages.size
    and every i, voyage in db.dock.voyages { shows_voyage(result.voyages[i], voyage) }

  Board {
    line: shown_line(db.dock),
    parties: db.dock.parties.map(party => shown_party(db, user, party)),
    voyages: db.dock.voyages.map(voyage => shown_voyage(db, user, voyage, now)),
  }
}

fn shown_line(dock: Dock) -> List<ShownPlace> {
  var line = List<ShownPlace>()
  for index, place in dock.line {
    line.push(ShownPlace {
      turn: place.turn,
      position: index + 1,
      standing: dock.standing_of(place.captain.id),
      listing: place.captain.listing,
      since: place.since,
      offered_party: dock.party_offered_to(place.captain.id)?.number,
    })
  }

  line
}

fn shown_party(db: State, user: User?, party: Party) -> ShownParty {
  ShownParty {
    number: party.number,
    needs: party.needs,
    arrived: party.arrived,
    guests: shown_guests(db, user, party.number),
    offer: party.offers.first().map(offer => shown_offer(db.dock, offer)),
    skipped: party.offers.first()?.skipped else db.dock.search_for(party).1,
    declined_by: party.declined_by.filter_map(id => Named(try db.captains.get(id))),
  }
}

fn shown_offer(dock: Dock, offer: Offer) -> ShownOffer {
  listing = dock.holder_of(offer).listing
  ShownOffer {
    standing: dock.standing_of(offer.captain_id),
    captain_name: listing.captain_name,
    boat_name: listing.boat_name,
    made: offer.made,
  }
}

fn shown_voyage(db: State, user: User?, voyage: Voyage, now: Moment) -> ShownVoyage {
  captain = voyage.place.captain
  ShownVoyage {
    party: voyage.party,
    standing: db.dock.standing_of(captain.id),
    captain_name: captain.listing.captain_name,
    boat_name: captain.listing.boat_name,
    needs: voyage.needs,
    guests: shown_guests(db, user, voyage.party),
    left: voyage.left,
    skipped: voyage.offer.skipped,
    may_call_off: voyage.may_call_off(now),
  }
}

fn shown_guests(db: State, user: User?, number: Int) -> Guests? {
  access.guests(db, try user, number)
}

// ## What the claims mean

spec fn shows_line(shown: [ShownPlace], dock: Dock) -> Bool {
  shown.size == dock.line.size and every i, place in dock.line {
    shown[i].position == i + 1
      and shown[i].standing.captain_id == place.captain.id
      and shown[i].listing == place.captain.listing
  }
}

// After any change, `leaves_nobody_waiting` is true. So a party with no offer has a reason for
// every captain in the line.
spec fn shows_party(shown: ShownParty, dock: Dock, party: Party) -> Bool {
  if shown.number != party.number or shown.needs != party.needs { return false }
  offer = party.offers.first() else {
    return shown.offer is none
      and (any position in 0..=dock.line.size { dock.are_true_now(shown.skipped, position, party) })
      and if dock_rules.leaves_nobody_waiting(dock) { shown.skipped.size == dock.line.size }
  }

  shown.skipped == offer.skipped and any place in dock.line {
    place.captain.id == offer.captain_id
      and shown.offer?.standing
        == Standing { captain_id: offer.captain_id, whereabouts: :offered(offer.id) }
      and shown.offer?.captain_name == place.captain.listing.captain_name
      and shown.offer?.boat_name == place.captain.listing.boat_name
  }
}

spec fn shows_voyage(shown: ShownVoyage, voyage: Voyage) -> Bool {
  shown.party == voyage.party
    and shown.needs == voyage.needs
    and shown.captain_name == voyage.place.captain.listing.captain_name
    and shown.boat_name == voyage.place.captain.listing.boat_name
    and voyage.offer.skipped == shown.skipped
}
