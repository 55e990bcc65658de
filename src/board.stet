// The board, which anyone may read. Only a party's name and note depend on who is asking.
import server/backend { Now, User }
import ./access
import ./captains { Headcount, Listing }
import ./dock { Dock, Offer, Party, Skip, Standing, Voyage }
import ./dock_rules
import ./events { Named }
import ./fit { Needs }
import ./guests { Guests }
import ./state { State }

// `position` is 1 at the front. `boatload` is how many they're offered, if the party is a group.
pub data ShownPlace {
  key turn: Int,
  position: Int,
  standing: Standing,
  listing: Listing,
  since: Moment,
  away_since: Moment?,
  offered_party: Int?,
  boatload: Int?,
}

pub data ShownOffer {
  standing: Standing,
  captain_name: Text,
  boat_name: Text,
  people: Headcount,
  made: Moment,
}

// `unable` says why each captain who holds no boatload can't take those who are waiting, if any
// are.
pub data ShownGroup {
  sailed: Int,
  offered: Int,
  waiting: Int,
  left: Int,
  boatloads: List<ShownOffer>,
  unable: List<Skip>,
}

// If there's no offer, `skipped` says why each captain in the line can't take the party now. A
// group's offers are in `group`, and its `skipped` has those who were skipped for any of them.
pub data ShownParty {
  key number: Int,
  needs: Needs,
  arrived: Moment,
  guests: Guests?,
  offer: ShownOffer?,
  skipped: List<Skip>,
  declined_by: List<Named>,
  group: ShownGroup?,
}

pub data ShownVoyage {
  key offer_id: Int,
  party: Int,
  people: Headcount,
  standing: Standing,
  captain_name: Text,
  boat_name: Text,
  needs: Needs,
  guests: Guests?,
  left: Moment,
  skipped: List<Skip>,
  may_call_off: Bool,
}

pub data Board { line: List<ShownPlace>, parties: List<ShownParty>, voyages: List<ShownVoyage> }

export query show(user: User?, db: State, now: Now) -> Board by anyone {
  // The board leaves nobody out, and has the order, the offers and the reasons that are saved.
  claim succeeds and shows_line(result.line, db.dock)
  claim succeeds
    and result.parties.size == db.dock.parties.size
    and every i, party in db.dock.parties { shows_party(result.parties[i], db.dock, party) }
  claim succeeds
    and result.voyages.size == db.dock.voyages.size
    and every i, voyage in db.dock.voyages { shows_voyage(result.voyages[i], voyage) }

  Board {
    line: shown_line(db.dock),
    parties: db.dock.parties.map(party => shown_party(db, user, party)),
    voyages: db.dock.voyages.map(voyage => shown_voyage(db, user, voyage, now)),
  }
}

fn shown_line(dock: Dock) -> List<ShownPlace> {
  var line = List<ShownPlace>()
  for index, place in dock.line {
    party = dock.party_offered_to(place.captain.id)
    line.push(ShownPlace {
      turn: place.turn,
      position: index + 1,
      standing: dock.standing_of(place.captain.id),
      listing: place.captain.listing,
      since: place.since,
      away_since: place.away_since,
      offered_party: party?.number,
      boatload: if party?.needs.group is none {
        none
      } else {
        party?.offer_to(place.captain.id)?.people
      },
    })
  }

  line
}

fn shown_party(db: State, user: User?, party: Party) -> ShownParty {
  claim if db.dock.parties.has(party) { shows_party(result, db.dock, party) }

  is_group = party.needs.group is not none
  ShownParty {
    number: party.number,
    needs: party.needs,
    arrived: party.arrived,
    guests: shown_guests(db, user, party.number),
    offer: if is_group { none } else { party.offers.first().map(it => shown_offer(db.dock, it)) },
    skipped: if is_group { skipped_for_group(party) } else { skipped_for_party(db.dock, party) },
    declined_by: party.declined_by.filter_map(id => Named(try db.captains.get(id))),
    group: if is_group { some(shown_group(db.dock, party)) } else { none },
  }
}

fn skipped_for_party(dock: Dock, party: Party) -> List<Skip> {
  party.offers.first()?.skipped else dock.search_for(party).1
}

// Ten boatloads may all have skipped the same captain, so each is named once, with their latest
// reasons. One who has since been offered a boatload is left out.
fn skipped_for_group(party: Party) -> List<Skip> {
  claim shows_skips(result, party)

  var skipped = List<Skip>(), named = Set<Text>()
  for at, offer in reverse party.offers {
    invariant has_skips_of(skipped, named, party)
    invariant every i in at..party.offers.size { are_named(party.offers[i].skipped, named) }

    for done, skip in offer.skipped {
      invariant has_skips_of(skipped, named, party)
      invariant every i in at + 1..party.offers.size { are_named(party.offers[i].skipped, named) }
      invariant every i in 0..done { named.has(offer.skipped[i].captain_id) }

      if named.add(skip.captain_id) and not party.is_offered_to(skip.captain_id) {
        skipped.push(skip)
      }
    }
  }

  skipped
}

fn shown_group(dock: Dock, party: Party) -> ShownGroup {
  claim if dock.parties.has(party) { shows_group(result, dock, party) }

  ShownGroup {
    sailed: party.sailed,
    offered: party.offered(),
    waiting: party.waiting(),
    left: party.left,
    boatloads: party.offers.map(offer => shown_offer(dock, offer)),
    unable: if party.waiting() == 0 { [] } else { dock.search_for(party).1 },
  }
}

fn shown_offer(dock: Dock, offer: Offer) -> ShownOffer {
  claim if dock.parties.any(party => party.offers.has(offer)) { shows_offer(result, dock, offer) }

  listing = dock.holder_of(offer).listing
  ShownOffer {
    standing: dock.standing_of(offer.captain_id),
    captain_name: listing.captain_name,
    boat_name: listing.boat_name,
    people: offer.people,
    made: offer.made,
  }
}

fn shown_voyage(db: State, user: User?, voyage: Voyage, now: Moment) -> ShownVoyage {
  captain = voyage.place.captain
  ShownVoyage {
    offer_id: voyage.offer.id,
    party: voyage.party,
    people: voyage.offer.people,
    standing: db.dock.standing_of(captain.id),
    captain_name: captain.listing.captain_name,
    boat_name: captain.listing.boat_name,
    needs: voyage.needs,
    guests: shown_guests(db, user, voyage.party),
    left: voyage.left,
    skipped: voyage.offer.skipped,
    may_call_off: voyage.may_call_off(now),
  }
}

fn shown_guests(db: State, user: User?, number: Int) -> Guests? {
  access.guests(db, try user, number)
}

// ## What the claims mean

spec fn shows_line(shown: [ShownPlace], dock: Dock) -> Bool {
  shown.size == dock.line.size and every i, place in dock.line {
    shown[i].position == i + 1
      and shown[i].standing.captain_id == place.captain.id
      and shown[i].listing == place.captain.listing
      and shown[i].away_since == place.away_since
  }
}

spec fn shows_party(shown: ShownParty, dock: Dock, party: Party) -> Bool {
  if shown.number != party.number or shown.needs != party.needs { return false }
  if party.needs.group is not none {
    return shown.offer is none
      and shown.group is some(group)
      and shows_group(group, dock, party)
      and shows_skips(shown.skipped, party)
  }

  if shown.group is not none { return false }
  offer = party.offers.first()
    else return shown.offer is none and shows_why_waiting(shown.skipped, dock, party)
  shown.skipped == offer.skipped and shown.offer is some(it) and shows_offer(it, dock, offer)
}

spec fn shows_group(shown: ShownGroup, dock: Dock, party: Party) -> Bool {
  shown.sailed == party.sailed
    and shown.left == party.left
    and shown.offered == party.offers.sum(offer => Int(offer.people))
    and shown.waiting >= 0
    and shown.sailed + shown.offered + shown.waiting + shown.left == party.needs.people
    and shown.boatloads.size == party.offers.size
    and (every i, offer in party.offers { shows_offer(shown.boatloads[i], dock, offer) })
    and (shown.waiting == 0 or shows_why_waiting(shown.unable, dock, party))
}

// Each skip is one that's saved, and only those who hold a boatload are left out.
spec fn shows_skips(shown: [Skip], party: Party) -> Bool {
  (every skip in shown {
    any offer in party.offers { offer.skipped.has(skip) }
  })
    and every offer in party.offers {
      every skip in offer.skipped {
        party.is_offered_to(skip.captain_id) != any it in shown { it.captain_id == skip.captain_id }
      }
    }
}

spec fn are_named(skipped: [Skip], named: Set<Text>) -> Bool {
  every skip in skipped { named.has(skip.captain_id) }
}

spec fn has_skips_of(shown: [Skip], named: Set<Text>, party: Party) -> Bool {
  (every skip in shown {
    not party.is_offered_to(skip.captain_id)
      and any offer in party.offers { offer.skipped.has(skip) }
  })
    and every id: Text {
      not named.has(id) or party.is_offered_to(id) or any it in shown { it.captain_id == id }
    }
}

// After any change, `leaves_nobody_waiting` is true. So those who wait have a reason for every
// captain in the line who holds none of their party.
spec fn shows_why_waiting(skipped: [Skip], dock: Dock, party: Party) -> Bool {
  any position in 0..=dock.line.size {
    dock.are_true_now(skipped, position, party)
      and if dock_rules.leaves_nobody_waiting(dock) { position == dock.line.size }
  }
}

spec fn shows_offer(shown: ShownOffer, dock: Dock, offer: Offer) -> Bool {
  shown.people == offer.people
    and shown.standing == Standing { captain_id: offer.captain_id, whereabouts: :offered(offer.id) }
    and any place in dock.line {
      place.captain.id == offer.captain_id
        and shown.captain_name == place.captain.listing.captain_name
        and shown.boat_name == place.captain.listing.boat_name
    }
}

spec fn shows_voyage(shown: ShownVoyage, voyage: Voyage) -> Bool {
  shown.party == voyage.party
    and shown.people == voyage.offer.people
    and shown.needs == voyage.needs
    and shown.captain_name == voyage.place.captain.listing.captain_name
    and shown.boat_name == voyage.place.captain.listing.boat_name
    and voyage.offer.skipped == shown.skipped
}
