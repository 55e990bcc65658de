// Offering those who are waiting to the first captain who can take them. An ordinary party is
// offered as a group would be whose smallest boatload is all of it.
part of dock

// This is empty if the captain can be offered some of the party now.
fn Dock.reasons_to_skip(self, place: Place, party: Party) -> List<Reason> {
  claim result.is_empty() == @can_take(place, party)
  claim every reason: Reason {
    result.has(reason) == @is_true_of(place, party, party.waiting(), reason, @last_offer + 1)
  }

  captain = place.captain
  var reasons = mismatches(captain.listing, party.needs, party.waiting())
  if party.declined_by.has(captain.id) { reasons.push(:declined) }
  if @party_offered_to(captain.id) is some(other) { reasons.push(:answering(other.number)) }
  if place.is_away() { reasons.push(:stepped_away) }
  reasons
}

// Returns the position of the first captain who can take some of the party, and those ahead who are
// skipped. If nobody can, that's the size of the line.
pub fn Dock.search_for(self, party: Party) -> (Int, List<Skip>) {
  claim @are_true_now(result.1, result.0, party)
  claim if result.0 < @line.size {
    @can_take(@line[result.0], party) and not party.is_offered_to(@line[result.0].captain.id)
  }

  claim every i in 0..result.0 {
    party.is_offered_to(@line[i].captain.id) or not @can_take(@line[i], party)
  }

  var skipped = List<Skip>()
  for position, place in @line {
    captain = place.captain
    if party.is_offered_to(captain.id) { continue }  // Holding another boatload isn't a skip.
    reasons = @reasons_to_skip(place, party)
    if reasons.is_empty() { return (position, skipped) }
    skipped.push(Skip {
      captain_id: captain.id,
      captain_name: captain.listing.captain_name,
      boat_name: captain.listing.boat_name,
      reasons,
    })
  }

  (@line.size, skipped)
}

// The offer that's due to those of the party who are waiting, if a captain can take any of them.
pub fn Dock.next_offer(self, party: Party, now: Moment) -> Offer? {
  claim match result {
    some(offer) => offer.made == now and @is_due(party, offer)
    none => every place in @line {
      party.is_offered_to(place.captain.id) or not @can_take(place, party)
    }
  }

  if party.waiting() == 0 { return none }
  (position, skipped) = @search_for(party)
  captain = (try @line.get(position)).captain
  people = boatload(captain.listing.seats, party.needs, party.waiting())
    else panic("a captain who isn't skipped has room")
  Offer { id: @last_offer + 1, captain_id: captain.id, people, made: now, skipped }
}

// The server calls this at the end of every change.
pub fn Dock.make_offers(edit self, now: Moment) {
  // A captain who is skipped keeps their place.
  claim @line == old @line and @voyages == old @voyages
  claim @parties.size == old @parties.size
  claim every i, was in old @parties { keeps_its_offers(was, @parties[i]) }
  claim every i in 0..@parties.size { is_served_fairly(old self, self, i) }
  claim dock_rules.is_unchanged(old self, self) or @has_new_offer_since(old self)

  // Each offer that's saved is fair, and says why each captain ahead was skipped.
  claim every i, party in @parties {
    every offer in party.offers {
      (old @parties)[i].offers.has(offer)
        or (offer.id > old @last_offer and offer.made == now and @is_fair(party, offer))
    }
  }

  claim @has_fair_offers_since(old self)

  // Nobody is left standing on the dock beside a free boat that suits them.
  claim dock_rules.leaves_nobody_waiting(self)

  // If the change has kept these rules so far, it still does.
  claim every start: Dock {
    if dock_rules.keeps_parties(start, old self) { dock_rules.keeps_parties(start, self) }
  }

  claim every start: Dock {
    if dock_rules.keeps_offers(start, old self) { dock_rules.keeps_offers(start, self) }
  }

  claim every start: Dock {
    if (old self).has_no_new_offers_since(start) { @has_fair_offers_since(start) }
  }

  for index in 0..@parties.size {
    invariant @is_part_way(old self, index, now)
    invariant every i in index..@parties.size { @parties[i] == (old @parties)[i] }

    while @offer_boatload(index, now) {
      invariant @is_part_way(old self, index, now)
      invariant every i in index + 1..@parties.size { @parties[i] == (old @parties)[i] }
    }
  }

  prove every i in 0..@parties.size { is_served_fairly(old self, self, i) } by {
    nobody_is_passed_over(old self, self, i, now)
  }
}

// Returns false if there's no offer to make.
fn Dock.offer_boatload(edit self, index: Int, now: Moment) -> Bool {
  proved require 0 <= index < @parties.size
  proved require every i in 0..index { @is_settled(@parties[i]) }
  claim @voyages == old @voyages
  claim if result {
    @parties[index].offers.last() is some(offer)
      and has_offer_added(old self, self, index, offer)
      and offer.id == @last_offer
      and offer.made == now
      and @is_fair(@parties[index], offer)
  } else {
    self == old self and @is_settled(@parties[index])
  }

  claim every i in 0..=index {
    every offer in (old @parties)[i].offers {
      not (old self).is_fair((old @parties)[i], offer) or @is_fair(@parties[i], offer)
    }
  }

  claim every i in 0..index { @is_settled(@parties[i]) }

  spec before = self
  offer = @next_offer(@parties[index], now) else return false
  proof due_offer_is_fair(self, index, offer)
  spec added = offer
  @last_offer = offer.id
  @parties[index].offers.push(offer)
  proof fairness_lasts(before, self, index, added, index, added)
  prove every i in 0..=index {
    every held in before.parties[i].offers {
      if before.is_fair(before.parties[i], held) { @is_fair(@parties[i], held) }
    }
  } by {
    fairness_lasts(before, self, index, added, i, held)
  }

  true
}

// ## What the claims mean

spec fn is_suitable(place: Place, party: Party, waiting: Int) -> Bool {
  fits(place.captain.listing, party.needs, waiting)
    and not party.declined_by.has(place.captain.id)
    and place.away_since is none
}

spec fn Dock.can_take(self, place: Place, party: Party) -> Bool {
  is_suitable(place, party, party.waiting())
    and every other in @parties { not other.is_offered_to(place.captain.id) }
}

// Offers' ids count up, so when one was made, only those with lower ids were being answered.
spec fn Party.was_offered_to(self, captain_id: Str, offer_id: Int) -> Bool {
  any held in @offers { held.captain_id == captain_id and held.id < offer_id }
}

spec fn Party.waiting_before(self, offer_id: Int) -> Int {
  @on_dock() - @offers.sum(held => if held.id < offer_id { Int(held.people) } else { 0 })
}

spec fn Dock.is_true_of(
  self,
  place: Place,
  party: Party,
  waiting: Int,
  reason: Reason,
  offer_id: Int,
) -> Bool {
  captain = place.captain
  match reason {
    :stepped_away => place.away_since is not none
    :declined => party.declined_by.has(captain.id)
    :answering(number) => any other in @parties {
      other.number == number and other.was_offered_to(captain.id, offer_id)
    }
    else => is_mismatch(captain.listing, party.needs, waiting, reason)
  }
}

// The skip names the captain and their boat, and gives every reason that's true and no other. There
// is at least one.
spec fn Dock.explains(
  self,
  skip: Skip,
  place: Place,
  party: Party,
  waiting: Int,
  offer_id: Int,
) -> Bool {
  captain = place.captain
  skip.captain_id == captain.id
    and skip.captain_name == captain.listing.captain_name
    and skip.boat_name == captain.listing.boat_name
    and not skip.reasons.is_empty()
    and every reason: Reason {
      skip.reasons.has(reason) == @is_true_of(place, party, waiting, reason, offer_id)
    }
}

// There's a skip for each captain ahead of `position` who holds none of the party, in order, with
// the reasons that hold at this moment.
pub spec fn Dock.are_true_now(self, skipped: [Skip], position: Int, party: Party) -> Bool {
  if position < 0 or position > @line.size { return false }
  passed = @line[..position].filter(place => not party.is_offered_to(place.captain.id))
  skipped.size == passed.size and every i, skip in skipped {
    @explains(skip, passed[i], party, party.waiting(), @last_offer + 1)
  }
}

// The offer is for the largest boatload that the first captain who can take one has room for.
spec fn Dock.is_due(self, party: Party, offer: Offer) -> Bool {
  offer.id == @last_offer + 1 and any position, place in @line {
    place.captain.id == offer.captain_id
      and @can_take(place, party)
      and boatload(place.captain.listing.seats, party.needs, party.waiting()) == offer.people
      and @are_true_now(offer.skipped, position, party)
  }
}

spec fn Dock.is_settled(self, party: Party) -> Bool {
  every place in @line { not @can_take(place, party) }
}

// Those ahead of `position` who held none of the party when that offer was made.
spec fn Dock.passed(self, position: Int, party: Party, offer_id: Int) -> [Place] {
  @line[..position].filter(it => not party.was_offered_to(it.captain.id, offer_id))
}

// The offer is for the largest boatload that its captain could take, and explains just those who
// are ahead of them. Any party that came earlier had been offered all that it could be.
spec fn Dock.is_fair(self, party: Party, offer: Offer) -> Bool {
  opaque
  waiting = party.waiting_before(offer.id)
  any position, place in @line {
    captain = place.captain
    passed = @passed(position, party, offer.id)
    captain.id == offer.captain_id
      and is_suitable(place, party, waiting)
      and boatload(captain.listing.seats, party.needs, waiting) == offer.people
      and offer.skipped.size == passed.size
      and every i, skip in offer.skipped { @explains(skip, passed[i], party, waiting, offer.id) }
      and every other in @parties {
        other.number >= party.number
          or ((every held in other.offers { held.id < offer.id })
            and not is_suitable(place, other, other.waiting()))
      }
  }
}

// Each offer is either one that the same party already had, or a fair one with a new id.
pub spec fn Dock.has_fair_offers_since(self, before: Dock) -> Bool {
  @last_offer >= before.last_offer and every party in @parties {
    every offer in party.offers {
      (offer.id > before.last_offer and @is_fair(party, offer)) or any was in before.parties {
        was.number == party.number and was.needs == party.needs and was.offers.has(offer)
      }
    }
  }
}

spec fn Dock.has_no_new_offers_since(self, before: Dock) -> Bool {
  @last_offer >= before.last_offer and every party in @parties {
    every offer in party.offers {
      any was in before.parties {
        was.number == party.number and was.needs == party.needs and was.offers.has(offer)
      }
    }
  }
}

spec fn is_same_but_for_offers(was: Party, party: Party) -> Bool {
  party.number == was.number
    and party.needs == was.needs
    and party.arrived == was.arrived
    and party.declined_by == was.declined_by
    and party.sailed == was.sailed
    and party.left == was.left
}

spec fn keeps_its_offers(was: Party, party: Party) -> Bool {
  is_same_but_for_offers(was, party) and every offer in was.offers { party.offers.has(offer) }
}

pub spec fn Dock.has_new_offer_since(self, before: Dock) -> Bool {
  any party in @parties {
    any offer in party.offers { offer.id > before.last_offer }
  }
}

// Nobody is passed over unfairly, whether for a new offer or for those who go on waiting.
spec fn is_served_fairly(before: Dock, after: Dock, index: Int) -> Bool {
  opaque
  (was, party) = (before.parties[index], after.parties[index])
  (every place in after.line { may_pass_over(before, after, index, place, party.waiting()) })
    and every offer in party.offers {
      was.offers.has(offer) or passes_over_fairly(before, after, index, offer)
    }
}

spec fn passes_over_fairly(before: Dock, after: Dock, index: Int, offer: Offer) -> Bool {
  waiting = after.parties[index].waiting_before(offer.id)
  every position, place in after.line {
    place.captain.id != offer.captain_id
      or every i in 0..position { may_pass_over(before, after, index, after.line[i], waiting) }
  }
}

// A suitable captain is only passed over if they already held an offer, or have just been offered
// some of this party or of one that came earlier.
spec fn may_pass_over(before: Dock, after: Dock, index: Int, place: Place, waiting: Int) -> Bool {
  not is_suitable(place, before.parties[index], waiting)
    or any other in before.parties { other.is_offered_to(place.captain.id) }
    or any earlier in 0..=index { after.parties[earlier].is_offered_to(place.captain.id) }
}
