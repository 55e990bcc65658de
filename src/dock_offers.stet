// Offering each waiting party to the first captain who can take it.
part of dock

// This is empty if the captain can be offered the party now.
fn Dock.reasons_to_skip(self, captain: Captain, party: Party) -> List<Reason> {
  claim result.is_empty() == @can_take(captain, party)
  claim every reason: Reason {
    result.has(reason) == @is_true_of(captain, party, reason, @last_offer + 1)
  }

  var reasons = mismatches(captain.listing, party.needs)
  if party.declined_by.has(captain.id) { reasons.push(:declined) }
  if @party_offered_to(captain.id) is some(other) { reasons.push(:answering(other.number)) }
  reasons
}

// Everyone who is ahead of the first captain who can take the party. If nobody can, that's the
// whole line.
pub fn Dock.skips_for(self, party: Party) -> List<Skip> {
  claim @are_true_now(result, party)
  claim every i in 0..result.size { not @can_take(@line[i].captain, party) }
  claim if result.size < @line.size { @can_take(@line[result.size].captain, party) }

  var skipped = List<Skip>()
  for place in @line {
    reasons = @reasons_to_skip(place.captain, party)
    if reasons.is_empty() { break }
    captain = place.captain
    skipped.push(Skip {
      captain_id: captain.id,
      captain_name: captain.listing.captain_name,
      boat_name: captain.listing.boat_name,
      reasons,
    })
  }

  skipped
}

// The server calls this at the end of every change.
pub fn Dock.make_offers(edit self, now: Moment) {
  // A captain who is skipped keeps their place.
  claim @line == old @line and @voyages == old @voyages
  claim @parties.size == old @parties.size
  claim every i in 0..@parties.size { is_served_fairly(old self, self, i) }

  // Each offer that's saved is fair, and says why each captain ahead was skipped.
  claim every i, party in @parties {
    every offer in party.offers {
      (old @parties)[i].offers.has(offer)
        or (offer.id > old @last_offer and offer.made == now and @is_fair(party, offer))
    }
  }

  claim @has_fair_offers_since(old self)

  // Nobody is left standing on the dock beside a free boat that suits them.
  claim dock_rules.leaves_nobody_waiting(self)

  for index in 0..@parties.size { @offer_party(index, now) }
}

fn Dock.offer_party(edit self, index: Int, now: Moment) {
  require 0 <= index < @parties.size

  if not @parties[index].offers.is_empty() { return }
  skipped = @skips_for(@parties[index])
  place = @line.get(skipped.size) else return
  @last_offer += 1
  @parties[index].offers.push(Offer {
    id: @last_offer,
    captain_id: place.captain.id,
    people: @parties[index].needs.people,
    made: now,
    skipped,
  })
}

// ## What the claims mean

spec fn is_suitable(captain: Captain, party: Party) -> Bool {
  fits(captain.listing, party.needs) and not party.declined_by.has(captain.id)
}

// Offers' ids count up, so when one was made, only those with lower ids were being answered.
spec fn Party.was_offered_to(self, captain_id: Str, offer_id: Int) -> Bool {
  any held in @offers { held.captain_id == captain_id and held.id < offer_id }
}

spec fn Dock.is_true_of(
  self,
  captain: Captain,
  party: Party,
  reason: Reason,
  offer_id: Int,
) -> Bool {
  match reason {
    :declined => party.declined_by.has(captain.id)
    :answering(number) => any other in @parties {
      other.number == number and other.was_offered_to(captain.id, offer_id)
    }
    else => is_mismatch(captain.listing, party.needs, reason)
  }
}

// The skip names the captain and their boat, and gives every reason that's true and no other. There
// is at least one.
spec fn Dock.explains(self, skip: Skip, captain: Captain, party: Party, offer_id: Int) -> Bool {
  skip.captain_id == captain.id
    and skip.captain_name == captain.listing.captain_name
    and skip.boat_name == captain.listing.boat_name
    and not skip.reasons.is_empty()
    and every reason: Reason {
      skip.reasons.has(reason) == @is_true_of(captain, party, reason, offer_id)
    }
}

// The skips are for the front of the line, in order, with the reasons that hold at this moment.
pub spec fn Dock.are_true_now(self, skipped: [Skip], party: Party) -> Bool {
  skipped.size <= @line.size
    and every i, skip in skipped { @explains(skip, @line[i].captain, party, @last_offer + 1) }
}

// The offer's captain suits the party, and it explains just those who are ahead of them. Any party
// that came earlier already had an offer, or doesn't suit that captain.
spec fn Dock.is_fair(self, party: Party, offer: Offer) -> Bool {
  captain = @line.get(offer.skipped.size)?.captain else return false
  captain.id == offer.captain_id
    and is_suitable(captain, party)
    and every i, skip in offer.skipped { @explains(skip, @line[i].captain, party, offer.id) }
    and every other in @parties {
      other.number >= party.number
        or (any held in other.offers { held.id < offer.id })
        or not is_suitable(captain, other)
    }
}

// Each offer is either one that the same party already had, or a fair one with a new id.
pub spec fn Dock.has_fair_offers_since(self, before: Dock) -> Bool {
  @last_offer >= before.last_offer and every party in @parties {
    every offer in party.offers {
      (offer.id > before.last_offer and @is_fair(party, offer)) or any was in before.parties {
        was.number == party.number and was.needs == party.needs and was.offers.has(offer)
      }
    }
  }
}

spec fn Dock.can_take(self, captain: Captain, party: Party) -> Bool {
  is_suitable(captain, party) and every other in @parties { not other.is_offered_to(captain.id) }
}

// A party that had an offer keeps it. Any other is offered to a suitable captain, with a reason for
// each one ahead, or else goes on waiting. Either way, nobody is passed over unfairly.
spec fn is_served_fairly(before: Dock, after: Dock, index: Int) -> Bool {
  (was, party) = (before.parties[index], after.parties[index])
  if not was.offers.is_empty() { return party == was }
  if Party { ..party, offers: [] } != was { return false }
  offer = party.offers.first()
    else return every place in after.line { may_pass_over(before, after, index, place.captain) }

  position = offer.skipped.size
  position < after.line.size
    and after.line[position].captain.id == offer.captain_id
    and is_suitable(after.line[position].captain, was)
    and every i in 0..position {
      offer.skipped[i].captain_id == after.line[i].captain.id
        and not offer.skipped[i].reasons.is_empty()
        and may_pass_over(before, after, index, after.line[i].captain)
    }
}

// A suitable captain is only passed over if they already held an offer, or have just been offered a
// party that came earlier.
spec fn may_pass_over(before: Dock, after: Dock, index: Int, captain: Captain) -> Bool {
  not is_suitable(captain, before.parties[index])
    or any other in before.parties { other.is_offered_to(captain.id) }
    or any earlier in 0..index { after.parties[earlier].is_offered_to(captain.id) }
}
