// Steps that the proofs about the dock share. None of this runs.
part of dock

// `after` is `before` with one more offer, for the party at `index`.
spec fn has_offer_added(before: Dock, after: Dock, index: Int, added: Offer) -> Bool {
  0 <= index < before.parties.size
    and added.id > before.last_offer
    and after.line == before.line
    and after.parties.size == before.parties.size
    and (every i in 0..before.parties.size { i == index or after.parties[i] == before.parties[i] })
    and after.parties[index].offers == before.parties[index].offers + [added]
    and is_same_but_for_offers(before.parties[index], after.parties[index])
}

// The parties before `index` have been offered all that they can be, and each new offer is fair.
spec fn Dock.is_part_way(self, before: Dock, index: Int, now: Moment) -> Bool {
  @line == before.line
    and @voyages == before.voyages
    and @last_offer >= before.last_offer
    and @parties.size == before.parties.size
    and (@parties == before.parties or @has_new_offer_since(before))
    and (every i in 0..index { @is_settled(@parties[i]) })
    and every i, party in @parties {
      keeps_its_offers(before.parties[i], party) and every offer in party.offers {
        before.parties[i].offers.has(offer)
          or (offer.id > before.last_offer and offer.made == now and @is_fair(party, offer))
      }
    }
}

// What was true when an offer was made doesn't depend on those that came after it.
proof fn reasons_last(before: Dock, after: Dock, index: Int, added: Offer, at: Int, id: Int) {
  require has_offer_added(before, after, index, added), 0 <= at <= index, id <= added.id
  claim after.parties[at].waiting_before(id) == before.parties[at].waiting_before(id)
  claim every position in 0..before.line.size {
    after.passed(position, after.parties[at], id) == before.passed(position, before.parties[at], id)
  }

  claim every place: Place {
    every waiting: Int {
      every skip: Skip {
        after.explains(skip, place, after.parties[at], waiting, id)
          == before.explains(skip, place, before.parties[at], waiting, id)
      }
    }
  }

  (was, party) = (before.parties[at], after.parties[at])
  prove every i in 0..before.parties.size {
    every captain_id: Text {
      after.parties[i].was_offered_to(captain_id, id)
        == before.parties[i].was_offered_to(captain_id, id)
    }
  }

  prove every position in 0..before.line.size {
    after.passed(position, party, id) == before.passed(position, was, id)
  } by {
    filter_same(
      before.line[..position],
      it => not party.was_offered_to(it.captain.id, id),
      it => not was.was_offered_to(it.captain.id, id),
    )
  }
}

proof fn fairness_lasts(
  before: Dock,
  after: Dock,
  index: Int,
  added: Offer,
  at: Int,
  offer: Offer,
) {
  require has_offer_added(before, after, index, added), 0 <= at <= index, offer.id <= added.id
  require before.is_fair(before.parties[at], offer)
  claim after.is_fair(after.parties[at], offer)

  reasons_last(before, after, index, added, at, offer.id)
  prove every i in 0..after.parties.size {
    after.parties[i].number >= after.parties[at].number or after.parties[i] == before.parties[i]
  }
}

// The offer that's due is fair if every earlier party has been offered all that it can be.
proof fn due_offer_is_fair(dock: Dock, index: Int, offer: Offer) {
  require 0 <= index < dock.parties.size, dock.is_due(dock.parties[index], offer)
  require every i in 0..index { dock.is_settled(dock.parties[i]) }
  claim dock.is_fair(dock.parties[index], offer)

  party = dock.parties[index]
  sum_same(
    party.offers,
    held => if held.id < offer.id { Int(held.people) } else { 0 },
    held => Int(held.people),
  )
  prove party.waiting_before(offer.id) == party.waiting()
  prove every position in 0..dock.line.size {
    dock.passed(position, party, offer.id)
      == dock.line[..position].filter(place => not party.is_offered_to(place.captain.id))
  } by {
    filter_same(
      dock.line[..position],
      it => not party.was_offered_to(it.captain.id, offer.id),
      place => not party.is_offered_to(place.captain.id),
    )
  }
}

// A captain who was fairly offered a later party doesn't suit those who wait in an earlier one.
proof fn came_first(dock: Dock, index: Int, later: Int, offer: Offer, place: Place) {
  require 0 <= index < later < dock.parties.size, dock.is_fair(dock.parties[later], offer)
  require dock.line.has(place), place.captain.id == offer.captain_id
  claim not is_suitable(place, dock.parties[index], dock.parties[index].waiting())
}

proof fn nobody_is_passed_over(before: Dock, after: Dock, index: Int, now: Moment) {
  require after.is_part_way(before, after.parties.size, now), 0 <= index < after.parties.size
  claim is_served_fairly(before, after, index)

  party = after.parties[index]
  prove every place in after.line {
    may_pass_over(before, after, index, place, party.waiting())
  } by {
    prove not after.can_take(place, party)
    if after.parties.find_where(it => it.is_offered_to(place.captain.id)) is some(later) {
      if later > index and after.parties[later].offer_to(place.captain.id) is some(held) {
        if not before.parties[later].offers.has(held) {
          came_first(after, index, later, held, place)
        }
      }
    }
  }

  prove every offer in party.offers {
    if not before.parties[index].offers.has(offer) {
      passes_over_fairly(before, after, index, offer)
    }
  } by {
    offer_passes_nobody_over(before, after, index, now, offer)
  }
}

proof fn offer_passes_nobody_over(
  before: Dock,
  after: Dock,
  index: Int,
  now: Moment,
  offer: Offer,
) {
  require after.is_part_way(before, after.parties.size, now), 0 <= index < after.parties.size
  require after.parties[index].offers.has(offer), after.is_fair(after.parties[index], offer)
  claim passes_over_fairly(before, after, index, offer)

  party = after.parties[index]
  prove every position, place in after.line {
    every i in 0..position {
      if place.captain.id == offer.captain_id {
        may_pass_over(before, after, index, after.line[i], party.waiting_before(offer.id))
      }
    }
  } by {
    was_unsuitable_or_busy(after, party, offer, position, i)
  }
}

// A suitable captain who is ahead of a fair offer's was answering an earlier one.
proof fn was_unsuitable_or_busy(dock: Dock, party: Party, offer: Offer, position: Int, ahead: Int) {
  require dock.parties.has(party),
    dock.is_fair(party, offer),
    0 <= ahead < position < dock.line.size
  require dock.line[position].captain.id == offer.captain_id

  spec place = dock.line[ahead]
  claim not is_suitable(place, party, party.waiting_before(offer.id))
    or any other in dock.parties { other.was_offered_to(place.captain.id, offer.id) }

  if party.was_offered_to(place.captain.id, offer.id) { return }
  passed = dock.passed(position, party, offer.id)
  prove dock.line[..position][ahead] == dock.line[ahead]
  prove passed.has(dock.line[ahead])
  if passed.find(dock.line[ahead]) is some(i) {
    prove offer.skipped.size == passed.size
    prove dock.explains(offer.skipped[i], place, party, party.waiting_before(offer.id), offer.id)
    prove offer.skipped[i].reasons.has(offer.skipped[i].reasons[0])
  }
}
