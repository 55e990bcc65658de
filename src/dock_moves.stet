// What a captain does. These are the only methods that change the line. Each one's claims begin
// with its rule: when it's refused, and exactly what becomes of the line, the parties and the
// trips. Any after that are marked as steps. A step only restates the move for another proof, which
// it names.
part of dock

pub fn Dock.join(edit self, captain: Captain, now: Moment) {
  claim fails == (old @is_in_line(captain.id) or old @is_sailing(captain.id))
  claim if succeeds {
    @line == old @line + [Place { captain, turn: @last_turn, since: now }]
  }

  claim @parties == old @parties and @voyages == old @voyages

  // A step for `State.rules`.
  claim dock_rules.keeps_parties(old self, self)

  if @is_in_line(captain.id) { fail calls.invalid("That boat is already in the line.") }
  if @is_sailing(captain.id) { fail calls.invalid("That boat is still out on a trip.") }
  @last_turn += 1
  @line.push(Place { captain, turn: @last_turn, since: now })
}

// The captain goes ashore, from the line or from a trip. Anyone whom they were offered waits
// again.
pub fn Dock.leave(edit self, captain_id: Str) {
  claim @line == without(old @line, captain_id)
  claim @parties == (old @parties).map(party => party.taken_back_from(captain_id))
  claim @voyages == other_trips(old @voyages, captain_id)

  // Steps for `State.rules`.
  claim dock_rules.keeps_parties(old self, self)
  claim dock_rules.keeps_offers(old self, self)

  @parties = @parties.map(party => party.taken_back_from(captain_id))
  @line.retain(place => place.captain.id != captain_id)
  @voyages.retain(voyage => voyage.place.captain.id != captain_id)
}

fn Party.taken_back_from(self, captain_id: Str) -> Party {
  claim is_same_but_for_offers(self, result)
  claim every offer in @offers { offer.captain_id == captain_id or result.offers.has(offer) }
  claim every offer in result.offers { offer.captain_id != captain_id and @offers.has(offer) }
  claim @is_offered_to(captain_id) or result == self

  // Those whom the captain was offered are waiting again.
  claim if are_all_separate(@offers) {
    are_all_separate(result.offers) and every offer in @offers {
      offer.captain_id != captain_id or result.waiting() == @waiting() + offer.people
    }
  }

  Party { ..self, offers: @offers.filter(offer => offer.captain_id != captain_id) }
}

// The captain keeps their place, and is skipped until they return. One who holds an offer has to
// answer it first, or stepping away would be a decline that costs nothing.
pub fn Dock.step_away(edit self, captain_id: Str, now: Moment) {
  claim succeeds
    == ((old @line).any(place => place.captain.id == captain_id and not place.is_away())
      and not (old @parties).any(party => party.is_offered_to(captain_id)))
  claim if succeeds { is_marked(old @line, @line, captain_id, now) } else { @line == old @line }
  claim @parties == old @parties and @voyages == old @voyages

  // A step for `State.rules`.
  claim dock_rules.keeps_parties(old self, self)

  if @is_sailing(captain_id) { fail calls.invalid("That boat is still out on a trip.") }
  index = @line.find_where(place => place.captain.id == captain_id)
    else fail calls.invalid("That boat isn't in the line.")
  if @line[index].is_away() { fail calls.invalid("That captain has already stepped away.") }
  if @party_offered_to(captain_id) is not none {
    fail calls.invalid("Accept or decline the offer before stepping away.")
  }

  @line[index].away_since = now
}

pub fn Dock.return_to_place(edit self, captain_id: Str) {
  claim succeeds == (old @line).any(place => place.captain.id == captain_id and place.is_away())
  claim if succeeds { is_marked(old @line, @line, captain_id, none) } else { @line == old @line }
  claim @parties == old @parties and @voyages == old @voyages

  // A step for `State.rules`.
  claim dock_rules.keeps_parties(old self, self)

  index = @line.find_where(place => place.captain.id == captain_id and place.is_away())
    else fail calls.invalid("That captain hasn't stepped away.")
  @line[index].away_since = none
}

// The captain sails with those whom they were offered. This returns the trip.
pub fn Dock.accept(edit self, captain_id: Str, now: Moment) -> ignorable Voyage {
  // The rule. Only a captain who holds an offer can accept, and they leave the line for a new trip.
  claim succeeds == (old @parties).any(party => party.is_offered_to(captain_id))
  claim if succeeds {
    @line == without(old @line, captain_id) and @voyages == old @voyages + [result]
  }

  // The trip holds their offer and the place that was given up, which `call_off` gives back.
  claim if succeeds {
    (old @line).has(result.place)
      and result.place.captain.id == captain_id
      and result.offer.captain_id == captain_id
      and result.left == now
  }

  // Those people have sailed, and the party is gone from the dock if they were the last.
  claim if succeeds {
    any i, was in old @parties {
      result.is_from(was)
        and if result.offer.people == was.on_dock() {
          @parties == (old @parties).without(i)
        } else {
          @parties == (old @parties).with_item_at(i, was.after_sailing(result.offer))
        }
    }
  }

  // Steps for `State.rules`.
  claim dock_rules.keeps_parties(old self, self)
  claim dock_rules.keeps_offers(old self, self)
  claim dock_rules.sends_decliners_back(old self, self)
  claim @has_no_new_offers_since(old self)
  claim dock_rules.keeps_places(old self, self)

  (place, party, offer) = @offer_to(captain_id)
  voyage = Voyage { place, party: party.number, needs: party.needs, offer, left: now }
  index = @index_of_party(party.number)
  if offer.people == party.on_dock() {
    _ = @parties.remove(index)
  } else {
    @parties[index] = party.after_sailing(offer)
  }

  @line.retain(other => other.captain.id != captain_id)
  @voyages.push(voyage)
  voyage
}

fn Party.after_sailing(self, offer: Offer) -> Party {
  claim result.sailed == @sailed + offer.people
  claim Party { ..result, sailed: @sailed } == @taken_back_from(offer.captain_id)

  Party { ..@taken_back_from(offer.captain_id), sailed: @sailed + offer.people }
}

// The captain goes to the back, and won't be asked again about the party. This returns it, and the
// offer that they held.
pub fn Dock.decline(edit self, captain_id: Str, now: Moment) -> ignorable (Party, Offer) {
  // The rule. Only a captain who holds an offer can decline, and that offer is the one returned.
  claim succeeds == (old @parties).any(party => party.is_offered_to(captain_id))
  claim if fails { self == old self }
  claim if succeeds {
    (old @parties).has(result.0)
      and result.0.offers.has(result.1)
      and result.1.captain_id == captain_id
  }

  // They go to the back with a new turn, and nobody else moves.
  claim if succeeds {
    any given_up in old @line {
      given_up.captain.id == captain_id and is_sent_to_back(old @line, @line, given_up.captain, now)
    }
  }

  claim if succeeds {
    @line.last() is some(last) and last.captain.id == captain_id and last.turn > old @last_turn
  }

  // The party takes back the offer and remembers the decline. No trip changes.
  claim if succeeds {
    @parties == (old @parties).map(it => it.declined(captain_id))
  }

  claim @voyages == old @voyages

  // A step for `line.decline`: the party that held the offer is the one that remembers.
  claim if succeeds {
    any i, was in old @parties {
      was.offers.has(result.1)
        and @parties.get(i) is some(party)
        and party.number == was.number
        and party.declined_by.has(captain_id)
    }
  }

  // A step for `logbook_rules.logs_each_absence`: they weren't away, and still aren't.
  claim if succeeds {
    (every was in old @line { was.captain.id != captain_id or not was.is_away() })
      and every place in @line {
        (old @line).has(place) or (place.captain.id == captain_id and not place.is_away())
      }
  }

  // Steps for `State.rules`.
  claim dock_rules.keeps_parties(old self, self)
  claim dock_rules.keeps_offers(old self, self)
  claim dock_rules.sends_decliners_back(old self, self)
  claim @has_no_new_offers_since(old self)

  (place, party, offer) = @offer_to(captain_id)
  @record_decline(captain_id)
  @line.retain(other => other.captain.id != captain_id)
  @join(place.captain, now)
  (party, offer)
}

fn Dock.record_decline(edit self, captain_id: Str) {
  @parties = @parties.map(party => party.declined(captain_id))
}

fn Party.declined(self, captain_id: Str) -> Party {
  claim if any offer in @offers { offer.captain_id == captain_id } {
    result == Party { ..@taken_back_from(captain_id), declined_by: result.declined_by }
      and result.declined_by.last() == captain_id
      and result.declined_by[..result.declined_by.size - 1] == @declined_by
  } else {
    result == self
  }

  if not @is_offered_to(captain_id) { return self }
  Party { ..@taken_back_from(captain_id), declined_by: @declined_by + [Text(captain_id)] }
}

pub fn Dock.come_back(edit self, captain_id: Str, now: Moment) {
  claim succeeds == old @is_sailing(captain_id)
  claim if succeeds {
    any ended in old @voyages {
      ended.place.captain.id == captain_id
        and is_sent_to_back(old @line, @line, ended.place.captain, now)
    }
  }

  claim if succeeds { @voyages == other_trips(old @voyages, captain_id) }
  claim @parties == old @parties

  // A step for `State.rules`.
  claim dock_rules.keeps_parties(old self, self)

  voyage = copy @voyage_of(captain_id)
  @voyages.retain(other => other.place.captain.id != captain_id)
  @join(voyage.place.captain, now)
}

// For a party that walks away after the captain has accepted. The captain never sailed, so they get
// their old place back, behind only those who were ahead of them. This returns the trip.
pub fn Dock.call_off(edit self, captain_id: Str, now: Moment) -> ignorable Voyage {
  claim succeeds == (old @voyages).any(
    voyage => voyage.place.captain.id == captain_id and now - voyage.left <= 15m
  )
  claim if succeeds {
    without(@line, captain_id) == old @line and any voyage in old @voyages {
      voyage.place.captain.id == captain_id
        and @line.has(voyage.place)
        and now - voyage.left <= 15m
        and result == voyage
    }
  }

  // Its people have left, so they don't wait again.
  claim if succeeds { @voyages == other_trips(old @voyages, captain_id) }
  claim @parties.size == old @parties.size and every i, was in old @parties {
    if succeeds and was.number == result.party {
      @parties[i] == Party { ..was, sailed: @parties[i].sailed, left: @parties[i].left }
        and @parties[i].sailed == was.sailed - result.offer.people
        and @parties[i].left == was.left + result.offer.people
    } else {
      @parties[i] == was
    }
  }

  // A step for `State.rules`.
  claim dock_rules.keeps_parties(old self, self)

  voyage = copy @voyage_of(captain_id)
  if not voyage.may_call_off(now) {
    fail calls.invalid("A trip can only be called off in its first 15 minutes.")
  }

  @voyages.retain(other => other.place.captain.id != captain_id)
  position = @line.find_where(other => other.turn > voyage.place.turn) else @line.size
  @line.insert(position, voyage.place)
  if @parties.find_where(party => party.number == voyage.party) is some(index) {
    @parties[index].sailed -= voyage.offer.people
    @parties[index].left += voyage.offer.people
  }

  voyage
}

pub fn Voyage.may_call_off(self, now: Moment) -> Bool { now <= @left + 15m }

fn Dock.offer_to(self, captain_id: Str) -> (Place, Party, Offer) {
  claim succeeds == @parties.any(party => party.is_offered_to(captain_id))
  claim if succeeds {
    @line.has(result.0)
      and result.0.captain.id == captain_id
      and @parties.has(result.1)
      and result.1.offers.has(result.2)
      and result.2.captain_id == captain_id
  }

  party = @party_offered_to(captain_id) else fail calls.invalid("There's no offer to answer.")
  place = @line.first_where(it => it.captain.id == captain_id)
    else panic("whoever holds an offer is in the line")
  (place, party, party.offer_to(captain_id) else panic("the party is offered to them"))
}

pub fn Dock.voyage_of(self, captain_id: Str) -> read Voyage {
  @voyages.first_where(voyage => voyage.place.captain.id == captain_id)
    else fail calls.invalid("That boat isn't out on a trip.")
}

// ## What the claims mean

// The trip is for one of the party's open offers.
pub spec fn Voyage.is_from(self, party: Party) -> Bool {
  @party == party.number and @needs == party.needs and party.offers.has(@offer)
}

spec fn are_all_separate(offers: [Offer]) -> Bool {
  every i in 0..offers.size {
    every j in 0..i { are_separate(offers[j], offers[i]) }
  }
}

spec fn without(line: [Place], captain_id: Str) -> [Place] {
  line.filter(place => place.captain.id != captain_id)
}

spec fn other_trips(voyages: [Voyage], captain_id: Str) -> [Voyage] {
  voyages.filter(voyage => voyage.place.captain.id != captain_id)
}

// Everyone is where they were, and all that has changed is whether this captain is away.
pub spec fn is_marked(
  before: [Place],
  after: [Place],
  captain_id: Str,
  away_since: Moment?,
) -> Bool {
  after.size == before.size and every i, was in before {
    after[i] == if was.captain.id == captain_id { Place { ..was, away_since } } else { was }
  }
}

// The captain is last, with the same listing, and everyone else is as they were.
spec fn is_sent_to_back(before: [Place], after: [Place], captain: Captain, now: Moment) -> Bool {
  after.last() is some(last)
    and last.captain == captain
    and last.since == now
    and not last.is_away()
    and after == without(before, captain.id) + [last]
}
