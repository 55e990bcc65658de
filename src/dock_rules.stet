// What `State.rules` asks of any change to the dock. These compare it before and after, and use
// none of its methods, so that a mistake in one of those isn't repeated here.
import ./dock { Dock, Party, Place, Voyage }
import ./fit { fits }

// A place is the same one whether or not its captain is away.
pub fn has_place(dock: Dock, place: Place) -> Bool {
  dock.line.any(
    it => it.turn == place.turn and it.captain == place.captain and it.since == place.since
  )
}

// Everyone else's place, and trip, is as it was, and so is whether they're away.
pub fn moves_only(before: Dock, after: Dock, captain_id: Str) -> Bool {
  before.line.all(place => place.captain.id == captain_id or after.line.has(place))
    and after.line.all(place => place.captain.id == captain_id or before.line.has(place))
    and before.voyages.all(it => it.place.captain.id == captain_id or after.voyages.has(it))
    and after.voyages.all(it => it.place.captain.id == captain_id or before.voyages.has(it))
}

// No party has come, been changed or had a decline forgotten, and nobody has gone except on a trip.
pub fn keeps_parties(before: Dock, after: Dock) -> Bool {
  after.parties.all(party => before.parties.any(was => continues(was, party)))
    and before.parties.all(
      was => is_on_dock(after, was.number, was.on_dock()) or after.voyages.any(voyage => {
        is_for_offer(voyage, was)
          and is_on_dock(after, was.number, was.on_dock() - voyage.offer.people)
      })
    )
}

fn is_on_dock(dock: Dock, number: Int, people: Int) -> Bool {
  if people == 0 { return dock.parties.all(party => party.number != number) }
  dock.parties.any(party => party.number == number and party.on_dock() == people)
}

fn is_for_offer(voyage: Voyage, party: Party) -> Bool {
  voyage.party == party.number and voyage.needs == party.needs and party.offers.has(voyage.offer)
}

fn continues(was: Party, party: Party) -> Bool {
  was.number == party.number
    and was.needs == party.needs
    and was.declined_by.all(id => party.declined_by.has(id))
}

// A captain only loses their place by answering an offer or by going ashore.
pub fn keeps_places(before: Dock, after: Dock) -> Bool {
  before.line.all(place => {
    has_place(after, place)
      or has_answered(before, after, place)
      or is_ashore(after, place.captain.id)
  })
}

// The captain had an offer, and has either sailed with that party, or declined it and is now last.
fn has_answered(before: Dock, after: Dock, place: Place) -> Bool {
  id = place.captain.id
  before.parties.any(party => {
    has_sailed = after.voyages.any(voyage => voyage.place == place and is_for_offer(voyage, party))
    has_declined = after.parties.any(it => it.number == party.number and it.declined_by.has(id))
      and after.line.last()?.captain == place.captain
    party.offers.any(offer => offer.captain_id == id) and (has_sailed or has_declined)
  })
}

fn is_ashore(dock: Dock, captain_id: Str) -> Bool {
  dock.line.all(place => place.captain.id != captain_id)
    and dock.voyages.all(voyage => voyage.place.captain.id != captain_id)
}

// Whoever has just declined a party has a new place, which is the last.
pub fn sends_decliners_back(before: Dock, after: Dock) -> Bool {
  after.parties.all(party => party.declined_by.all(id => {
    before.parties.any(was => was.number == party.number and was.declined_by.has(id))
      or (after.line.last() is some(last) and last.captain.id == id and not has_place(before, last))
  }))
}

// A captain can't be rid of an offer and keep their place, unless the party has gone or changed.
// So an open offer never changes size.
pub fn keeps_offers(before: Dock, after: Dock) -> Bool {
  before.parties.all(was => was.offers.all(offer => {
    after.parties.all(
      it => it.number != was.number or not it.needs.is_same_as(was.needs) or it.offers.has(offer)
    )
      or after.line.all(
        place => place.captain.id != offer.captain_id or not has_place(before, place)
      )
  }))
}

// The line is in the order of its turns, so a new place is at the back if its turn is the latest.
// If `may_restore` is true, a captain may also have back the place that they sailed from in the
// last 15 minutes.
pub fn has_no_queue_jumper(before: Dock, after: Dock, now: Moment, may_restore: Bool) -> Bool {
  after.line.all(place => {
    has_place(before, place)
      or before.line.all(other => other.turn < place.turn)
      or (may_restore and before.voyages.any(it => it.place == place and now - it.left <= 15m))
  })
}

// Nobody is left without an offer if a captain in the line is free to take them.
pub fn leaves_nobody_waiting(dock: Dock) -> Bool {
  dock.parties.all(party => {
    waiting = party.waiting()
    waiting == 0 or dock.line.all(place => not could_take(dock, place, party, waiting))
  })
}

fn could_take(dock: Dock, place: Place, party: Party, waiting: Int) -> Bool {
  fits(place.captain.listing, party.needs, waiting)
    and place.away_since is none
    and not party.declined_by.has(place.captain.id)
    and dock.parties.all(other => other.offers.all(offer => offer.captain_id != place.captain.id))
}

pub fn is_unchanged(before: Dock, after: Dock) -> Bool {
  before.line == after.line and before.parties == after.parties and before.voyages == after.voyages
}
