// What `State.rules` asks of any change to the dock. These compare it before and after, and use
// none of its methods, so that a mistake in one of those isn't repeated here.
import ./dock { Dock, Party, Place }
import ./fit { fits }

// Everyone else's place, and trip, is as it was.
pub fn moves_only(before: Dock, after: Dock, captain_id: Str) -> Bool {
  before.line.all(place => place.captain.id == captain_id or after.line.has(place))
    and after.line.all(place => place.captain.id == captain_id or before.line.has(place))
    and before.voyages.all(it => it.place.captain.id == captain_id or after.voyages.has(it))
    and after.voyages.all(it => it.place.captain.id == captain_id or before.voyages.has(it))
}

// No party has come or been changed, and none has gone unless it was this captain's to take.
pub fn keeps_parties(before: Dock, after: Dock, captain_id: Str) -> Bool {
  after.parties.all(
    party => before.parties.any(it => it.number == party.number and it.needs == party.needs)
  )
    and before.parties.all(
      party => party.offer?.captain_id == captain_id
        or after.parties.any(it => it.number == party.number)
    )
}

// The line is in the order of its turns, so a new place is at the back if its turn is the latest.
// If `may_restore` is true, a captain may also have back the place that they sailed from.
pub fn has_no_queue_jumper(before: Dock, after: Dock, may_restore: Bool) -> Bool {
  after.line.all(place => {
    before.line.has(place)
      or before.line.all(other => other.turn < place.turn)
      or (may_restore and before.voyages.any(voyage => voyage.place == place))
  })
}

// A party is only left without an offer if nobody in the line is free to take it.
pub fn leaves_nobody_waiting(dock: Dock) -> Bool {
  dock.parties.all(
    party => party.offer is not none or dock.line.all(place => not could_take(dock, place, party))
  )
}

fn could_take(dock: Dock, place: Place, party: Party) -> Bool {
  fits(place.captain.listing, party.needs)
    and not party.declined_by.has(place.captain.id)
    and dock.parties.all(other => other.offer?.captain_id != place.captain.id)
}

pub fn is_unchanged(before: Dock, after: Dock) -> Bool {
  before.line == after.line and before.parties == after.parties and before.voyages == after.voyages
}
