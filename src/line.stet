// A captain's moves. They make these themselves, or a steward does for them.
import calls { Seen }
import server/backend { Tx, User }
import ./access
import ./captains { Captain }
import ./dock { Dock, Offer, Standing, is_marked }
import ./dock_rules
import ./events { Named, portion_of }
import ./logbook { record }
import ./state { State }

// This is none for anyone who has no boat listed.
export query my_standing(user: User?, db: State) -> Standing? by anyone {
  id = try user?.id
  if db.captains.has(id) { db.dock.standing_of(id) } else { none }
}

export mutation join(user: User, edit db: State, edit tx: Tx, captain_id: Text) {
  claim if succeeds {
    db.dock.line.last() is some(last)
      and last.captain.id == captain_id
      and db.dock.line == old db.dock.line + [last]
  }

  captain = access.captain(db, user, captain_id)
  db.dock.join(captain, tx.now)
  record(edit db, edit tx, :joined(Named(captain)))
}

export mutation leave(user: User, edit db: State, edit tx: Tx, seen: Seen<Standing>) {
  claim if succeeds {
    moves_as_seen(old db.dock, db.dock, seen.value)
      and not db.dock.is_in_line(seen.value.captain_id)
      and not db.dock.is_sailing(seen.value.captain_id)
  }

  captain = captain_as_seen(db, user, seen)
  send_ashore(edit db, edit tx, captain)
}

export mutation step_away(user: User, edit db: State, edit tx: Tx, seen: Seen<Standing>) {
  claim if succeeds {
    moves_as_seen(old db.dock, db.dock, seen.value)
      and db.dock.is_in_line(seen.value.captain_id)
      and is_marked(old db.dock.line, db.dock.line, seen.value.captain_id, tx.now)
  }

  captain = captain_as_seen(db, user, seen)
  db.dock.step_away(captain.id, tx.now)
  record(edit db, edit tx, :stepped_away(Named(captain)))
}

export mutation return_to_place(user: User, edit db: State, edit tx: Tx, seen: Seen<Standing>) {
  claim if succeeds {
    moves_as_seen(old db.dock, db.dock, seen.value)
      and db.dock.is_in_line(seen.value.captain_id)
      and is_marked(old db.dock.line, db.dock.line, seen.value.captain_id, none)
  }

  captain = captain_as_seen(db, user, seen)
  db.dock.return_to_place(captain.id)
  record(edit db, edit tx, :returned_to_place(Named(captain)))
}

export mutation accept(user: User, edit db: State, edit tx: Tx, seen: Seen<Standing>) {
  claim if succeeds {
    moves_as_seen(old db.dock, db.dock, seen.value)
      and any voyage in db.dock.voyages { holds_offer(seen.value, voyage.offer) }
  }

  captain = captain_as_seen(db, user, seen)
  voyage = db.dock.accept(captain.id, tx.now)
  portion = portion_of(voyage.needs, voyage.offer)
  record(
    edit db,
    edit tx,
    :accepted(Named(captain), voyage.party, voyage.offer.people),
    portion: portion,
  )
}

export mutation decline(user: User, edit db: State, edit tx: Tx, seen: Seen<Standing>) {
  claim if succeeds {
    moves_as_seen(old db.dock, db.dock, seen.value)
      and has_new_last_place(old db.dock, db.dock, seen.value.captain_id)
      and any i, was in old db.dock.parties {
        (any offer in was.offers { holds_offer(seen.value, offer) })
          and db.dock.parties.get(i) is some(party)
          and party.number == was.number
          and party.declined_by.has(seen.value.captain_id)
      }
  }

  captain = captain_as_seen(db, user, seen)
  (party, offer) = db.dock.decline(captain.id, tx.now)
  prove holds_offer(seen.value, offer)
  portion = portion_of(party.needs, offer)
  record(edit db, edit tx, :declined(Named(captain), party.number), portion: portion)
}

export mutation come_back(user: User, edit db: State, edit tx: Tx, seen: Seen<Standing>) {
  claim if succeeds {
    moves_as_seen(old db.dock, db.dock, seen.value)
      and (old db.dock).is_sailing(seen.value.captain_id)
      and has_new_last_place(old db.dock, db.dock, seen.value.captain_id)
  }

  captain = captain_as_seen(db, user, seen)
  db.dock.come_back(captain.id, tx.now)
  record(edit db, edit tx, :came_back(Named(captain)))
}

// A captain can't do this themselves, or they could accept a party and call it off, in place of
// declining it.
export mutation call_off(user: User, edit db: State, edit tx: Tx, seen: Seen<Standing>) {
  claim if succeeds {
    moves_as_seen(old db.dock, db.dock, seen.value) and any voyage in old db.dock.voyages {
      voyage.place.captain.id == seen.value.captain_id and db.dock.line.has(voyage.place)
    }
  }

  access.check_steward(user)
  captain = captain_as_seen(db, user, seen)
  voyage = db.dock.call_off(captain.id, tx.now)
  portion = portion_of(voyage.needs, voyage.offer)
  record(edit db, edit tx, :called_off(Named(captain), voyage.party), portion: portion)
}

pub fn send_ashore(edit db: State, edit tx: Tx, captain: Captain) {
  if db.dock.whereabouts_of(captain.id) is :ashore { return }
  db.dock.leave(captain.id)
  record(edit db, edit tx, :went_ashore(Named(captain)))
}

// A screen may be out of date, so a move is refused unless the captain still stands where it
// showed them.
fn captain_as_seen(db: State, user: User, seen: Seen<Standing>) -> Captain {
  captain = access.captain(db, user, seen.value.captain_id)
  seen.check_unchanged(
    db.dock.standing_of(captain.id),
    message: "Things have moved on since you saw this, so nothing was done. Check the board.",
  )
  captain
}

// ## What the claims mean

// The captain stood where the screen showed them, and nobody else has moved.
spec fn moves_as_seen(before: Dock, after: Dock, seen: Standing) -> Bool {
  before.standing_of(seen.captain_id) == seen
    and dock_rules.moves_only(before, after, seen.captain_id)
}

spec fn holds_offer(seen: Standing, offer: Offer) -> Bool {
  offer.captain_id == seen.captain_id and seen.whereabouts == :offered(offer.id)
}

spec fn has_new_last_place(before: Dock, after: Dock, captain_id: Str) -> Bool {
  after.line.last() is some(last)
    and last.captain.id == captain_id
    and not dock_rules.has_place(before, last)
}
