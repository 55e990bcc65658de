// A captain's moves. They make these themselves, or a steward does for them.
import calls { Seen }
import server/backend { Tx, User }
import ./access
import ./captains { Captain }
import ./dock { Standing }
import ./state { State }

// This is none for anyone who has no boat listed.
export query my_standing(user: User?, db: State) -> Standing? by anyone {
  id = try user?.id
  if db.captains.has(id) { db.dock.standing_of(id) } else { none }
}

export mutation join(user: User, edit db: State, edit tx: Tx, captain_id: Text) {
  db.dock.join(access.captain(db, user, captain_id), tx.now)
}

export mutation leave(user: User, edit db: State, seen: Seen<Standing>) {
  captain = captain_as_seen(db, user, seen)
  db.dock.leave(captain.id)
}

export mutation accept(user: User, edit db: State, edit tx: Tx, seen: Seen<Standing>) {
  captain = captain_as_seen(db, user, seen)
  db.dock.accept(captain.id, tx.now)
}

export mutation decline(user: User, edit db: State, edit tx: Tx, seen: Seen<Standing>) {
  captain = captain_as_seen(db, user, seen)
  db.dock.decline(captain.id, tx.now)
}

export mutation come_back(user: User, edit db: State, edit tx: Tx, seen: Seen<Standing>) {
  captain = captain_as_seen(db, user, seen)
  db.dock.come_back(captain.id, tx.now)
}

// A captain can't do this themselves, or they could accept a party and call it off, in place of
// declining it.
export mutation call_off(user: User, edit db: State, edit tx: Tx, seen: Seen<Standing>) {
  access.check_steward(user)
  captain = captain_as_seen(db, user, seen)
  db.dock.call_off(captain.id, tx.now)
}

// A screen may be out of date, so a move is refused unless the captain still stands where it
// showed them.
fn captain_as_seen(db: State, user: User, seen: Seen<Standing>) -> Captain {
  captain = access.captain(db, user, seen.value.captain_id)
  seen.check_unchanged(
    db.dock.standing_of(captain.id),
    message: "Things have moved on since you saw this, so nothing was done. Check the board.",
  )
  captain
}
