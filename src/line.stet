// A captain's moves. They make these themselves, or a steward does for them.
import calls { Seen }
import server/backend { Tx, User }
import ./access
import ./captains { Captain }
import ./dock { Standing }
import ./state { State }

// This is none for anyone who has no boat listed.
export query my_standing(user: User?, db: State) -> Standing? by anyone {
  id = try user?.id
  if db.captains.has(id) { db.dock.standing_of(id) } else { none }
}

export mutation join(user: User, edit db: State, edit tx: Tx, captain_id: Text) {
  db.dock.join(access.captain(db, user, captain_id), tx.now)
}

export mutation leave(user: User, edit db: State, seen: Seen<Standing>) {
  captain = captain_as_seen(db, user, seen)
  db.dock.leave(captain.id)
}

// A screen may be out of date, so a move is refused unless the captain still stands where it
// showed them.
fn captain_as_seen(db: State, user: User, seen: Seen<Standing>) -> Captain {
  captain = access.captain(db, user, seen.value.captain_id)
  seen.check_unchanged(
    db.dock.standing_of(captain.id),
    message: "Things have moved on since you saw this, so nothing was done. Check the board.",
  )
  captain
}
