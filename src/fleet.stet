// The fleet: every captain who has a boat listed.
import calls { Edit, Seen }
import server/backend { Staff, Tx, User }
import ./access
import ./captains { Captain, Listing }
import ./dock { Dock, Whereabouts }
import ./events { Named }
import ./line
import ./logbook { record }
import ./names
import ./state { State }

pub data ListedCaptain { key id: Text, listing: Listing, whereabouts: Whereabouts }

fn shown(dock: Dock, captain: Captain) -> ListedCaptain {
  whereabouts = dock.whereabouts_of(captain.id)
  ListedCaptain { id: captain.id, listing: captain.listing, whereabouts }
}

export query list(user: User, db: State) -> List<ListedCaptain> {
  access.check_let_in(user)
  db.captains.all().values().map(captain => shown(db.dock, captain))
}

// This is none until the captain has listed their boat.
export query mine(user: User, db: State) -> ListedCaptain? {
  access.check_may_own_boat(user)
  db.captains.get(user.id).map(captain => shown(db.dock, captain))
}

export mutation add_mine(user: User, edit db: State, edit tx: Tx, listing: Listing) {
  access.check_may_list_boat(user, tx)
  if db.captains.has(user.id) { fail calls.invalid("You've already listed your boat.") }
  save(edit db, edit tx, Captain { id: user.id, listing })
}

// Lists a captain who has no phone, and returns their id.
export mutation add(_: Staff, edit db: State, edit tx: Tx, listing: Listing) -> Text {
  id = tx.new_id()
  if db.captains.has(id) { panic("a new id isn't in use") }
  save(edit db, edit tx, Captain { id, listing })
  id
}

export mutation update(
  user: User,
  edit db: State,
  edit tx: Tx,
  id: Text,
  listing: Edit<Listing>,
) -> Listing {
  captain = access.captain(db, user, id)
  check_ashore(db.dock, id)
  edited = listing.over(captain.listing)
  save(edit db, edit tx, Captain { ..captain, listing: edited })
  edited
}

export mutation remove(_: Staff, edit db: State, edit tx: Tx, seen: Seen<ListedCaptain>) {
  captain = db.captains.get(seen.value.id) else return
  seen.check_unchanged(shown(db.dock, captain))
  check_ashore(db.dock, captain.id)
  unlist(edit db, edit tx, captain)
}

// For someone who is no longer a captain, so that no party is left waiting for their answer.
pub fn strike_off(edit db: State, edit tx: Tx, captain_id: Str) {
  captain = db.captains.get(captain_id) else return
  if captain.id != captain_id { panic("a captain is saved under their own id") }
  line.send_ashore(edit db, edit tx, captain)
  unlist(edit db, edit tx, captain)
}

// Otherwise a captain could dodge a party by changing their listing, and keep their place.
fn check_ashore(dock: Dock, captain_id: Str) {
  if dock.whereabouts_of(captain_id) is not :ashore {
    fail calls.invalid("A boat's listing can't change while it's in the line or on a trip.")
  }
}

fn save(edit db: State, edit tx: Tx, captain: Captain) {
  names.check_listing(db, captain)
  db.captains.put(captain.id, captain)
  record(edit db, edit tx, :listed(Named(captain), captain.listing))
}

fn unlist(edit db: State, edit tx: Tx, captain: Captain) {
  db.captains.remove(captain.id)
  record(edit db, edit tx, :unlisted(Named(captain)))
}
