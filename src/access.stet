// Who may see and do what. Queries and mutations ask these functions, and don't test the user
// themselves. An export that's only for stewards may take `Staff` instead.
import calls
import server/backend { Tx, User }
import server/private_rows
import ./captains { Captain }
import ./guests { Guests }
import ./roles
import ./roles { Role }
import ./state { State }

pub fn is_let_in(user: User) -> Bool { user.role >= Role.captain.rank() }
pub fn is_captain(user: User) -> Bool { roles.with_rank(user.role) is :captain }
pub fn is_steward(user: User) -> Bool { user.role >= Role.steward.rank() }

pub fn check_let_in(user: User) {
  if not is_let_in(user) { fail calls.forbidden("Ask a steward to let you in first.") }
}

pub fn check_steward(user: User) {
  if not is_steward(user) { fail calls.forbidden("Only a steward can do that.") }
}

// A steward can't have a boat, since they decide what each party is said to need.
pub fn check_may_own_boat(user: User) {
  check_let_in(user)
  if not is_captain(user) { fail not_a_captain() }
}

// `user` has the role from when the request began. Stet refuses a change if that has since been
// lowered, but not if it has been raised.
pub fn check_may_list_boat(user: User, tx: Tx) {
  check_may_own_boat(user)
  if tx.members.get(user.id)?.role != Role.captain.rank() { fail not_a_captain() }
}

fn not_a_captain() -> calls.CallError { calls.forbidden("Only a captain can have a boat.") }

// Returns the captain, if the user is that captain or is a steward, who may act for any.
pub fn captain(db: State, user: User, id: Str) -> Captain {
  check_let_in(user)
  if id != user.id and not is_steward(user) {
    fail calls.forbidden("Only that captain or a steward can do that.")
  }

  found = db.captains.get(id) else fail calls.not_found("That boat isn't listed.")
  if found.id != id { panic("a captain is saved under their own id") }
  found
}

// Returns a party's name and note, or none if the user may not see them.
pub fn guests(db: State, user: User, number: Int) -> Guests? {
  claim if result is not none {
    user.role >= Role.steward.rank()
      or db.dock.parties.any(
        party => party.number == number and party.offers.any(it => it.captain_id == user.id)
      )
      or db.dock.voyages.any(it => it.party == number and it.place.captain.id == user.id)
  }

  if not is_steward(user) and not db.dock.is_serving(user.id, number) { return none }
  stored = try db.guests.get(number)
  copy try stored.read(private_rows.read_as(stored.owner))
}
