// Proves that no reply depends on a party's name or note, except for those who may see them.
// Nothing calls this code.
import calls { Edit }
import server/backend { Now, Tx, User }
import server/private_rows { Private }
import ./board
import ./guests { Guests }
import ./parties { PartyDetails }
import ./roles { Role }
import ./state { State }

type Outcome<T, E> = replied(T) | refused(E)

fn outcome<T, E>(call: fn() -> T fails E) -> Outcome<T, E> {
  :replied(call() catch refusal { return :refused(refusal) })
}

// This asks neither src/access.stet nor the dock, so that a mistake there isn't repeated here.
fn may_know(db: State, viewer: User?, number: Int) -> Bool {
  user = viewer else return false
  user.role >= Role.steward.rank()
    or db.dock.parties.any(
      party => party.number == number and party.offers.any(it => it.captain_id == user.id)
    )
    or db.dock.voyages.any(it => it.party == number and it.place.captain.id == user.id)
}

// Whatever a party's name and note are, the board is the same for anyone else.
pub fn board_hides_guests(
  edit db: State,
  viewer: User?,
  now: Now,
  number: Int,
  other: Guests,
) -> ProofOnly<Bool> fails nothing {
  claim result

  if may_know(db, viewer, number) { return proof_only(true) }
  before = outcome(() => board.show(viewer, db, now))
  db.guests.put(number, Private(guests.owner, other))
  after = outcome(() => board.show(viewer, db, now))
  proof_only(identical(before, after))
}

// Anyone but a steward is refused a correction, and the refusal doesn't depend on any name.
pub fn correcting_hides_guests(
  edit db: State,
  edit tx: Tx,
  user: User,
  asked_number: Int,
  details: Edit<PartyDetails>,
  number: Int,
  other: Guests,
) -> ProofOnly<Bool> fails nothing {
  claim result

  if user.role >= Role.steward.rank() { return proof_only(true) }
  _ = parties.update(user, edit db, edit tx, asked_number, details) catch before {
    db.guests.put(number, Private(guests.owner, other))
    _ = parties.update(user, edit db, edit tx, asked_number, details) catch after {
      return proof_only(identical(before, after))
    }
  }

  proof_only(false)
}
