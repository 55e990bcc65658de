// What a steward does about the parties that come to the dock.
import calls { Edit }
import server/backend { Staff, Tx, User }
import server/private_rows { Private }
import ./access
import ./dock { Party }
import ./fit { Needs }
import ./guests { Guests }
import ./logbook { record }
import ./state { State }

pub data PartyDetails { guests: Guests, needs: Needs }

// Returns the party's number.
// allow(mass-assignment): a steward sets all that's saved about the guests.
export mutation add(_: Staff, edit db: State, edit tx: Tx, details: PartyDetails) -> Int {
  number = db.dock.add_party(details.needs, tx.now)
  db.guests.insert(number, Private(guests.owner, details.guests))
  record(edit db, edit tx, :arrived(number, details.needs))
  number
}

// allow(mass-assignment): a steward sets all that's saved about the guests.
export mutation update(
  user: User,
  edit db: State,
  edit tx: Tx,
  number: Int,
  details: Edit<PartyDetails>,
) -> PartyDetails {
  access.check_steward(user)
  saved = PartyDetails {
    needs: db.dock.waiting_party(number).needs,
    guests: access.guests(db, user, number) else panic("a steward sees every party's name"),
  }

  edited = details.over(saved)

  // Correcting only a name mustn't take the offer out of a captain's hands.
  if edited.needs != saved.needs {
    db.dock.change_needs(number, edited.needs)
    record(edit db, edit tx, :needs_changed(number, edited.needs))
  }

  db.guests.put(number, Private(guests.owner, edited.guests))
  edited
}

export mutation ask_again(_: Staff, edit db: State, edit tx: Tx, number: Int) {
  db.dock.ask_again(number)
  record(edit db, edit tx, :asked_again(number))
}

// For a party that has given up waiting.
export mutation remove(_: Staff, edit db: State, edit tx: Tx, number: Int) {
  db.dock.remove_party(number)
  record(edit db, edit tx, :party_left(number))
}

// `captain_name` is none if the party would have to wait.
pub data Forecast { captain_name: Text?, skipped: Int }

// Says who would be offered a party with these needs, so that a steward can tell them at once.
export query forecast(_: Staff, db: State, needs: Needs) -> Forecast {
  skipped = db.dock.skips_for(Party { number: 0, needs, arrived: Moment.epoch() }).size
  Forecast { captain_name: db.dock.line.get(skipped)?.captain.listing.captain_name, skipped }
}
