// What a steward does about the parties that come to the dock.
import calls { Edit }
import server/backend { Staff, Tx, User }
import server/private_rows { Private }
import ./access
import ./dock { Party }
import ./events { Event, Named, Portion }
import ./fit { Needs }
import ./guests { Guests }
import ./logbook { record }
import ./logbook_rules { Key, added }
import ./state { State }

pub data PartyDetails { guests: Guests, needs: Needs }

// Returns the party's number.
// allow(mass-assignment): a steward sets all that's saved about the guests.
export mutation add(_: Staff, edit db: State, edit tx: Tx, details: PartyDetails) -> Int {
  claim if succeeds {
    db.dock.parties
        == old db.dock.parties + [Party { number: result, needs: details.needs, arrived: tx.now }]
      and keeps_name_apart(old db, db, tx, :arrived(result, details.needs))
  }

  number = db.dock.add_party(details.needs, tx.now)
  db.guests.insert(number, Private(guests.owner, details.guests))
  record(edit db, edit tx, :arrived(number, details.needs))
  number
}

// allow(mass-assignment): a steward sets all that's saved about the guests.
export mutation update(
  user: User,
  edit db: State,
  edit tx: Tx,
  number: Int,
  details: Edit<PartyDetails>,
) -> PartyDetails {
  claim if succeeds {
    (any party in db.dock.parties { party.number == number and party.needs == result.needs })
      and keeps_name_apart(old db, db, tx, :needs_changed(number, result.needs))
  }

  // Unless the party needs something else, its offer and its declines stand.
  claim if succeeds {
    identical(db.dock, old db.dock) or every party in old db.dock.parties {
      party.number != number or not party.needs.is_same_as(result.needs)
    }
  }

  access.check_steward(user)
  saved = PartyDetails {
    needs: db.dock.waiting_party(number).needs,
    guests: access.guests(db, user, number) else panic("a steward sees every party's name"),
  }

  var edited = details.over(saved)
  if edited.needs.is_same_as(saved.needs) { edited.needs = saved.needs }

  // Correcting only a name mustn't take the offer out of a captain's hands.
  if edited.needs != saved.needs {
    db.dock.change_needs(number, edited.needs)
    record(edit db, edit tx, :needs_changed(number, edited.needs))
  }

  db.guests.put(number, Private(guests.owner, edited.guests))
  edited
}

export mutation ask_again(_: Staff, edit db: State, edit tx: Tx, number: Int) {
  db.dock.ask_again(number)
  record(edit db, edit tx, :asked_again(number))
}

// For a party that has given up waiting. A group's boats that are out aren't affected.
export mutation remove(_: Staff, edit db: State, edit tx: Tx, number: Int) {
  party = db.dock.waiting_party(number)
  portion = party.needs.group.map(_ => Portion { people: party.on_dock(), offer_id: none })
  db.dock.remove_party(number)
  record(edit db, edit tx, :party_left(number), portion: portion)
}

pub data ForecastBoatload { captain: Named, people: Int }

// `captain` is the first who would be asked, and is none if the whole party would have to wait.
pub data Forecast { captain: Named?, skipped: Int, boatloads: List<ForecastBoatload>, waiting: Int }

// Says who would be offered a party with these needs, so that a steward can tell them at once. It's
// none if the party would be refused.
export query forecast(_: Staff, db: State, needs: Needs) -> Forecast? {
  if not needs.is_valid() { return none }
  var party = Party { number: 0, needs, arrived: Moment.epoch() }
  while db.dock.next_offer(party, party.arrived) is some(offer) { party.offers.push(offer) }
  boatloads = party.offers.map(offer => ForecastBoatload {
    captain: Named(db.dock.holder_of(offer)),
    people: offer.people,
  })

  Forecast {
    captain: boatloads.first()?.captain,
    skipped: party.offers.first()?.skipped.size else db.dock.line.size,
    boatloads,
    waiting: party.waiting(),
  }
}

// ## What the claims mean

// A party's name isn't copied to where others could read it. The logbook gets at most this event,
// under the steward's own name.
spec fn keeps_name_apart(before: State, after: State, tx: Tx, event: Event) -> Bool {
  identical(after, State {
    ..before,
    dock: after.dock,
    guests: after.guests,
    logbook: after.logbook,
  })
    and after.dock.line == before.dock.line
    and after.dock.voyages == before.dock.voyages
    and every key: Key {
      added(before, after, key) is none
        or (after.logbook.row(key) is some(entry)
          and entry.event == event
          and entry.portion is none
          and (entry.steward is none or entry.steward == before.names.row(tx.user_id)))
    }
}
