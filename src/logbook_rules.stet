// What `State.rules` asks of the entries that a change writes in the logbook. These are proved for
// every change, and never run.
import time
import ./captains { Captain }
import ./dock { Dock, Offer, Party, Place }
import ./dock_rules
import ./events { Entry, Event, Named }
import ./state { State }

pub type Key = (time.Date, Text)

// This is none unless the change added an entry under that key.
pub spec fn added(before: State, after: State, key: Key) -> Entry? {
  if before.logbook.row(key) is none { after.logbook.row(key) } else { none }
}

pub spec fn logs_any_change(before: State, after: State) -> Bool {
  dock_rules.is_unchanged(before.dock, after.dock)
    or any key: Key { added(before, after, key) is not none }
}

pub spec fn logs_each_offer(before: State, after: State) -> Bool {
  every party in after.dock.parties {
    every offer in party.offers {
      not is_new(offer, before.dock) or any key: Key {
        added(before, after, key) is some(entry) and reports_offer(entry, after.dock, party, offer)
      }
    }
  }
}

pub spec fn logs_no_false_offer(before: State, after: State) -> Bool {
  every key: Key {
    if added(before, after, key) is some(entry) and entry.event is :offered(_, _, _, _) {
      reports_new_offer(entry, before.dock, after.dock)
    }
  }
}

// A listing decides who is skipped, so the logbook has each one as it was saved.
pub spec fn logs_each_listing(before: State, after: State) -> Bool {
  every id: Text {
    identical(before.captains.row(id), after.captains.row(id)) or any key: Key {
      added(before, after, key)?.event is some(event) and reports_listing(event, after, id)
    }
  }
}

spec fn reports_listing(event: Event, after: State, captain_id: Text) -> Bool {
  match event {
    :listed(captain, listing) =>
      captain.id == captain_id and after.captains.row(captain_id)?.listing == listing
    :unlisted(captain) => captain.id == captain_id and after.captains.row(captain_id) is none
    else => false
  }
}

// Each new entry has the change's time. Apart from offers, which nobody chooses, it also has the
// name of the steward who made the change, if one did.
pub spec fn signs_each_entry(before: State, after: State, now: Moment, steward: Text?) -> Bool {
  every key: Key {
    if before.logbook.row(key) is none and after.logbook.row(key) is some(entry) {
      entry.at == now
        and entry.steward == if entry.event is :offered(_, _, _, _) { none } else { steward }
    }
  }
}

// A new entry calls a captain and their boat what the fleet does, or did until this change removed
// them. An offer's names are those in the line, as `reports_offer` says.
pub spec fn names_each_boat(before: State, after: State) -> Bool {
  every key: Key {
    if added(before, after, key)?.event is some(event) and event.captain() is some(named) {
      event is :offered(_, _, _, _)
        or ((after.captains.row(named.id) else before.captains.row(named.id)) is some(captain)
          and is_name_of(named, captain))
    }
  }
}

pub spec fn is_name_of(named: Named, captain: Captain) -> Bool {
  named.id == captain.id
    and named.name == captain.listing.captain_name
    and named.boat_name == captain.listing.boat_name
}

// Only a trip that the logbook shows as called off gives a captain an earlier place. Anyone else
// who enters the line, such as a captain who comes back, is behind all who were in it.
pub spec fn logs_each_earlier_place(before: State, after: State) -> Bool {
  every place in after.dock.line {
    dock_rules.has_place(before.dock, place)
      or (every other in before.dock.line { other.turn < place.turn })
      or any key: Key {
        added(before, after, key)?.event is some(:called_off(captain, _))
          and captain.id == place.captain.id
      }
  }
}

// Whoever loses their place can look up whether they accepted, declined or were sent ashore.
pub spec fn logs_each_lost_place(before: State, after: State) -> Bool {
  every place in before.dock.line {
    dock_rules.has_place(after.dock, place) or any key: Key {
      added(before, after, key) is some(entry)
        and reports_loss(entry, before.dock, after.dock, place.captain.id)
    }
  }
}

spec fn reports_loss(entry: Entry, before: Dock, after: Dock, captain_id: Str) -> Bool {
  is_in_line = any place in after.line { place.captain.id == captain_id }
  is_out = any voyage in after.voyages { voyage.place.captain.id == captain_id }
  match entry.event {
    :went_ashore(captain) => captain.id == captain_id and not is_in_line and not is_out
    :declined(captain, number) => captain.id == captain_id
      and is_in_line
      and any party in before.parties {
        party.number == number and any offer in party.offers {
          offer.captain_id == captain_id and gives_boatload(entry, party, offer)
        }
      }
    :accepted(captain, number, people) => captain.id == captain_id
      and is_out
      and any party in before.parties {
        party.number == number and any offer in party.offers {
          offer.captain_id == captain_id
            and offer.people == people
            and gives_boatload(entry, party, offer)
        }
      }
    else => false
  }
}

// A captain in the line only becomes away, or stops being away, by a move that the logbook has. So
// nobody joins as away, and an absence never runs out or starts again by itself.
pub spec fn logs_each_absence(before: State, after: State) -> Bool {
  every place in after.dock.line {
    before.dock.line.has(place) or was_never_away(place, before.dock) or any key: Key {
      added(before, after, key) is some(entry) and reports_absence(entry, place)
    }
  }
}

spec fn was_never_away(place: Place, before: Dock) -> Bool {
  place.away_since is none
    and every was in before.line { was.captain.id != place.captain.id or was.away_since is none }
}

spec fn reports_absence(entry: Entry, place: Place) -> Bool {
  match entry.event {
    :stepped_away(captain) => captain.id == place.captain.id and place.away_since == entry.at
    :returned_to_place(captain) => captain.id == place.captain.id and place.away_since is none
    else => false
  }
}

spec fn gives_boatload(entry: Entry, party: Party, offer: Offer) -> Bool {
  portion = entry.portion else return party.needs.group is none
  party.needs.group is not none and portion.offer_id == offer.id and portion.people == offer.people
}

pub spec fn is_new(offer: Offer, before: Dock) -> Bool {
  every was in before.parties {
    every earlier in was.offers { earlier.id != offer.id }
  }
}

pub spec fn reports_new_offer(entry: Entry, before: Dock, after: Dock) -> Bool {
  any party in after.parties {
    any offer in party.offers {
      is_new(offer, before) and reports_offer(entry, after, party, offer)
    }
  }
}

// The entry says who holds the offer, what the party needs, and who was skipped and why.
pub spec fn reports_offer(entry: Entry, dock: Dock, party: Party, offer: Offer) -> Bool {
  :offered(captain, number, needs, skipped) = entry.event else return false
  number == party.number
    and needs == party.needs
    and skipped == offer.skipped
    and gives_boatload(entry, party, offer)
    and captain.id == offer.captain_id
    and any place in dock.line { is_name_of(captain, place.captain) }
}
