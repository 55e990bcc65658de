// What `State.rules` asks of the entries that a change writes in the logbook. These are proved for
// every change, and never run.
import time
import ./dock { Dock, Party }
import ./dock_rules
import ./events { Event }
import ./state { State }

pub type Key = (time.Date, Text)

// This is none unless the change added an entry under that key.
pub spec fn added(before: State, after: State, key: Key) -> Event? {
  if before.logbook.row(key) is none { after.logbook.row(key)?.event } else { none }
}

pub spec fn logs_any_change(before: State, after: State) -> Bool {
  dock_rules.is_unchanged(before.dock, after.dock)
    or any key: Key { added(before, after, key) is not none }
}

pub spec fn logs_each_offer(before: State, after: State) -> Bool {
  every party in after.dock.parties {
    not has_new_offer(before.dock, party) or any key: Key {
      added(before, after, key) is some(event) and reports_offer(event, after.dock, party)
    }
  }
}

pub spec fn logs_no_false_offer(before: State, after: State) -> Bool {
  every key: Key {
    if added(before, after, key) is some(event) and event is :offered(_, _, _, _) {
      any party in after.dock.parties {
        has_new_offer(before.dock, party) and reports_offer(event, after.dock, party)
      }
    }
  }
}

pub spec fn has_new_offer(before: Dock, party: Party) -> Bool {
  party.offer is some(offer) and every was in before.parties { was.offer?.id != offer.id }
}

// The event says who holds the party's offer, what the party needs, and who was skipped and why.
pub spec fn reports_offer(event: Event, dock: Dock, party: Party) -> Bool {
  :offered(captain, number, needs, skipped) = event else return false
  offer = party.offer else return false
  number == party.number
    and needs == party.needs
    and skipped == offer.skipped
    and captain.id == offer.captain_id
    and any place in dock.line {
      place.captain.id == captain.id and place.captain.listing.captain_name == captain.name
    }
}
