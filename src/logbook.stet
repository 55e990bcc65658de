// The record of all that has happened at the dock, a day at a time.
import time
import server/backend { Now, Tx, User }
import ./access
import ./dock { Dock }
import ./events { Entry, Event, Named, Portion, day_in_aswan, portion_of }
import ./logbook_rules { Key, added, is_new, reports_new_offer, reports_offer }
import ./roles { Role }
import ./state { State }
import ./tally { DayTotals }

// For something that the caller has done.
pub fn record(edit db: State, edit tx: Tx, take event: Event, portion: Portion? = none) {
  steward = if tx.role >= Role.steward.rank() { db.names.get(tx.user_id) } else { none }
  add(edit db, edit tx, Entry { at: tx.now, event, steward, portion })
}

// Records the offers that have been made since `before`. Nobody chooses those, so they name no
// steward.
pub fn record_offers(edit db: State, edit tx: Tx, before: Dock) {
  claim db.dock == old db.dock
  claim every key: Key {
    (old db).logbook.row(key) is none or db.logbook.row(key) == (old db).logbook.row(key)
  }

  claim every party in db.dock.parties {
    every offer in party.offers {
      not is_new(offer, before) or any key: Key {
        added(old db, db, key) is some(entry) and reports_offer(entry, db.dock, party, offer)
      }
    }
  }

  claim not db.dock.has_new_offer_since(before)
    or any key: Key { added(old db, db, key) is not none }

  claim every key: Key {
    if added(old db, db, key) is some(entry) { reports_new_offer(entry, before, db.dock) }
  }

  claim every key: Key {
    if (old db).logbook.row(key) is none and db.logbook.row(key) is some(entry) {
      entry.at == tx.now and entry.steward is none
    }
  }

  for party in copy db.dock.parties {
    for offer in party.offers {
      if before.parties.any(was => was.offers.any(earlier => earlier.id == offer.id)) { continue }
      captain = Named(db.dock.holder_of(offer))
      event = Event.offered(captain, party.number, party.needs, offer.skipped)
      portion = portion_of(party.needs, offer)
      add(edit db, edit tx, Entry { at: tx.now, event, steward: none, portion })
    }
  }
}

fn add(edit db: State, edit tx: Tx, take entry: Entry) {
  db.logbook.insert((day_in_aswan(entry.at), tx.new_id()), entry)
}

pub data ShownEntry { key id: Text, at: Moment, event: Event, steward: Text?, portion: Portion? }

// `next` is what to pass as `before` for the earlier entries, if there are any.
pub data EntryPage { entries: List<ShownEntry>, next: Text? }

const page_size = 40

// Gives a day's entries, newest first. With no `day` that's today, and with a `captain_id` it's
// only those in which that captain moved, answered or was skipped.
export query entries(
  user: User,
  db: State,
  now: Now,
  day: time.Date?,
  captain_id: Text?,
  before: Text?,
) -> EntryPage {
  access.check_let_in(user)
  newest_first = db.logbook.all().under(day else day_in_aswan(now)).reversed()
  page = newest_first.page(before else "", page_size, (key, entry) => {
    if captain_id is some(id) and not entry.event.concerns(id) { return none }
    ShownEntry {
      id: key.1,
      at: entry.at,
      event: entry.event,
      steward: entry.steward,
      portion: entry.portion,
    }
  })

  EntryPage { entries: page.items, next: page.next }
}

pub data DaySummary { day: time.Date, today: time.Date, totals: DayTotals }

export query summary(user: User, db: State, now: Now, day: time.Date?) -> DaySummary {
  access.check_let_in(user)
  today = day_in_aswan(now)
  chosen = day else today
  var counter = tally.Counter()
  for row in db.logbook.all().under(chosen) {
    entry = row.value()
    counter.add(entry.event, trip_was_called_off(db, entry))
  }

  DaySummary { day: chosen, today, totals: counter.totals() }
}

// Whether the entry began a trip that was later called off. This goes by an index, since that may
// happen just after midnight.
fn trip_was_called_off(db: State, entry: Entry) -> Bool {
  :accepted(_, party, _) = entry.event else return false
  if entry.portion?.offer_id is some(id) {
    return db.logbook.count_by(it => it.boatload_called_off, id) > 0
  }

  db.logbook.count_by(it => it.called_off, party) > 0
}
