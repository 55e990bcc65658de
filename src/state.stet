// What the server saves, and the rules that it follows. Each change is synced to disk before the
// reply is sent.
import time
import server/members
import server/private_rows { Private }
import server/saved_state
import server/store
import ./captains { Captain }
import ./dock { Dock }
import ./events { Entry }
import ./guests { Guests }
import ./logbook
import ./names { UserName, boat_key }
import ./roles { Role }
import ./state_rules

// The names are kept apart by a rule, and not by `add_unique`. With that, the server wouldn't start
// if an earlier release had told two names apart and this one doesn't.
pub data CaptainIndexes { boat_name: store.Index<Text> }

pub CaptainIndexes is store.Indexes<Text, Captain> {
  fn add_keys(edit self, _id: Text, captain: Captain) {
    @boat_name.add(boat_key(captain.listing.boat_name))
  }
}

// A trip that was called off is found by its party's number, or a boatload's by its offer's id.
// `own_moves` has what each captain did for themselves on each day.
pub data EntryIndexes {
  called_off: store.Index<Int>,
  boatload_called_off: store.Index<Int>,
  own_moves: store.Index<(time.Date, Text)>,
}

pub EntryIndexes is store.Indexes<(time.Date, Text), Entry> {
  fn add_keys(edit self, key: (time.Date, Text), entry: Entry) {
    if entry.event is :called_off(_, party) {
      match entry.portion?.offer_id {
        some(id) => @boatload_called_off.add(id)
        none => @called_off.add(party)
      }
    }

    if entry.steward is not none or entry.event is :offered(_, _, _, _) { return }
    if entry.event.captain() is some(captain) { @own_moves.add((key.0, captain.id)) }
  }
}

pub type State {
  // By user id. Show these to others, and not email addresses.
  pub names: store.Table<Text, UserName> = store.Table(),
  pub captains: store.Table<Text, Captain, store.InMemory, CaptainIndexes> = store.Table(),

  // This is saved whole. It has only who is at the dock now, so it doesn't grow with time.
  pub dock: Dock = Dock(),
  pub guests: store.Table<Int, Private<Guests>> = store.Table(),  // by the party's number

  // By the day in Aswan, and then in order. It grows for ever, so it's on disk.
  pub logbook: store.Table<(time.Date, Text), Entry, store.OnDisk, EntryIndexes> = store.Table(),
}

pub State is store.Tables

pub const database = saved_state.Database<State>.new()

// Users sign in with an email address that they've shown is theirs. Their session is in a cookie.
pub const store_options: saved_state.Options = saved_state.Options {
  members: members.Options {
    token_transport: :cookie,
    names: :confirmed_emails,
    // So that an admin who leaves can be removed by another.
    top_role: Role.admin.rank(),
  },
}

pub State is saved_state.Stored {
  keeps_members = true
  keeps_jobs = true
  staff_role = Role.steward.rank()  // The lowest rank for an export that takes `Staff`.

  // Almost any change can free a captain or a party. Offers are made here so that no mutation can
  // forget to.
  fn add_to_change(before: State, edit after: State, edit tx: saved_state.Tx) {
    after.dock.make_offers(tx.now)
    logbook.record_offers(edit after, edit tx, before.dock)
    forget_past_guests(edit after)
  }

  // This runs after every change, whichever mutation, job or sign-up made it. If a rule is broken,
  // nothing is saved.
  fn rules(before: State, after: State, edit tx: saved_state.Tx) {
    // A new table won't compile until it's listed here, so that it isn't left without rules.
    State { names: _, captains: _, dock: _, guests: _, logbook: _ } = after

    state_rules.check_names(before, after, edit tx)
    state_rules.check_listings(before, after, edit tx)
    state_rules.check_places(before.dock, after.dock, edit tx)
    state_rules.check_offers(before.dock, after.dock, edit tx)
    state_rules.check_parties(before, after, edit tx)
    state_rules.check_logbook(before, after, edit tx)

    // These prove what `invariants` tests. They have to stay here, since it takes a
    // `proved require` in this function for those in state_rules to be asked of each change, and
    // not of any two states.
    if not tx.skips_proof {
      proved require if has_listings_as_saved(before) { has_listings_as_saved(after) }
      proved require has_only_current_guests(after)
    }
  }

  fn invariants(_before: State, after: State, edit checks: saved_state.Checks) {
    State { captains, dock, guests, .. } = after

    is_as_listed = dock.line.all(place => captains.get(place.captain.id) == place.captain)
      and dock.voyages.all(voyage => captains.get(voyage.place.captain.id) == voyage.place.captain)
    checks.guard_rule("a listing doesn't change while its boat is in the line or out", is_as_listed)

    are_current = guests.all().keys().all(number => dock.has_party(number))
    checks.guard_rule("a party's name isn't kept once it has gone", are_current)
  }
}

fn forget_past_guests(edit db: State) {
  claim identical(db, State { ..old db, guests: db.guests })
  claim every number: Int {
    db.guests.row(number)
      == if db.dock.has_party(number) { (old db).guests.row(number) } else { none }
  }

  for number in db.guests.all().keys() {
    if not db.dock.has_party(number) { db.guests.remove(number) }
  }
}

// ## What the claims mean

spec fn has_listings_as_saved(db: State) -> Bool {
  (every place in db.dock.line { db.captains.row(place.captain.id) == place.captain })
    and every it in db.dock.voyages { db.captains.row(it.place.captain.id) == it.place.captain }
}

spec fn has_only_current_guests(db: State) -> Bool {
  every number: Int {
    db.guests.row(number) is none
      or (any party in db.dock.parties { party.number == number })
      or any voyage in db.dock.voyages { voyage.party == number }
  }
}
