// What the server saves, and the rules that it follows. Each change is synced to disk before the
// reply is sent.
import time
import server/members
import server/private_rows { Private }
import server/saved_state
import server/store
import ./captains { Captain }
import ./dock { Dock }
import ./dock_rules
import ./events { Entry, day_in_aswan }
import ./guests { Guests }
import ./logbook
import ./logbook_rules
import ./names { has_direction_override, is_proper }
import ./roles { Role }

const max_daily_moves = 500

// A form shows the message that follows each `where`.
pub type UserName = Text
  where not it.is_blank(), "A name needs at least one letter or digit.",
    it.char_count() <= 100, "Enter a name of up to 100 characters."

// The names are kept apart by a rule, and not by `add_unique`. With that, the server wouldn't start
// if an earlier release had told two names apart and this one doesn't.
pub data CaptainIndexes { boat_name: store.Index<Text> }

pub CaptainIndexes is store.Indexes<Text, Captain> {
  fn add_keys(edit self, _id: Text, captain: Captain) { @boat_name.add(captain.listing.boat_key()) }
}

// A trip that was called off is found by its party's number, or a boatload's by its offer's id.
// `own_moves` has what each captain did for themselves on each day.
pub data EntryIndexes {
  called_off: store.Index<Int>,
  boatload_called_off: store.Index<Int>,
  own_moves: store.Index<(time.Date, Text)>,
}

pub EntryIndexes is store.Indexes<(time.Date, Text), Entry> {
  fn add_keys(edit self, key: (time.Date, Text), entry: Entry) {
    if entry.event is :called_off(_, party) {
      match entry.portion?.offer_id {
        some(id) => @boatload_called_off.add(id)
        none => @called_off.add(party)
      }
    }

    if entry.steward is not none or entry.event is :offered(_, _, _, _) { return }
    if entry.event.captain() is some(captain) { @own_moves.add((key.0, captain.id)) }
  }
}

pub type State {
  // By user id. Show these to others, and not email addresses.
  pub names: store.Table<Text, UserName> = store.Table(),
  pub captains: store.Table<Text, Captain, store.InMemory, CaptainIndexes> = store.Table(),

  // This is saved whole. It has only who is at the dock now, so it doesn't grow with time.
  pub dock: Dock = Dock(),
  pub guests: store.Table<Int, Private<Guests>> = store.Table(),  // by the party's number

  // By the day in Aswan, and then in order. It grows for ever, so it's on disk.
  pub logbook: store.Table<(time.Date, Text), Entry, store.OnDisk, EntryIndexes> = store.Table(),
}

pub State is store.Tables

pub const database = saved_state.Database<State>.new()

// Users sign in with an email address that they've shown is theirs. Their session is in a cookie.
pub const store_options: saved_state.Options = saved_state.Options {
  members: members.Options {
    token_transport: :cookie,
    names: :confirmed_emails,
    // So that an admin who leaves can be removed by another.
    top_role: Role.admin.rank(),
  },
}

pub State is saved_state.Stored {
  keeps_members = true
  keeps_jobs = true
  staff_role = Role.steward.rank()  // The lowest rank for an export that takes `Staff`.

  // Almost any change can free a captain or a party. Offers are made here so that no mutation can
  // forget to.
  fn add_to_change(before: State, edit after: State, edit tx: saved_state.Tx) {
    after.dock.make_offers(tx.now)
    logbook.record_offers(edit after, edit tx, before.dock)
    forget_past_guests(edit after)
  }

  // This runs after every change, whichever mutation, job or sign-up made it. If a rule is broken,
  // nothing is saved. state.tests breaks each one that runs, on purpose.
  fn rules(before: State, after: State, edit tx: saved_state.Tx) {
    // A new table won't compile until it's listed here.
    State { names, captains, dock, guests, logbook: entries } = after
    is_steward = tx.role >= Role.steward.rank()

    only_own_name = names.all_changes(before.names, (member_id, _, _) => member_id == tx.user_id)
    kept_names =
      tx.keeps_rule("only a steward can set someone else's name", only_own_name or is_steward)
    proved require kept_names

    proper_names = names.all_new_values(before.names, name => name, name => is_proper(name))

    // An edited listing is tested whole, so an old one can't keep a name that isn't proper.
    proper_listings = captains.all_changes(before.captains, (_, _, row) => {
      listing = row?.listing else return true
      is_proper(listing.captain_name) and is_proper(listing.boat_name)
    })

    kept_proper =
      tx.keeps_rule("a name that's saved has a letter or a digit", proper_names and proper_listings)
    proved require kept_proper

    boats_read_as_typed = captains.all_changes(before.captains, (_, _, row) => {
      listing = row?.listing else return true
      not has_direction_override(listing.boat_name)
    })

    kept_direction =
      tx.keeps_rule("a boat's name that's saved has no direction override", boats_read_as_typed)
    proved require kept_direction

    only_own_listing = captains.all_changes(before.captains, (id, _, _) => {
      id == tx.user_id and tx.role == Role.captain.rank()
    })

    kept_listings = tx.keeps_rule(
      "only its captain or a steward can change a listing",
      is_steward or only_own_listing,
    )
    proved require kept_listings

    only_captains = captains.all_changes(before.captains, (id, was, listed) => {
      was is not none or listed is none or may_have_boat(tx, id)
    }) and tx.members.new_roles().all(it => not captains.has(it.id) or may_have_boat(tx, it.id))

    tx.guard_rule("only a captain's account has a boat", only_captains)

    has_own_name = captains.all_changes(before.captains, (_, _, row) => {
      listing = row?.listing else return true
      captains.count_by(it => it.boat_name, listing.boat_key()) == 1
    })

    tx.guard_rule("no two boats are listed under one name", has_own_name)

    kept_places = tx.keeps_rule(
      "only a steward can move another captain",
      is_steward or dock_rules.moves_only(before.dock, dock, tx.user_id),
    )
    proved require kept_places

    // This binds stewards too.
    kept_skipped = tx.keeps_rule(
      "a captain who is skipped keeps their place",
      dock_rules.keeps_places(before.dock, dock),
    )
    proved require kept_skipped

    kept_declines = tx.keeps_rule(
      "a captain who declines goes to the back",
      dock_rules.sends_decliners_back(before.dock, dock),
    )
    proved require kept_declines

    kept_offers = tx.keeps_rule(
      "an offer stands until its captain moves or its party changes",
      dock_rules.keeps_offers(before.dock, dock),
    )
    proved require kept_offers

    kept_order = tx.keeps_rule(
      "nobody jumps the line",
      dock_rules.has_no_queue_jumper(before.dock, dock, tx.now, may_restore: is_steward),
    )
    proved require kept_order

    kept_moving = tx.keeps_rule(
      "no party waits while a free captain could take it",
      dock_rules.leaves_nobody_waiting(dock),
    )
    proved require kept_moving

    same_parties = dock_rules.keeps_parties(before.dock, dock)
    kept_parties = tx.keeps_rule(
      "only a steward can enter, change or remove a party",
      is_steward or same_parties,
    )
    proved require kept_parties

    no_new_guests = guests.all_changes(before.guests, (_, _, row) => row is none)
    kept_guests =
      tx.keeps_rule("only a steward can write a party's name and note", is_steward or no_new_guests)
    proved require kept_guests

    kept_still = tx.keeps_rule(
      "entering, changing or removing a party moves no captain",
      (same_parties and no_new_guests)
        or (dock.line == before.dock.line and dock.voyages == before.dock.voyages),
    )
    proved require kept_still

    only_added_to = entries.all_old_rows(before.logbook, _ => false)
    kept_logbook = tx.keeps_rule("the logbook is never rewritten", only_added_to)
    proved require kept_logbook

    is_logged = not entries.all_changes(before.logbook, (_, _, _) => false)
    tx.guard_rule(
      "every change at the dock is logged",
      is_logged or dock_rules.is_unchanged(before.dock, dock),
    )

    // The logbook is never trimmed, so without this one captain could fill the disk.
    is_within_limit = is_steward
      or not is_logged
      or entries.count_by(it => it.own_moves, (day_in_aswan(tx.now), tx.user_id)) <= max_daily_moves
    tx.guard_rule(
      "a captain makes only so many moves in a day",
      is_within_limit,
      message: "That's too many moves for one day. Ask a steward to act for you.",
    )

    // These are proved, and never run. The `if` lets off the tests that break a rule on purpose.
    if not tx.skips_proof {
      proved require if has_listings_as_saved(before) { has_listings_as_saved(after) }
      proved require has_only_current_guests(after)
      proved require dock.has_fair_offers_since(before.dock)
      proved require logbook_rules.logs_any_change(before, after)
      proved require logbook_rules.logs_each_offer(before, after)
      proved require logbook_rules.logs_no_false_offer(before, after)
      proved require logbook_rules.logs_each_lost_place(before, after)
      proved require logbook_rules.logs_each_earlier_place(before, after)
      proved require logbook_rules.logs_each_absence(before, after)
      proved require logbook_rules.logs_each_listing(before, after)
      proved require logbook_rules.names_each_boat(before, after)
      proved require logbook_rules.signs_each_entry(
        before,
        after,
        tx.now,
        if is_steward { before.names.row(tx.user_id) } else { none },
      )
    }
  }

  fn invariants(_before: State, after: State, edit checks: saved_state.Checks) {
    State { captains, dock, guests, .. } = after

    is_as_listed = dock.line.all(place => captains.get(place.captain.id) == place.captain)
      and dock.voyages.all(voyage => captains.get(voyage.place.captain.id) == voyage.place.captain)
    checks.guard_rule("a listing doesn't change while its boat is in the line or out", is_as_listed)

    are_current = guests.all().keys().all(number => dock.has_party(number))
    checks.guard_rule("a party's name isn't kept once it has gone", are_current)
  }
}

// A captain who has no phone has no account either.
fn may_have_boat(tx: saved_state.Tx, id: Str) -> Bool {
  member = tx.members.get(id) else return true
  member.role == Role.captain.rank()
}

fn forget_past_guests(edit db: State) {
  claim identical(db, State { ..old db, guests: db.guests })
  claim every number: Int {
    db.guests.row(number)
      == if db.dock.has_party(number) { (old db).guests.row(number) } else { none }
  }

  for number in db.guests.all().keys() {
    if not db.dock.has_party(number) { db.guests.remove(number) }
  }
}

// ## What the claims mean

spec fn has_listings_as_saved(db: State) -> Bool {
  (every place in db.dock.line { db.captains.row(place.captain.id) == place.captain })
    and every it in db.dock.voyages { db.captains.row(it.place.captain.id) == it.place.captain }
}

spec fn has_only_current_guests(db: State) -> Bool {
  every number: Int {
    db.guests.row(number) is none
      or (any party in db.dock.parties { party.number == number })
      or any voyage in db.dock.voyages { voyage.party == number }
  }
}
