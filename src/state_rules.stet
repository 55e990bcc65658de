// The rules that `State.rules` holds every change to, by subject. They come in three kinds:
// - A `guard_rule` is checked as the change is saved.
// - A `keeps_rule` is too, and the line after it has `stet prove` show that no change can break it.
// - One under `if not tx.skips_proof` is proved, and never runs. The `if` lets off state.tests,
//   which breaks each rule that runs, on purpose.
import server/saved_state { Tx }
import ./captains { Listing }
import ./dock { Dock }
import ./dock_rules
import ./events { day_in_aswan }
import ./logbook_rules
import ./names { boat_key, has_direction_override, is_proper }
import ./roles { Role }
import ./state { State }

const max_daily_moves = 500

fn is_by_steward(tx: Tx) -> Bool { tx.role >= Role.steward.rank() }

// ## Names

pub fn check_names(before: State, after: State, edit tx: Tx) {
  only_own_name = after.names.all_changes(before.names, (id, _, _) => id == tx.user_id)
  kept_own_names =
    tx.keeps_rule("only a steward can set someone else's name", only_own_name or is_by_steward(tx))
  proved require kept_own_names

  proper_accounts = after.names.all_new_values(before.names, name => name, name => is_proper(name))
  proper_listings = all_saved_listings(before, after, listing => {
    is_proper(listing.captain_name) and is_proper(listing.boat_name)
  })

  kept_proper_names = tx.keeps_rule(
    "a name that's saved has a letter or a digit",
    proper_accounts and proper_listings,
  )
  proved require kept_proper_names

  kept_direction = tx.keeps_rule(
    "a boat's name that's saved has no direction override",
    all_saved_listings(before, after, it => not has_direction_override(it.boat_name)),
  )
  proved require kept_direction

  has_no_twin = all_saved_listings(before, after, listing => {
    after.captains.count_by(it => it.boat_name, boat_key(listing.boat_name)) == 1
  })

  tx.guard_rule("no two boats are listed under one name", has_no_twin)
}

// Tests each listing that the change added or edited. An edited one is tested whole, so it can't
// keep a name that an earlier release allowed and this one doesn't.
fn all_saved_listings(before: State, after: State, is_allowed: fn(Listing) -> Bool) -> Bool {
  after.captains.all_changes(before.captains, (_, _, row) => {
    captain = row else return true
    is_allowed(captain.listing)
  })
}

// ## Listings

pub fn check_listings(before: State, after: State, edit tx: Tx) {
  only_own_listing = after.captains.all_changes(before.captains, (id, _, _) => {
    id == tx.user_id and tx.role == Role.captain.rank()
  })

  kept_own_listings = tx.keeps_rule(
    "only its captain or a steward can change a listing",
    is_by_steward(tx) or only_own_listing,
  )
  proved require kept_own_listings

  new_boats_are_captains = after.captains.all_changes(before.captains, (id, was, listed) => {
    was is not none or listed is none or may_have_boat(tx, id)
  })

  new_roles_suit_boats =
    tx.members.new_roles().all(it => not after.captains.has(it.id) or may_have_boat(tx, it.id))
  tx.guard_rule(
    "only a captain's account has a boat",
    new_boats_are_captains and new_roles_suit_boats,
  )
}

// A captain who has no phone has no account either.
fn may_have_boat(tx: Tx, id: Str) -> Bool {
  member = tx.members.get(id) else return true
  member.role == Role.captain.rank()
}

// ## Places in the line

pub fn check_places(before: Dock, after: Dock, edit tx: Tx) {
  kept_own_moves = tx.keeps_rule(
    "only a steward can move another captain",
    is_by_steward(tx) or dock_rules.moves_only(before, after, tx.user_id),
  )
  proved require kept_own_moves

  // This binds stewards too.
  kept_places = tx.keeps_rule(
    "a captain who is skipped keeps their place",
    dock_rules.keeps_places(before, after),
  )
  proved require kept_places

  kept_decliners_back = tx.keeps_rule(
    "a captain who declines goes to the back",
    dock_rules.sends_decliners_back(before, after),
  )
  proved require kept_decliners_back

  kept_no_queue_jumper = tx.keeps_rule(
    "nobody jumps the line",
    dock_rules.has_no_queue_jumper(before, after, tx.now, may_restore: is_by_steward(tx)),
  )
  proved require kept_no_queue_jumper
}

// ## Offers

pub fn check_offers(before: Dock, after: Dock, edit tx: Tx) {
  kept_offers = tx.keeps_rule(
    "an offer stands until its captain moves or its party changes",
    dock_rules.keeps_offers(before, after),
  )
  proved require kept_offers

  kept_nobody_waiting = tx.keeps_rule(
    "no party waits while a free captain could take it",
    dock_rules.leaves_nobody_waiting(after),
  )
  proved require kept_nobody_waiting

  if not tx.skips_proof {
    proved require after.has_fair_offers_since(before)
  }
}

// ## Parties

pub fn check_parties(before: State, after: State, edit tx: Tx) {
  same_parties = dock_rules.keeps_parties(before.dock, after.dock)
  kept_parties = tx.keeps_rule(
    "only a steward can enter, change or remove a party",
    is_by_steward(tx) or same_parties,
  )
  proved require kept_parties

  no_new_guests = after.guests.all_changes(before.guests, (_, _, row) => row is none)
  kept_guests = tx.keeps_rule(
    "only a steward can write a party's name and note",
    is_by_steward(tx) or no_new_guests,
  )
  proved require kept_guests

  kept_captains_unmoved = tx.keeps_rule(
    "entering, changing or removing a party moves no captain",
    (same_parties and no_new_guests)
      or (after.dock.line == before.dock.line and after.dock.voyages == before.dock.voyages),
  )
  proved require kept_captains_unmoved
}

// ## The logbook

pub fn check_logbook(before: State, after: State, edit tx: Tx) {
  only_added_to = after.logbook.all_old_rows(before.logbook, _ => false)
  kept_old_entries = tx.keeps_rule("the logbook is never rewritten", only_added_to)
  proved require kept_old_entries

  is_logged = not after.logbook.all_changes(before.logbook, (_, _, _) => false)
  tx.guard_rule(
    "every change at the dock is logged",
    is_logged or dock_rules.is_unchanged(before.dock, after.dock),
  )

  // The logbook is never trimmed, so without this one captain could fill the disk.
  is_within_limit = is_by_steward(tx)
    or not is_logged
    or after.logbook.count_by(it => it.own_moves, (day_in_aswan(tx.now), tx.user_id))
      <= max_daily_moves
  tx.guard_rule(
    "a captain makes only so many moves in a day",
    is_within_limit,
    message: "That's too many moves for one day. Ask a steward to act for you.",
  )

  if not tx.skips_proof {
    proved require logbook_rules.logs_any_change(before, after)
    proved require logbook_rules.logs_each_offer(before, after)
    proved require logbook_rules.logs_no_false_offer(before, after)
    proved require logbook_rules.logs_each_lost_place(before, after)
    proved require logbook_rules.logs_each_earlier_place(before, after)
    proved require logbook_rules.logs_each_absence(before, after)
    proved require logbook_rules.logs_each_listing(before, after)
    proved require logbook_rules.names_each_boat(before, after)
    proved require logbook_rules.signs_each_entry(
      before,
      after,
      tx.now,
      if is_by_steward(tx) { before.names.row(tx.user_id) } else { none },
    )
  }
}
