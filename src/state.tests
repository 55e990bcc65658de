// These tests break each rule in `State.rules` on purpose. The mutations never do, so nothing else
// would notice if a rule were weakened or removed.
import ./dock_rules
import ./fit { Needs }
import ./helpers { listing_for }

const noon = Moment.epoch()
const day = time.date(noon)
const an_entry = Entry { at: noon, event: :party_left(9), steward: none }
const a_pair = Needs { people: 2, trip: :sunset, languages: [:arabic, :english] }

fn captain(id: Str, seats: Int = 8) -> Captain {
  Captain { id, listing: listing_for(id, seats: seats) }
}

// Omar is out with party 1. Nour is offered party 2, Bakri is behind him, and Idris is ashore.
fn sample_state() -> State {
  var sample = State {}
  for id in ["omar", "nour", "bakri", "idris"] { sample.captains.put(id, captain(id)) }
  for id in ["omar", "nour", "bakri"] { sample.dock.join(captain(id), noon) }
  for _ in 0..2 { _ = sample.dock.add_party(a_pair, noon) }
  sample.dock.make_offers(noon)
  sample.dock.accept("omar", noon)
  sample.logbook.insert((day, "1"), an_entry)
  sample
}

// Returns the first rule that the change breaks, so that one rule can't cover for another. Samira
// is a steward, Mal is a newcomer, and anyone else is a captain.
fn broken_by<E>(
  user_id: Str,
  is_logged: Bool = true,
  now: Moment = noon,
  make_edit: fn(edit State) fails E,
) -> Text? {
  role: Role = match user_id {
    "samira" => :steward
    "mal" => :newcomer
    else => :captain
  }

  before = sample_state()
  var after = copy before, tx = saved_state.fake_tx(user_id, now, role.rank())
  make_edit(edit after)
  if is_logged { after.logbook.insert((day, "2"), an_entry) }
  saved_state.run_rules(before, after, edit tx)
  "{try tx.broken_rule?.reason}"
}

test "only a steward can set someone else's name" {
  rule = "only a steward can set someone else's name"
  expect broken_by(each("omar", "samira"), db => db.names.put("omar", "Omar")) is none
  expect broken_by("nour", db => db.names.put("omar", "Omar")) == rule
}

test "a name that's saved has a letter or a digit" {
  (rule, unseen) = ("a name that's saved has a letter or a digit", "\u{200f}")
  expect broken_by("samira", db => db.names.put("omar", unseen)) == rule
  for id in ["idris", "new"] {
    var (nameless, boatless) = (captain(id), captain(id))
    nameless.listing.captain_name = unseen
    boatless.listing.boat_name = unseen
    expect broken_by("samira", db => db.captains.put(id, nameless)) == rule
    expect broken_by("samira", db => db.captains.put(id, boatless)) == rule
  }
}

test "a boat's name that's saved has no direction override" {
  var backwards = captain(each("idris", "new"))
  backwards.listing.boat_name = each("\u{202e}numA", "Amun \u{202d}لمأ")
  expect broken_by("samira", db => db.captains.put(backwards.id, backwards))
    == "a boat's name that's saved has no direction override"
}

test "only its captain or a steward can change a listing" {
  rule = "only its captain or a steward can change a listing"
  smaller = captain("idris", seats: 2)
  expect broken_by(each("idris", "samira"), db => db.captains.put("idris", smaller)) is none
  expect broken_by("nour", db => db.captains.put("idris", smaller)) == rule
  expect broken_by("mal", db => db.captains.put("mal", captain("mal"))) == rule
}

test "only a captain's account has a boat" {
  var tx = saved_state.fake_tx("samira", noon, Role.steward.rank())
  id = members.add_account(edit tx, "ann@example.com", members.no_password(), database).id
  var with_boat = State {}
  with_boat.captains.put(id, captain(id))

  // Either the boat is new or the role is. A new account is a newcomer's.
  role = Role.all.get(each(0..=Role.all.size))
  if role is some(given) {
    members.set_role(edit tx, id, given.rank(), members.allowed_by_app(), database)
  }

  before = if role is none { State {} } else { copy with_boat }
  saved_state.run_rules(before, with_boat, edit tx)
  expect tx.broken_rule.map(it => Text("{it.reason}"))
    == if role is some(:captain) { none } else { some(Text("only a captain's account has a boat")) }
}

test "no two boats are listed under one name" {
  twin = Captain { ..captain("omar"), id: each("idris", "new") }
  expect broken_by("samira", db => db.captains.put(twin.id, twin))
    == "no two boats are listed under one name"
}

test "only a steward can move another captain" {
  rule = "only a steward can move another captain"
  expect broken_by(each("bakri", "samira"), db => db.dock.leave("bakri")) is none
  expect broken_by(each("bakri", "samira"), db => db.dock.step_away("bakri", noon)) is none
  expect broken_by("nour", db => db.dock.step_away("bakri", noon)) == rule
  expect broken_by("idris", db => db.dock.leave(each("omar", "bakri"))) == rule
  expect broken_by("bakri", db => db.dock.decline("nour", noon)) == rule
  expect broken_by("bakri", db => db.dock.join(captain("idris"), noon)) == rule
}

test "not even a steward can send a captain to the back, unless they decline" {
  rule = "a captain who is skipped keeps their place"
  expect broken_by(each("nour", "samira"), db => db.dock.decline("nour", noon)) is none
  id = each("nour", "bakri")
  expect broken_by("samira", db => {
    db.dock.leave(id)
    db.dock.join(captain(id), noon)
  }) == rule

  // Bakri is never shown this offer, since it's made and declined in one change.
  expect broken_by("samira", db => {
    _ = db.dock.add_party(a_pair, noon)
    db.dock.make_offers(noon)
    db.dock.decline("bakri", noon)
  }) == rule

  expect broken_by("samira", db => {
    db.dock = Dock()
    for other in ["bakri", "nour"] { db.dock.join(captain(other), noon) }
  }) == rule
}

test "a captain who declines goes to the back, and nowhere else" {
  expect broken_by("samira", db => {
    db.dock.decline("nour", noon)
    db.dock.leave("nour")
  }) == "a captain who declines goes to the back"
}

test "an offer isn't withdrawn from a party that still needs the same" {
  rule = "an offer stands until its captain moves or its party changes"
  expect broken_by(each("nour", "samira"), db => db.dock.change_needs(2, a_pair)) == rule
  reordered = Needs { ..a_pair, languages: a_pair.languages.reversed() }
  expect broken_by("samira", db => db.dock.change_needs(2, reordered)) == rule
}

type PartyChange = enter | correct | rename | remove

fn change_party(edit db: State, change: PartyChange) {
  match change {
    :enter => _ = db.dock.add_party(a_pair, noon)
    :correct => db.dock.change_needs(2, Needs { ..a_pair, people: 50 })
    :rename => db.guests.put(2, Private("dock", Guests { name: "Dubois" }))
    :remove => db.dock.remove_party(2)
  }
}

test "entering, changing or removing a party moves no captain" {
  rule = "entering, changing or removing a party moves no captain"
  change = each(PartyChange.all)
  expect broken_by("samira", db => change_party(edit db, change)) is none
  expect broken_by("samira", db => {
    change_party(edit db, change)
    db.dock.leave(each("omar", "nour", "bakri"))
  }) == rule
}

test "nobody jumps the line" {
  rule = "nobody jumps the line"
  expect broken_by("samira", now: noon + 15m, db => db.dock.call_off("omar", noon)) is none
  expect broken_by("samira", now: noon + 15m + 1ms, db => db.dock.call_off("omar", noon)) == rule
  expect broken_by("omar", db => db.dock.call_off("omar", noon)) == rule

  // Nour and Bakri have the same turns as before, and Idris has taken Omar's.
  expect broken_by("samira", db => {
    db.dock = Dock()
    for id in ["idris", "nour", "bakri"] { db.dock.join(captain(id), noon) }
  }) == rule
}

test "only a steward can enter, change or remove a party" {
  rule = "only a steward can enter, change or remove a party"
  expect broken_by("nour", db => db.dock.accept("nour", noon)) is none
  change: PartyChange = each(:enter, :correct, :remove)
  expect broken_by(each("nour", "bakri"), db => change_party(edit db, change)) == rule
}

// `broken_by` makes the offers before it runs the rules, so this asks the rule itself.
test "no party waits while a free captain could take it" {
  var current = sample_state()
  _ = current.dock.add_party(Needs { ..a_pair, people: 9 }, noon)
  expect dock_rules.leaves_nobody_waiting(current.dock)
  _ = current.dock.add_party(a_pair, noon)
  expect not dock_rules.leaves_nobody_waiting(current.dock)
}

test "only a steward can write a party's name and note" {
  rule = "only a steward can write a party's name and note"
  expect broken_by("nour", db => change_party(edit db, :rename)) == rule
}

test "the logbook is never rewritten" {
  rule = "the logbook is never rewritten"
  reworded = Entry { ..an_entry, steward: "Mona" }
  expect broken_by("samira", db => db.logbook.remove((day, "1"))) == rule
  expect broken_by("samira", db => db.logbook.put((day, "1"), reworded)) == rule
}

test "every change at the dock is logged" {
  rule = "every change at the dock is logged"
  expect broken_by("samira", is_logged: false, db => db.dock.leave("bakri")) == rule
  expect broken_by("samira", is_logged: false, db => db.dock.remove_party(2)) == rule
  expect broken_by("bakri", is_logged: false, db => db.dock.step_away("bakri", noon)) == rule
}

test "a listing doesn't change while its boat is in the line or out" {
  rule = "a listing doesn't change while its boat is in the line or out"
  id = each("omar", "nour")
  expect broken_by("samira", db => db.captains.put(id, captain(id, seats: 2))) == rule
  expect broken_by("samira", db => db.captains.remove(id)) == rule
}

test "a party's name is dropped once its trip is over, and no sooner" {
  var current = sample_state()
  for number in 1..=2 {
    current.guests.put(number, Private("dock", Guests { name: "Dubois" }))
  }

  forget_past_guests(edit current)
  expect current.guests.all().keys() == [1, 2]
  current.dock.come_back("omar", noon)
  forget_past_guests(edit current)
  expect current.guests.all().keys() == [2]
}
