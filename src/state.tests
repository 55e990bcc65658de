// These tests break each rule in `State.rules` on purpose. The mutations never do, so nothing else
// would notice if a rule were weakened or removed.
import ./fit { Needs }
import ./fleet { listing_for }

const noon = Moment.epoch()
const day = time.date(noon)
const an_entry = Entry { at: noon, event: :party_left(9), steward: none }
const a_pair = Needs { people: 2, trip: :sunset }

fn captain(id: Str, seats: Int = 8) -> Captain {
  Captain { id, listing: listing_for(id, seats: seats) }
}

// Omar is out with party 1. Nour is offered party 2, Bakri is behind him, and Idris is ashore.
fn sample_state() -> State {
  var sample = State {}
  for id in ["omar", "nour", "bakri", "idris"] { sample.captains.put(id, captain(id)) }
  for id in ["omar", "nour", "bakri"] { sample.dock.join(captain(id), noon) }
  for _ in 0..2 { _ = sample.dock.add_party(a_pair, noon) }
  sample.dock.make_offers(noon)
  sample.dock.accept("omar", noon)
  sample.logbook.insert((day, "1"), an_entry)
  sample
}

// Samira is a steward, Mal is a newcomer, and anyone else is a captain.
fn is_allowed<E>(user_id: Str, is_logged: Bool = true, make_edit: fn(edit State) fails E) -> Bool {
  role: Role = match user_id {
    "samira" => :steward
    "mal" => :newcomer
    else => :captain
  }

  before = sample_state()
  var after = copy before, tx = saved_state.fake_tx(user_id, noon, role.rank())
  make_edit(edit after)
  if is_logged { after.logbook.insert((day, "2"), an_entry) }
  saved_state.run_rules(before, after, edit tx)
  tx.broken_rule is none
}

test "only a steward can set someone else's name" {
  expect is_allowed(each("omar", "samira"), current => current.names.put("omar", "Omar"))
  expect not is_allowed("nour", current => current.names.put("omar", "Omar"))
}

test "only its captain or a steward can change a listing" {
  smaller = captain("idris", seats: 2)
  expect is_allowed(each("idris", "samira"), current => current.captains.put("idris", smaller))
  expect not is_allowed("nour", current => current.captains.put("idris", smaller))
  expect not is_allowed("mal", current => current.captains.put("mal", captain("mal")))
}

test "only a steward can move another captain" {
  expect is_allowed(each("bakri", "samira"), current => current.dock.leave("bakri"))
  expect not is_allowed("idris", current => current.dock.leave(each("omar", "bakri")))
  expect not is_allowed("bakri", current => current.dock.decline("nour", noon))
  expect not is_allowed("bakri", current => current.dock.join(captain("idris"), noon))
}

test "nobody jumps the line" {
  expect is_allowed("samira", current => current.dock.call_off("omar", noon))
  expect not is_allowed("omar", current => current.dock.call_off("omar", noon))
  expect not is_allowed("samira", current => {
    current.dock = Dock()
    for id in ["bakri", "nour"] { current.dock.join(captain(id), noon) }
  })
}

test "only a steward can enter, change or remove a party" {
  expect is_allowed("nour", current => current.dock.accept("nour", noon))
  expect is_allowed("samira", current => current.dock.remove_party(2))
  expect not is_allowed("bakri", current => current.dock.remove_party(2))
  expect not is_allowed("nour", current => { _ = current.dock.add_party(a_pair, noon) })
  expect not is_allowed("nour", current => current.dock.change_needs(2, Needs {
    ..a_pair,
    people: 50,
  }))
}

// `is_allowed` makes the offers before it runs the rules, so this asks the rule itself.
test "no party waits while a free captain could take it" {
  var current = sample_state()
  _ = current.dock.add_party(Needs { ..a_pair, people: 9 }, noon)
  expect dock_rules.leaves_nobody_waiting(current.dock)
  _ = current.dock.add_party(a_pair, noon)
  expect not dock_rules.leaves_nobody_waiting(current.dock)
}

test "only a steward can write a party's name and note" {
  expect is_allowed("samira", current => current.guests.put(2, Private("dock", Guests {})))
  expect not is_allowed("nour", current => current.guests.put(2, Private("dock", Guests {})))
}

test "the logbook is never rewritten" {
  expect not is_allowed("samira", current => current.logbook.remove((day, "1")))
  expect not is_allowed("samira", current => current.logbook.put((day, "1"), Entry {
    ..an_entry,
    steward: "Mona",
  }))
}

test "every change at the dock is logged" {
  expect not is_allowed("samira", is_logged: false, current => current.dock.leave("bakri"))
  expect not is_allowed("samira", is_logged: false, current => current.dock.remove_party(2))
}

test "a listing doesn't change while its boat is in the line or out" {
  id = each("omar", "nour")
  expect not is_allowed("samira", current => current.captains.put(id, captain(id, seats: 2)))
  expect not is_allowed("samira", current => current.captains.remove(id))
}

test "a party's name is dropped once its trip is over, and no sooner" {
  var current = sample_state()
  for number in 1..=2 {
    current.guests.put(number, Private("dock", Guests { name: "Dubois" }))
  }

  forget_past_guests(edit current)
  expect current.guests.all().keys() == [1, 2]
  current.dock.come_back("omar", noon)
  forget_past_guests(edit current)
  expect current.guests.all().keys() == [2]
}
