// These tests break each rule in `State.rules` on purpose. The mutations never do, so nothing else
// would notice if a rule were weakened or removed.

import ./fleet { listing_for }

// Returns whether the rules let `user_id` make this edit.
fn is_allowed(user_id: Str, role: Int = 0, make_edit: fn(edit State)) -> Bool {
  before = State {}
  var after = copy before, tx = saved_state.fake_tx(user_id, Moment.epoch(), role)
  make_edit(edit after)
  saved_state.run_rules(before, after, edit tx)
  tx.broken_rule is none  // It's an Error, whose text() is the rule's message, or else its name.
}

test "only a steward can set someone else's name" {
  expect is_allowed("ann", current => current.names.put("ann", "Ann"))
  expect not is_allowed("bo", current => current.names.put("ann", "Ann"))
  expect is_allowed("bo", Role.steward.rank(), current => current.names.put("ann", "Ann"))
}

test "only its captain or a steward can change a listing" {
  omar = Captain { id: "omar", listing: listing_for("Omar") }
  expect is_allowed("omar", Role.captain.rank(), current => current.captains.put("omar", omar))
  expect is_allowed("samira", Role.steward.rank(), current => current.captains.put("omar", omar))
  expect not is_allowed("nour", Role.captain.rank(), current => current.captains.put("omar", omar))
  expect not is_allowed("omar", Role.newcomer.rank(), current => current.captains.put("omar", omar))
}
