// These tests break each rule in `State.rules` on purpose. The mutations never do, so nothing else
// would notice if a rule were weakened or removed.

import ../share/program { gulf_wind }

// Returns whether the rules let Ann, in this role, make the edit.
fn is_allowed(role: Role, make_edit: fn(edit State)) -> Bool {
  before = State {}
  var after = copy before, tx = saved_state.fake_tx("ann", Moment.epoch(), role.rank())
  make_edit(edit after)
  saved_state.run_rules(before, after, edit tx)
  tx.broken_rule is none
}

test "only a lead can set someone else's name" {
  expect is_allowed(:participant, db => db.names.put("ann", "Ann"))
  expect not is_allowed(each(:participant, :analyst), db => db.names.put("bo", "Bo"))
  expect is_allowed(:lead, db => db.names.put("bo", "Bo"))
}

test "only a lead changes the terms" {
  role = each(Role.participant, Role.analyst, Role.lead)
  expect is_allowed(role, db => db.reinsurers.put("new", "New Re")) == (role == :lead)
  renewal = Program { id: "next", details: gulf_wind("2027-06-01") }
  expect is_allowed(role, db => db.put_terms(renewal)) == (role == :lead)
}
