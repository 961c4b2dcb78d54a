// These tests break each rule in `State.rules` on purpose. The routes never do, so nothing else
// would notice if a rule were weakened or removed.

// Returns whether the rules let this member make this edit.
fn is_allowed(user_id: Str, role: Int = 0, make_edit: fn(edit State)) -> Bool {
  before = State {}
  var after = copy before, tx = saved_state.fake_tx(user_id, Moment.epoch(), role)
  make_edit(edit after)
  saved_state.run_rules(before, after, edit tx)
  tx.broken_rule is none
}

fn add_qualities(edit state: State, count: Int) {
  for number in 0..count {
    state.qualities.put("quality-{number}", Quality { name: "Quality" })
  }
}

test "only engineers change the catalog" {
  expect is_allowed("eve", engineer_role, state => add_qualities(edit state, 1))
  expect not is_allowed("ann", state => add_qualities(edit state, 1))
}

test "there are at most 50 qualities" {
  expect is_allowed("eve", engineer_role, state => add_qualities(edit state, 50))
  expect not is_allowed("eve", engineer_role, state => add_qualities(edit state, 51))
}
