// These tests break each rule in `State.rules` on purpose. The routes never break most of them, so
// nothing else would notice if one were weakened.

// Returns whether the rules let `user_id` make this edit to a State in which Ann has an engagement.
fn is_allowed(user_id: Str, make_edit: fn(edit State)) -> Bool {
  var before = State {}
  before.engagements.put("e", Engagement("Vault audit", "ann"))
  var after = copy before, tx = saved_state.fake_tx(user_id, Moment.epoch())
  make_edit(edit after)
  saved_state.run_rules(before, after, edit tx)
  tx.broken_rule is none
}

fn add_engagements(edit state: State, count: Int) {
  for i in 0..count { state.engagements.put("{i}", Engagement("Another", "ann")) }
}

test "a member creates at most 1,000 engagements" {
  expect is_allowed("ann", state => add_engagements(edit state, 999))
  expect not is_allowed("ann", state => add_engagements(edit state, 1_000))
}
