// These tests break each rule in `State.rules` on purpose. The routes never break most of them, so
// nothing else would notice if one were weakened.
import ./engagement { Role }

// Returns whether the rules let `user_id` make this edit to a State in which Ann is the auditor of
// engagement "e", and Cy is its client.
fn is_allowed(user_id: Str, make_edit: fn(edit State)) -> Bool {
  var before = State {}
  before.engagements.put("e", Engagement("Vault audit", "ann"))
  set_role(edit before, "cy", :client)
  var after = copy before, tx = saved_state.fake_tx(user_id, Moment.epoch())
  make_edit(edit after)
  saved_state.run_rules(before, after, edit tx)
  tx.broken_rule is none
}

fn set_role(edit state: State, member: Str, role: Role) {
  _ = state.engagements.update("e", row => { row.people[member] = role })
}

fn remove(edit state: State, member: Str) {
  _ = state.engagements.update("e", row => { _ = row.people.swap_remove(member) })
}

test "only its auditors change an engagement, though anyone may leave" {
  expect is_allowed("ann", state => set_role(edit state, "cy", :auditor))
  expect is_allowed("cy", state => remove(edit state, "cy"))
  expect not is_allowed(each("cy", "bo", ""), state => set_role(edit state, "cy", :auditor))
  expect not is_allowed("bo", state => remove(edit state, "cy"))
  expect not is_allowed("bo", state => add_engagements(edit state, 1))
}

test "an engagement always has an auditor" {
  expect not is_allowed("ann", state => remove(edit state, "ann"))
  expect not is_allowed("ann", state => set_role(edit state, "ann", :client))
}

test "an engagement has at most 200 people" {
  expect is_allowed("ann", state => for i in 0..198 { set_role(edit state, "{i}", :client) })
  expect not is_allowed("ann", state => for i in 0..199 { set_role(edit state, "{i}", :client) })
}

fn add_engagements(edit state: State, count: Int) {
  for i in 0..count { state.engagements.put("{i}", Engagement("Another", "ann")) }
}

test "a member creates at most 1,000 engagements" {
  expect is_allowed("ann", state => add_engagements(edit state, 999))
  expect not is_allowed("ann", state => add_engagements(edit state, 1_000))
}
