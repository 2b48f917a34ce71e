// These tests break each rule in `guard_rules` on purpose.

fn add_campaign(edit tables: Campaigns, id: Str, build: Str) {
  tables.campaigns.put(("e", id), Campaign { name: "Vault", build, stop_at_one_in: 100 })
}

// Returns whether the rules allow this edit to tables that have the campaign "c", of build "v1".
fn is_allowed(make_edit: fn(edit Campaigns)) -> Bool {
  var before = Campaigns()
  add_campaign(edit before, "c", "v1")
  var after = copy before, tx = saved_state.fake_tx("ann", Moment.epoch())
  make_edit(edit after)
  guard_rules(before, after, edit tx)
  tx.broken_rule is none
}

test "a campaign keeps its build" {
  expect is_allowed(tables => add_campaign(edit tables, "d", "v2"))
  expect not is_allowed(tables => add_campaign(edit tables, "c", "v2"))
}

test "an engagement has at most 1,000 campaigns" {
  expect is_allowed(tables => for i in 0..999 { add_campaign(edit tables, "{i}", "v1") })
  expect not is_allowed(tables => for i in 0..1_000 { add_campaign(edit tables, "{i}", "v1") })
}
