// These tests break each rule in campaign_rules.stet on purpose.
import ./batch { Effort }
import ./engagement { Engagement }
import ./state { State }

fn add_campaign(edit tables: Campaigns, id: Str, build: Str) {
  tables.campaigns.put(("e", id), Campaign { name: "Vault", build, stop_at_one_in: 100 })
}

// This has the campaign "c", of build "v1". Ann is its auditor, and Cy is its client.
fn first_state() -> State {
  var before = State {}, audit = Engagement("Vault audit", "ann")
  audit.people["cy"] = :client
  before.engagements.put("e", audit)
  add_campaign(edit before.campaigns, "c", "v1")
  before.campaigns.batches.put(("e", "c", "first"), [0; 32])
  before.campaigns.inputs.put(("e", "c", "first"), [0])
  before
}

// Returns whether the rules let `user_id` make this edit.
fn is_allowed_to(
  user_id: Str,
  make_edit: fn(edit Campaigns),
  before: State = first_state(),
) -> Bool {
  var after = copy before, tx = saved_state.fake_tx(user_id, Moment.epoch())
  make_edit(edit after.campaigns)
  saved_state.run_rules(before, after, edit tx)
  tx.broken_rule is none
}

fn is_allowed(make_edit: fn(edit Campaigns)) -> Bool { is_allowed_to("ann", make_edit) }

test "only an engagement's auditors start its campaigns" {
  user_id = each("ann", "cy", "bo", "")
  expect is_allowed_to(user_id, tables => add_campaign(edit tables, "d", "v1"))
    == (user_id == "ann")
}

test "only an engagement's auditors change its campaigns' settings" {
  user_id = each("ann", "cy", "bo", "")
  (name, build, stop_at_one_in) =
    each(("Other", "v1", 100), ("Vault", "v2", 100), ("Vault", "v1", 1))
  allowed = is_allowed_to(user_id, tables => {
    tables.campaigns.put(("e", "c"), Campaign { name, build, stop_at_one_in })
  })

  expect allowed == (user_id == "ann")
}

test "a campaign that has coverage keeps its build" {
  var before = first_state()
  add_campaign(edit before.campaigns, "d", "v1")
  grow(edit before.campaigns, 1, 1)
  expect is_allowed_to("ann", tables => add_campaign(edit tables, each("d", "new"), "v2"), before)
  expect not is_allowed_to("ann", tables => add_campaign(edit tables, "c", "v2"), before)
  expect not is_allowed_to("ann", tables => tables.campaigns.remove(("e", each("c", "d"))), before)
}

test "an engagement has at most 1,000 campaigns" {
  expect is_allowed(tables => for i in 0..999 { add_campaign(edit tables, "{i}", "v1") })
  expect not is_allowed(tables => for i in 0..1_000 { add_campaign(edit tables, "{i}", "v1") })
}

test "a merged batch is never forgotten" {
  expect not is_allowed(tables => tables.batches.remove(("e", "c", "first")))
  expect not is_allowed(tables => tables.batches.put(("e", "c", "first"), [1; 32]))
}

test "whether a merged batch's inputs were left out never changes" {
  expect not is_allowed(tables => tables.left_out.put(("e", "c", "first"), ()))

  var before = first_state()
  before.campaigns.left_out.put(("e", "c", "first"), ())
  expect not is_allowed_to("ann", tables => tables.left_out.remove(("e", "c", "first")), before)
}

// Gives campaign "c" this many branches and strategies.
fn grow(edit tables: Campaigns, branches: Int, strategies: Int) {
  var row = tables.campaigns.get(("e", "c")) else panic("there's no campaign")
  for i in 1..strategies { _ = row.add_effort("{i}", Effort {}, Moment.epoch()) }
  spent = row.add_effort("last", Effort { executions: 1 }, Moment.epoch())
  for i in 0..branches {
    tables.branches.put(("e", "c", "{i}"), Branch(u32(i), spent))
  }

  tables.campaigns.put(("e", "c"), row)
}

test "only an engagement's auditors retire its strategies" {
  var before = first_state()
  grow(edit before.campaigns, 1, 2)
  user_id = each("ann", "cy", "bo", "")
  allowed = is_allowed_to(user_id, tables => {
    _ = tables.campaigns.update(("e", "c"), row => { row.strategies[1].is_retired = true })
  }, before)

  expect allowed == (user_id == "ann")
}

test "a campaign has at most 16 strategies" {
  expect is_allowed(tables => grow(edit tables, 50_000, 16))
  expect not is_allowed(tables => grow(edit tables, 1, 17))
}

// Returns whether a campaign with `known` branches has room for a batch that finds `found` more.
fn has_room(known: Int, found: Int) -> Bool {
  var before = first_state()
  grow(edit before.campaigns, known, 1)
  is_allowed_to("ann", tables => grow(edit tables, known + found, 1), before)
}

test "a campaign that has over 50,000 branches takes no more batches" {
  expect has_room(50_000, 25_000)
  expect not has_room(50_001, 0)
}

// Otherwise the estimate would be made from just the batches that found least.
test "whether there's room for a batch doesn't depend on how many branches it finds" {
  known = each(0, 25_001, 49_999, 50_000, 50_001, 75_000)
  expect has_room(known, each(1, 2, 25_000)) == has_room(known, 0)
}

test "a saved input never changes" {
  expect not is_allowed(tables => tables.inputs.remove(("e", "c", "first")))
  expect not is_allowed(tables => tables.inputs.put(("e", "c", "first"), [0, 1]))
}

// Gives campaign "c" this many inputs, and says that they list `reach` branches in all.
fn fill(edit tables: Campaigns, inputs: Int, reach: Count) {
  for i in 1..inputs { tables.inputs.put(("e", "c", "{i}"), [0]) }
  _ = tables.campaigns.update(("e", "c"), row => { row.saved_reach = reach })
}

test "a campaign has at most 110,000 inputs, which list at most 6,000,000 branches" {
  expect is_allowed(tables => fill(edit tables, 110_000, 6_000_000))
  expect not is_allowed(tables => fill(edit tables, 110_001, 110_001))
  expect not is_allowed(tables => fill(edit tables, 1, 6_000_001))
}

test "a campaign has at most 1,000,000 batches" {
  set_time_limit(120s)
  batches = each(1_000_000, 1_000_001)
  allowed = is_allowed(tables => {
    for i in 1..batches { tables.batches.put(("e", "c", "{i}"), [0; 32]) }
    grow(edit tables, 1, 1)
  })

  expect allowed == (batches == 1_000_000)
}
