// The parts of `State.rules` that are about these tables. They take no right, since they judge a
// whole change, in whichever engagements it touches.
part of campaigns

// Returns whether `allows` is true of the engagement of each campaign that's new since `before`.
pub fn Campaigns.are_started_in(self, before: Campaigns, allows: fn(Text) -> Bool) -> Bool {
  @campaigns.all_changes(
    before.campaigns,
    (key, old_row, _) => old_row is not none or allows(key.0),
  )
}

// Returns whether `allows` is true of the engagement of each campaign whose settings have changed.
pub fn Campaigns.are_corrected_in(self, before: Campaigns, allows: fn(Text) -> Bool) -> Bool {
  @campaigns.all_changes(before.campaigns, (key, old_row, new_row) => {
    (some(was), some(now)) = (old_row, new_row) else return true
    now.settings() == was.settings() or allows(key.0)
  })
}

// Returns whether `allows` is true of the engagement of each strategy that's newly retired.
pub fn Campaigns.are_retired_in(self, before: Campaigns, allows: fn(Text) -> Bool) -> Bool {
  @campaigns.all_changes(before.campaigns, (key, old_row, new_row) => {
    (some(was), some(now)) = (old_row, new_row) else return true
    not now.has_retired_since(was) or allows(key.0)
  })
}

pub fn Campaigns.keeps_builds(self, before: Campaigns) -> Bool {
  @campaigns.all_changes(before.campaigns, (key, old_row, new_row) => {
    was = old_row else return true
    now = new_row else return false
    now.build == was.build or not before.has_coverage(key)
  })
}

pub fn Campaigns.keeps_batches(self, before: Campaigns) -> Bool {
  @batches.all_old_rows(before.batches, _ => false)
}

pub fn Campaigns.keeps_receipts(self, before: Campaigns) -> Bool {
  @left_out.all_changes(before.left_out, (key, _, _) => not before.batches.has(key))
}

pub fn Campaigns.keeps_inputs(self, before: Campaigns) -> Bool {
  @inputs.all_old_rows(before.inputs, _ => false)
}

pub fn guard_quotas(before: Campaigns, after: Campaigns, edit tx: Tx) {
  // A new table won't compile until it's listed here.
  Campaigns { campaigns, branches: _, batches, inputs, left_out: _ } = after

  // Each batch changes its campaign's row, so these three test every campaign that has grown. The
  // first counts what was there before. If it refused just the batches that find something, the
  // rest would make the campaign look exhausted. A retirement or a correction adds no effort, and
  // isn't a batch.
  tx.guard_rule(
    "a campaign that has over 50,000 branches takes no more batches",
    campaigns.all_changes(before.campaigns, (key, old_row, new_row) => {
      new_row?.effort == old_row?.effort or before.branches.count_under(key) <= max_branches
    }),
    message: "The campaign has too many branches to take any more batches.",
  )

  tx.guard_rule(
    "a campaign has at most 1,000,000 batches and 16 strategies",
    campaigns.all_changes(before.campaigns, (key, _, new_row) => {
      row = new_row else return true
      batches.count_under(key) <= max_batches and row.strategies.size <= max_strategies
    }),
    message: "The campaign has too many batches or strategies.",
  )

  // This would refuse just the batches that found something, so no route may ever run into it.
  kept_room = tx.keeps_rule(
    "a campaign has at most 110,000 inputs, which list at most 6,000,000 branches",
    campaigns.all_changes(before.campaigns, (key, old_row, new_row) => {
      was = Usage { inputs: before.inputs.count_under(key), reach: old_row?.saved_reach else 0 }
      now = Usage { inputs: inputs.count_under(key), reach: new_row?.saved_reach else 0 }
      now == was or now.is_within(:for_finds)
    }),
  )
  proved require kept_room

  tx.guard_rule(
    "an engagement has at most 1,000 campaigns",
    campaigns.all_changes(before.campaigns, ((id, _), _, _) => campaigns.count_under(id) <= 1_000),
    message: "The engagement has too many campaigns.",
  )
}
