// Keeps the tallies of a campaign and its strategies in step with its branches, and says what it
// means for them to agree.
part of campaigns

// Merges the batch's hits, and brings the tallies of the campaign and of the batch's strategy up to
// date. Returns the number of each branch that the batch hit.
fn merge_and_tally(
  edit branches: store.Table<RowKey, Branch>,
  edit row: Campaign,
  key: CampaignKey,
  batch: Batch,
  spent: Spent,
) -> Map<Text, BranchNumber> {
  proved require batch.executions > 0
  claim differs_only_under(branches, old branches, key)
  claim if are_valid(old branches) { are_valid(branches) }
  claim have_kept_numbers(branches, old branches)
  claim every name, number in result { number_of(branches, (key.0, key.1, name)) == number }
  claim are_hit(result, batch)
  claim if are_valid(old branches) {
    are_new_from((old branches).count_in(:under(key)), result, old branches, key)
  }

  claim if are_valid(old branches) {
    has_tallied(row, old row, spent.strategy, is_find(batch, old branches, key))
  }

  claim if are_valid(old branches) and has_true_tallies(old row, old branches, key) {
    has_true_tallies(row, branches, key)
  }

  // A missing tally comes from the hits as they were at the upgrade, and so without this batch's.
  overall = row.tally else infer_tally(branches, key)
  edit strategy = row.strategies[spent.strategy]
  own = strategy.tally else infer_tally_by(branches, key, spent.strategy)

  // Saved or inferred, both tallies are right before the merge.
  spec was_true = are_valid(branches) and has_true_tallies(old row, branches, key)
  prove if was_true {
    is_most_hits(overall.confirmed, branches, key)
      and is_most_hits_by(own.confirmed, branches, key, spent.strategy)
  }

  merged = merge_hits(edit branches, key, batch, spent)
  row.tally = overall.after_batch(merged.most_hits, merged.is_find)
  strategy.tally = own.after_batch(merged.most_own_hits, merged.is_find)
  if merged.is_find { strategy.is_retired = false }

  // The other strategies gained no hits, so their tallies are still right too.
  prove if was_true {
    every at: Size {
      if tally_of(row, at) is some(kept) { is_most_hits_by(kept.confirmed, branches, key, at) }
    }
  }

  take merged.numbers
}

fn infer_tally(branches: store.Table<RowKey, Branch>, key: CampaignKey) -> Tally {
  claim is_most_hits(result.confirmed, branches, key)

  Tally.of_campaign(values_under(branches, key))
}

fn infer_tally_by(branches: store.Table<RowKey, Branch>, key: CampaignKey, at: Size) -> Tally {
  claim if are_valid(branches) { is_most_hits_by(result.confirmed, branches, key, at) }

  listed = values_under(branches, key)
  prove if are_valid(branches) {
    every branch in listed { branch.adds_up() }
  }

  prove if are_valid(branches) {
    every branch in listed { (branch.sighting_by(at)?.hits else 0) == branch.hits_by(at) }
  }

  Tally.of_strategy(at, listed)
}

spec fn are_tallied(
  rows: store.Table<CampaignKey, Campaign>,
  branches: store.Table<RowKey, Branch>,
) -> Bool {
  opaque
  every key: CampaignKey { has_true_tallies(rows.row(key), branches, key) }
}

// Each tally that's been saved has the hits of the most-hit branch, overall or by its strategy.
spec fn has_true_tallies(
  row: Campaign?,
  branches: store.Table<RowKey, Branch>,
  key: CampaignKey,
) -> Bool {
  opaque
  (if row?.tally is some(overall) { is_most_hits(overall.confirmed, branches, key) })
    and every at: Size {
      if tally_of(row, at) is some(own) { is_most_hits_by(own.confirmed, branches, key, at) }
    }
}

// A strategy that has yet to post will start from nothing.
spec fn tally_of(row: Campaign?, at: Int) -> Tally? {
  campaign = row else return Tally {}
  strategy = campaign.strategies.get(at) else return Tally {}
  strategy.tally
}

spec fn is_most_hits(most: Int, branches: store.Table<RowKey, Branch>, key: CampaignKey) -> Bool {
  opaque
  (every name: Text { hits_of(branches, (key.0, key.1, name)) <= most })
    and (most == 0 or any name: Text { hits_of(branches, (key.0, key.1, name)) == most })
}

spec fn is_most_hits_by(
  most: Int,
  branches: store.Table<RowKey, Branch>,
  key: CampaignKey,
  at: Int,
) -> Bool {
  opaque
  (every name: Text { hits_by(branches, (key.0, key.1, name), at) <= most })
    and (most == 0 or any name: Text { hits_by(branches, (key.0, key.1, name), at) == most })
}

// A find starts the quiet run again, and any other batch leaves its start where it was.
spec fn follows(after: Tally?, before: Tally?, found: Bool) -> Bool {
  now = after else return false
  if found { return now.at_last_find == now.confirmed }
  before is none or before?.at_last_find == now.at_last_find
}

// Whether the tallies of the campaign and of the strategy at `at` have followed one of its batches,
// and the strategy is back in use if that was a find.
spec fn has_tallied(after: Campaign, before: Campaign, at: Int, found: Bool) -> Bool {
  was_retired = before.strategies.get(at)?.is_retired else false
  follows(after.tally, before.tally, found)
    and follows(tally_of(after, at), tally_of(before, at), found)
    and after.strategies.get(at)?.is_retired == (was_retired and not found)
}

proof fn others_stay_tallied(
  rows: store.Table<CampaignKey, Campaign>,
  old_rows: store.Table<CampaignKey, Campaign>,
  branches: store.Table<RowKey, Branch>,
  old_branches: store.Table<RowKey, Branch>,
  key: CampaignKey,
) {
  require are_tallied(old_rows, old_branches), has_true_tallies(rows.row(key), branches, key)
  require rows.differs_only_at(old_rows, key), differs_only_under(branches, old_branches, key)
  claim are_tallied(rows, branches)
}
