// What it means for a saved tally to agree with the branches. Nothing here runs.
part of campaigns

spec fn are_tallied(
  rows: store.Table<CampaignKey, Campaign>,
  branches: store.Table<RowKey, Branch>,
) -> Bool {
  opaque
  every key: CampaignKey { has_true_tallies(rows.row(key), branches, key) }
}

// Each tally that's been saved has the hits of the most-hit branch, overall or by its strategy.
spec fn has_true_tallies(
  row: Campaign?,
  branches: store.Table<RowKey, Branch>,
  key: CampaignKey,
) -> Bool {
  opaque
  (if row?.tally is some(overall) { is_most_hits(overall.confirmed, branches, key) })
    and every at: Size {
      if tally_of(row, at) is some(own) { is_most_hits_by(own.confirmed, branches, key, at) }
    }
}

// A strategy that has yet to post will start from nothing.
spec fn tally_of(row: Campaign?, at: Int) -> Tally? {
  campaign = row else return Tally {}
  strategy = campaign.strategies.get(at) else return Tally {}
  strategy.tally
}

spec fn is_most_hits(most: Int, branches: store.Table<RowKey, Branch>, key: CampaignKey) -> Bool {
  opaque
  (every name: Text { hits_of(branches, (key.0, key.1, name)) <= most })
    and (most == 0 or any name: Text { hits_of(branches, (key.0, key.1, name)) == most })
}

spec fn is_most_hits_by(
  most: Int,
  branches: store.Table<RowKey, Branch>,
  key: CampaignKey,
  at: Int,
) -> Bool {
  opaque
  (every name: Text { hits_by(branches, (key.0, key.1, name), at) <= most })
    and (most == 0 or any name: Text { hits_by(branches, (key.0, key.1, name), at) == most })
}

spec fn is_find(batch: Batch, branches: store.Table<RowKey, Branch>, key: CampaignKey) -> Bool {
  any name, count in batch.hits { count > 0 and branches.row((key.0, key.1, name)) is none }
}

// A find starts the quiet run again, and any other batch leaves its start where it was.
spec fn follows(after: Tally?, before: Tally?, found: Bool) -> Bool {
  now = after else return false
  if found { return now.at_last_find == now.confirmed }
  before is none or before?.at_last_find == now.at_last_find
}

// Whether the tallies of the campaign and of the strategy at `at` have followed one of its batches,
// and the strategy is back in use if that was a find.
spec fn has_tallied(after: Campaign, before: Campaign, at: Int, found: Bool) -> Bool {
  was_retired = before.strategies.get(at)?.is_retired else false
  follows(after.tally, before.tally, found)
    and follows(tally_of(after, at), tally_of(before, at), found)
    and after.strategies.get(at)?.is_retired == (was_retired and not found)
}

proof fn others_stay_tallied(
  rows: store.Table<CampaignKey, Campaign>,
  old_rows: store.Table<CampaignKey, Campaign>,
  branches: store.Table<RowKey, Branch>,
  old_branches: store.Table<RowKey, Branch>,
  key: CampaignKey,
) {
  require are_tallied(old_rows, old_branches), has_true_tallies(rows.row(key), branches, key)
  require rows.differs_only_at(old_rows, key), differs_only_under(branches, old_branches, key)
  claim are_tallied(rows, branches)
}
