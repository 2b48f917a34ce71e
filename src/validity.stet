// What's true of the tables after any number of changes. `State.rules` has every route prove that
// it keeps this true, and the claims about reports start from it. Nothing here runs.
part of campaigns

pub spec fn Campaigns.is_valid(self) -> Bool {
  are_valid(@branches)
    and are_readable(@inputs, @branches)
    and are_tallied(@campaigns, @branches)
    and every key: RowKey { @left_out.row(key) is none or @batches.row(key) is not none }
}

spec fn are_valid(branches: store.Table<RowKey, Branch>) -> Bool {
  have_own_numbers(branches) and every key: RowKey {
    // A new branch is numbered by its campaign's count of branches, so that number has to be free.
    if branches.row(key) is some(branch) {
      branch.adds_up() and branch.number < branches.count_in(:under((key.0, key.1)))
    }
  }
}

// No two branches of a campaign share a number.
spec fn have_own_numbers(branches: store.Table<RowKey, Branch>) -> Bool {
  every a: RowKey {
    every b: RowKey {
      if a.0 == b.0
          and a.1 == b.1
          and branches.row(a) is some(first)
          and branches.row(b) is some(second) {
        a.2 == b.2 or first.number != second.number
      }
    }
  }
}

spec fn number_of(branches: store.Table<RowKey, Branch>, key: RowKey) -> BranchNumber? {
  branches.row(key)?.number
}

spec fn are_readable(
  inputs: store.Table<RowKey, Reach>,
  branches: store.Table<RowKey, Branch>,
) -> Bool {
  every key: RowKey {
    if inputs.row(key) is some(reach) { is_readable(reach, branches, (key.0, key.1)) }
  }
}

// An input has only the numbers of its own campaign's branches, in order and once each.
spec fn is_readable(reach: Reach, branches: store.Table<RowKey, Branch>, key: CampaignKey) -> Bool {
  opaque
  is_increasing(reach) and every number in reach {
    any name: Text { number_of(branches, (key.0, key.1, name)) == number }
  }
}

spec fn is_increasing(reach: [BranchNumber]) -> Bool {
  every j in 0..reach.size {
    every i in 0..j { reach[i] < reach[j] }
  }
}

// No branch has been removed or renumbered, so the saved inputs still mean what they did.
pub spec fn Campaigns.keeps_numbers(self, before: Campaigns) -> Bool {
  have_kept_numbers(@branches, before.branches)
}

spec fn have_kept_numbers(
  after: store.Table<RowKey, Branch>,
  before: store.Table<RowKey, Branch>,
) -> Bool {
  every key: RowKey {
    before.row(key) is none or number_of(after, key) == number_of(before, key)
  }
}
