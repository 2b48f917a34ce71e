// What's true of the tables after any number of changes. `State.rules` has every route prove that
// it keeps this true, and the claims about reports start from it. Nothing here runs.
part of campaigns

pub spec fn Campaigns.is_valid(self) -> Bool { are_valid(@branches) }

spec fn are_valid(branches: store.Table<RowKey, Branch>) -> Bool {
  have_own_numbers(branches) and every key: RowKey {
    // A new branch is numbered by its campaign's count of branches, so that number has to be free.
    if branches.row(key) is some(branch) {
      branch.adds_up() and branch.number < branches.count_in(:under((key.0, key.1)))
    }
  }
}

// No two branches of a campaign share a number.
spec fn have_own_numbers(branches: store.Table<RowKey, Branch>) -> Bool {
  every a: RowKey {
    every b: RowKey {
      if a.0 == b.0
          and a.1 == b.1
          and branches.row(a) is some(first)
          and branches.row(b) is some(second) {
        a.2 == b.2 or first.number != second.number
      }
    }
  }
}
