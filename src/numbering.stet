// The lemmas that take `Campaigns.record` from branches' numbers to their names.
part of campaigns

// A branch that's found later never gets a number that a saved input has.
proof fn keep_their_meaning(
  inputs: store.Table<RowKey, Reach>,
  after: store.Table<RowKey, Branch>,
  before: store.Table<RowKey, Branch>,
) {
  require are_readable(inputs, before), have_kept_numbers(after, before), have_own_numbers(after)
  claim every input: RowKey {
    if inputs.row(input) is some(reach) {
      is_readable(reach, after, (input.0, input.1)) and every name: Text {
        has_branch(reach, after, (input.0, input.1), name)
          == has_branch(reach, before, (input.0, input.1), name)
      }
    }
  }
}

spec fn are_hit(numbers: Map<Text, BranchNumber>, batch: Batch) -> Bool {
  every name: Label { numbers.has(name) == ((batch.hits.get(name) else 0) > 0) }
}

// Whether just the branches that weren't known before have numbers from `first_new` on.
spec fn are_new_from(
  first_new: Int,
  numbers: Map<Text, BranchNumber>,
  before: store.Table<RowKey, Branch>,
  key: CampaignKey,
) -> Bool {
  every name, number in numbers {
    (number >= first_new) == (before.row((key.0, key.1, name)) is none)
  }
}

spec fn has_number_from(first: Int, names: [Label], numbers: Map<Text, BranchNumber>) -> Bool {
  any name in names { numbers.get(name) is some(number) and number >= first }
}

// To have some branches' numbers is to reach just the branches with those names.
spec fn mean_their_names(
  numbers: Map<Text, BranchNumber>,
  branches: store.Table<RowKey, Branch>,
  key: CampaignKey,
) -> Bool {
  every names: List<Label> {
    every reach: Reach {
      if every name in names { numbers.has(name) } {
        stands_for(reach, names, numbers)
          == (is_readable(reach, branches, key) and has_just(reach, branches, key, names))
      }
    }
  }
}

proof fn all_numbers_mean_names(
  numbers: Map<Text, BranchNumber>,
  branches: store.Table<RowKey, Branch>,
  key: CampaignKey,
) {
  require have_own_numbers(branches)
  require every name, number in numbers { number_of(branches, (key.0, key.1, name)) == number }
  claim mean_their_names(numbers, branches, key)
}
