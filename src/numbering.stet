// Saved inputs know branches by their numbers, while the claims on `Campaigns.record` speak of
// names. Each term here that ends in `_in_numbers` restates its namesake in input_terms.stet, given
// the `numbers` of the branches that a batch hit. The lemmas lead back to names. Nothing here runs.
part of campaigns

// Whether `numbers` has just the branches that the batch hit.
spec fn are_hit(numbers: Map<Text, BranchNumber>, batch: Batch) -> Bool {
  every name: Label { numbers.has(name) == ((batch.hits.get(name) else 0) > 0) }
}

// Whether just the branches that weren't known before have numbers from `first_new` on.
spec fn are_new_from(
  first_new: Int,
  numbers: Map<Text, BranchNumber>,
  before: store.Table<RowKey, Branch>,
  key: CampaignKey,
) -> Bool {
  every name, number in numbers {
    (number >= first_new) == (before.row((key.0, key.1, name)) is none)
  }
}

// Whether `reach` has the numbers of these branches and no others, in order.
spec fn has_just_in_numbers(
  reach: Reach,
  names: [Label],
  numbers: Map<Text, BranchNumber>,
) -> Bool {
  is_increasing(reach)
    and (every name in names { numbers.get(name) is some(number) and reach.has(number) })
    and every number in reach {
      any name in names { numbers.get(name) == number }
    }
}

spec fn is_faulty_in_numbers(
  numbers: Map<Text, BranchNumber>,
  id: Label,
  batch: Batch,
  inputs: store.Table<RowKey, Reach>,
  key: CampaignKey,
) -> Bool {
  names = batch.inputs.get(id) else return false
  names.is_empty()
    or (any name in names { not numbers.has(name) })
    or (inputs.row((key.0, key.1, id)) is some(reach)
      and not has_just_in_numbers(reach, names, numbers))
}

spec fn has_new_branch_in_numbers(
  first_new: Int,
  names: [Label],
  numbers: Map<Text, BranchNumber>,
) -> Bool {
  any name in names { numbers.get(name) is some(number) and number >= first_new }
}

spec fn has_saved_only_finds_in_numbers(
  first_new: Int,
  after: store.Table<RowKey, Reach>,
  before: store.Table<RowKey, Reach>,
  key: CampaignKey,
  batch: Batch,
  numbers: Map<Text, BranchNumber>,
) -> Bool {
  every id, names in batch.inputs {
    identical(after.row((key.0, key.1, id)), before.row((key.0, key.1, id)))
      or has_new_branch_in_numbers(first_new, names, numbers)
  }
}

// To have some branches' numbers is to reach just the branches with those names.
spec fn mean_their_names(
  numbers: Map<Text, BranchNumber>,
  branches: store.Table<RowKey, Branch>,
  key: CampaignKey,
) -> Bool {
  every names: List<Label> {
    every reach: Reach {
      if every name in names { numbers.has(name) } {
        has_just_in_numbers(reach, names, numbers)
          == (is_readable(reach, branches, key) and has_just(reach, branches, key, names))
      }
    }
  }
}

proof fn all_numbers_mean_names(
  numbers: Map<Text, BranchNumber>,
  branches: store.Table<RowKey, Branch>,
  key: CampaignKey,
) {
  require have_own_numbers(branches)
  require every name, number in numbers { number_of(branches, (key.0, key.1, name)) == number }
  claim mean_their_names(numbers, branches, key)
}

// A branch that's found later never gets a number that a saved input has.
proof fn keep_their_meaning(
  inputs: store.Table<RowKey, Reach>,
  after: store.Table<RowKey, Branch>,
  before: store.Table<RowKey, Branch>,
) {
  require are_readable(inputs, before), have_kept_numbers(after, before), have_own_numbers(after)
  claim every input: RowKey {
    if inputs.row(input) is some(reach) {
      is_readable(reach, after, (input.0, input.1)) and every name: Text {
        has_branch(reach, after, (input.0, input.1), name)
          == has_branch(reach, before, (input.0, input.1), name)
      }
    }
  }
}
