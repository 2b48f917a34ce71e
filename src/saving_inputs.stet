// Decides which of a merged batch's inputs are saved, and saves them.
part of campaigns

// Saves those of the batch's new inputs that aren't faulty, and that there's room for. The branches
// that it found are numbered from `first_new`.
fn save_inputs(
  edit inputs: store.Table<RowKey, Reach>,
  edit saved_reach: Count,
  key: CampaignKey,
  batch: Batch,
  numbers: Map<Text, BranchNumber>,
  first_new: Int,
) -> Receipt fails nothing {
  claim differs_only_under(inputs, old inputs, key)
  claim (identical(inputs, old inputs) and saved_reach == old saved_reach)
    or usage_in(inputs, saved_reach, key).is_within(:for_finds)

  claim every id: Label {
    result.reports(id) == is_faulty_in_numbers(numbers, id, batch, old inputs, key)
  }

  claim result.inputs_saved == every id, _ in batch.inputs {
    not result.reports(id) and inputs.row((key.0, key.1, id)) is not none
  }

  claim every id: Text {
    identical(inputs.row((key.0, key.1, id)), (old inputs).row((key.0, key.1, id)))
      or ((old inputs).row((key.0, key.1, id)) is none
        and any listed, _ in batch.inputs { listed == id and not result.reports(listed) })
  }

  claim every id, names in batch.inputs {
    if not result.reports(id) and inputs.row((key.0, key.1, id)) is some(reach) {
      has_just_in_numbers(reach, names, numbers)
    }
  }

  spec before = usage_in(old inputs, old saved_reach, key)
  claim has_saved_only_finds_in_numbers(first_new, inputs, old inputs, key, batch, numbers)
    or usage_in(inputs, saved_reach, key).is_within(:usual)
  claim every id, names in batch.inputs {
    if not result.reports(id) and inputs.row((key.0, key.1, id)) is none {
      not before.would_fit(batch, :usual)
        and has_saved_only_finds_in_numbers(first_new, inputs, old inputs, key, batch, numbers)
        and if has_new_branch_in_numbers(first_new, names, numbers) {
          identical(inputs, old inputs) and not before.would_fit(batch, :for_finds)
        }
    }
  }

  CheckedInputs { new, faulty } = check_inputs(inputs, key, batch, numbers)
  used = Usage { inputs: inputs.count_under(key), reach: saved_reach }
  kept = those_with_room(new, used, first_new)
  insert_inputs(edit inputs, key, kept)
  saved_reach = used.plus(kept).reach
  Receipt {
    inputs_saved: faulty.is_empty() and new.all((id, _) => kept.has(id)),
    faulty_inputs: if faulty.is_empty() { none } else { faulty.sorted() },
  }
}

fn insert_inputs(
  edit inputs: store.Table<RowKey, Reach>,
  key: CampaignKey,
  new: Map<Label, Reach>,
) {
  claim differs_only_under(inputs, old inputs, key)
  claim if new.is_empty() { identical(inputs, old inputs) }
  claim inputs.count_in(:under(key)) == (old inputs).count_in(:under(key)) + new.size
  claim every id, reach in new { inputs.row((key.0, key.1, id)) == some(reach) }
  claim every id: Text {
    identical(inputs.row((key.0, key.1, id)), (old inputs).row((key.0, key.1, id)))
      or any added, _ in new { added == id }
  }

  for id, reach in new { inputs.insert((key.0, key.1, id), reach) }
}

// Returns all of the new inputs if they fit in the usual room. Otherwise it returns those that
// reach a branch that their batch found, if all of those fit in the room for finds.
fn those_with_room(take new: Map<Label, Reach>, used: Usage, first_new: Int) -> Map<Label, Reach> {
  spec before = SpecUsage { inputs: used.inputs, reach: used.reach }
  spec all_fit = before.plus(old new).is_within(:usual)
  claim if all_fit { identical(result, old new) }
  claim result.is_empty() or before.plus(result).is_within(:for_finds)
  claim every id, reach in result {
    (old new).get(id) == some(reach) and (all_fit or reach.any(number => number >= first_new))
  }

  claim every id, reach in old new {
    if reach.any(number => number >= first_new) and not result.has(id) {
      result.is_empty() and not before.plus(old new).is_within(:for_finds)
    }
  }

  if used.plus(new).is_within(:usual) { return new }
  new.retain((_, reach) => reach.any(number => number >= first_new))
  if used.plus(new).is_within(:for_finds) { return new }
  Map()
}

// A batch's inputs, apart from those that the campaign has already saved just as they are.
data CheckedInputs { new: Map<Label, Reach> = Map(), faulty: List<Label> = [] }

fn check_inputs(
  inputs: store.Table<RowKey, Reach>,
  key: CampaignKey,
  batch: Batch,
  numbers: Map<Text, BranchNumber>,
) -> CheckedInputs {
  claim every id: Label {
    result.faulty.has(id) == is_faulty_in_numbers(numbers, id, batch, inputs, key)
  }

  claim every id, _ in result.new {
    batch.inputs.has(id) and not result.faulty.has(id) and inputs.row((key.0, key.1, id)) is none
  }

  claim every id, names in batch.inputs {
    result.faulty.has(id)
      or inputs.row((key.0, key.1, id)) is not none
      or (result.new.get(id) is some(reach) and has_just_in_numbers(reach, names, numbers))
  }

  claim result.new.size <= batch.inputs.size
  claim result.new.values().sum(reach => reach.size)
    <= batch.inputs.values().sum(names => names.size)

  var checked = CheckedInputs {}
  for id, names in batch.inputs {
    invariant every other: Label {
      checked.faulty.has(other)
        == (not _rest.has(other) and is_faulty_in_numbers(numbers, other, batch, inputs, key))
    }

    invariant every other, _ in checked.new {
      batch.inputs.has(other)
        and not _rest.has(other)
        and not checked.faulty.has(other)
        and inputs.row((key.0, key.1, other)) is none
    }

    match (reach_of(names, numbers), inputs.get((key.0, key.1, id))) {
      (none, _) => checked.faulty.push(id)
      (some(reach), none) => checked.new[id] = reach
      // Two inputs that share an id would be taken for one, and replaying it would miss branches.
      (some(reach), some(saved)) => if saved != reach { checked.faulty.push(id) }
    }
  }

  checked
}

// Returns none if there are no names, or the batch didn't hit one of them.
fn reach_of(names: [Label], numbers: Map<Text, BranchNumber>) -> Reach? {
  claim (result is none) == (names.is_empty() or any name in names { not numbers.has(name) })
  claim if result is some(reach) {
    has_just_in_numbers(reach, names, numbers) and reach.size <= names.size and every other: Reach {
      if has_just_in_numbers(other, names, numbers) { other == reach }
    }
  }

  var reach: Reach = names.filter_map(name => numbers.get(name))
  if names.is_empty() or reach.size < names.size { return none }
  reach.sort()
  reach.dedup()
  prove has_just_in_numbers(reach, names, numbers)
  prove every other: Reach {
    if has_just_in_numbers(other, names, numbers) { other == reach }
  } by {
    same_members_sorted(other, reach, (a, b) => a < b)
  }

  reach
}
