// Adds a batch's hits to its campaign's branches.
part of campaigns

// What became of the branches that a batch hit. `most_hits` is the highest total among them, and
// `most_own_hits` is the highest by the batch's strategy.
data Merged {
  numbers: Map<Text, BranchNumber> = Map(),
  is_find: Bool = false,
  most_hits: Count = 0,
  most_own_hits: Count = 0,
}

fn merge_hits(
  edit branches: store.Table<RowKey, Branch>,
  key: CampaignKey,
  batch: Batch,
  spent: Spent,
) -> Merged {
  proved require batch.executions > 0
  claim differs_only_under(branches, old branches, key)
  claim has_added_hits(branches, old branches, key, batch)
  claim has_added_hits_by(branches, old branches, key, batch, spent.strategy)
  claim if are_valid(old branches) { are_valid(branches) }
  claim have_kept_numbers(branches, old branches)
  claim every name, number in result.numbers { number_of(branches, (key.0, key.1, name)) == number }
  claim are_hit(result.numbers, batch)
  claim if are_valid(old branches) {
    are_new_from((old branches).count_in(:under(key)), result.numbers, old branches, key)
  }

  claim if are_valid(old branches) { result.is_find == is_find(batch, old branches, key) }
  claim every most: Count {
    if is_most_hits(most, old branches, key) {
      is_most_hits(max(most, result.most_hits), branches, key)
    }
  }

  claim every most: Count {
    if are_valid(old branches) and is_most_hits_by(most, old branches, key, spent.strategy) {
      is_most_hits_by(max(most, result.most_own_hits), branches, key, spent.strategy)
    }
  }

  claim every at: Size {
    every most: Count {
      if at != spent.strategy and is_most_hits_by(most, old branches, key, at) {
        is_most_hits_by(most, branches, key, at)
      }
    }
  }

  var merged = Merged {}, known = branches.count_under(key)
  for name, count in batch.hits {
    invariant every hit, number in merged.numbers {
      number_of(branches, (key.0, key.1, hit)) == number
    }

    invariant if are_valid(old branches) {
      are_valid(branches) and known == branches.count_in(:under(key))
    }

    invariant every label: Label {
      row_key: RowKey = (key.0, key.1, label)
      added = if _rest.has(label) { 0 } else { min(batch.hits.get(label) else 0, batch.executions) }
      hits_of(branches, row_key) == hits_of(old branches, row_key) + added
    }

    invariant every label: Label {
      every at: Size {
        row_key: RowKey = (key.0, key.1, label)
        added = if _rest.has(label) or at != spent.strategy {
          0
        } else {
          min(batch.hits.get(label) else 0, batch.executions)
        }

        hits_by(branches, row_key, at) == hits_by(old branches, row_key, at) + added
      }
    }

    invariant every label: Text {
      row_key: RowKey = (key.0, key.1, label)
      if merged.numbers.has(label) {
        hits_of(branches, row_key) <= merged.most_hits
          and if are_valid(old branches) {
            hits_by(branches, row_key, spent.strategy) <= merged.most_own_hits
          }
      } else {
        identical(branches.row(row_key), (old branches).row(row_key))
      }
    }

    invariant every label, hits in batch.hits {
      merged.numbers.has(label) == (hits > 0 and not _rest.has(label))
    }

    invariant every hit, _ in merged.numbers {
      any label, _ in batch.hits { label == hit }
    }

    invariant if are_valid(old branches) {
      known >= (old branches).count_in(:under(key))
        and are_new_from((old branches).count_in(:under(key)), merged.numbers, old branches, key)
    }

    invariant if are_valid(old branches) and not merged.is_find {
      every hit, _ in merged.numbers { (old branches).row((key.0, key.1, hit)) is not none }
    }

    invariant if are_valid(old branches) and merged.is_find { is_find(batch, old branches, key) }
    invariant merged.most_hits == 0
      or any hit, _ in merged.numbers { hits_of(branches, (key.0, key.1, hit)) == merged.most_hits }
    invariant if are_valid(old branches) and merged.most_own_hits > 0 {
      any hit, _ in merged.numbers {
        hits_by(branches, (key.0, key.1, hit), spent.strategy) == merged.most_own_hits
      }
    }

    if count == 0 { continue }
    branch_key: RowKey = (key.0, key.1, name)
    var row = branches.get(branch_key) else Branch(BranchNumber(known), spent)
    if row.number == known {
      known += 1
      merged.is_find = true
    }

    row.add_hits(batch.counted_hits(count), spent)
    merged.numbers[name] = row.number
    merged.most_hits = max(merged.most_hits, row.overall.hits)
    own = row.sighting_by(spent.strategy) else panic("the strategy has just hit this branch")
    merged.most_own_hits = max(merged.most_own_hits, own.hits)
    branches.put(branch_key, row)
  }

  merged
}

spec fn hits_of(branches: store.Table<RowKey, Branch>, key: RowKey) -> Int {
  branches.row(key)?.overall.hits else 0
}

spec fn has_added_hits(
  after: store.Table<RowKey, Branch>,
  before: store.Table<RowKey, Branch>,
  key: CampaignKey,
  batch: Batch,
) -> Bool {
  every name: Label {
    hits_of(after, (key.0, key.1, name))
      == hits_of(before, (key.0, key.1, name)) + min(batch.hits.get(name) else 0, batch.executions)
  }
}

spec fn hits_by(branches: store.Table<RowKey, Branch>, key: RowKey, strategy: Int) -> Int {
  if branches.row(key) is some(branch) { branch.hits_by(strategy) } else { 0 }
}

spec fn has_added_hits_by(
  after: store.Table<RowKey, Branch>,
  before: store.Table<RowKey, Branch>,
  key: CampaignKey,
  batch: Batch,
  strategy: Int,
) -> Bool {
  every name: Label {
    every at: Size {
      added = if at == strategy { min(batch.hits.get(name) else 0, batch.executions) } else { 0 }
      hits_by(after, (key.0, key.1, name), at) == hits_by(before, (key.0, key.1, name), at) + added
    }
  }
}

spec fn is_find(batch: Batch, branches: store.Table<RowKey, Branch>, key: CampaignKey) -> Bool {
  any name, count in batch.hits { count > 0 and branches.row((key.0, key.1, name)) is none }
}
