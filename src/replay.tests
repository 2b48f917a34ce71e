test "an input that reaches everything is picked alone" {
  expect select([[1], [1, 2, 3], [2, 3]]) == [1]
}

test "the largest input is dropped if later picks cover it" {
  inputs: List<Reach> = [[1, 2, 3, 4], [1, 2, 5], [3, 4, 6]]
  expect greedy_picks(inputs) == [0, 1, 2]
  expect select(inputs) == [1, 2]
}

test "of two equal inputs the first is kept, and one that reaches nothing never is" {
  expect select([[], [7, 8], [8, 7]]) == [1]
  expect select([]).is_empty()
}

// Greedy selection as a textbook gives it, followed by dropping each pick that can be spared.
fn plain_select(inputs: [Reach]) -> List<Size> {
  var picks = List<Size>()
  loop {
    var best: Size? = none, best_size = union_size(inputs, picks)
    for at in 0..inputs.size {
      size = union_size(inputs, picks + [at])
      if size > best_size { (best, best_size) = (at, size) }
    }

    picks.push(best else break)
  }

  for pick in picks.reversed() {
    others = picks.filter(other => other != pick)
    if union_size(inputs, others) == union_size(inputs, picks) { picks = others }
  }

  picks
}

fn union_size(inputs: [Reach], picks: [Size]) -> Size {
  Set.of(picks.flat_map(at => inputs[at])).size
}

type FewBranches = u32 where it < 12

test "the selection is the textbook's" (drawn: List<List<FewBranches>>) {
  inputs: List<Reach> =
    drawn.map(reach => Set<BranchNumber>.of(reach.map(branch => u32(branch))).keys())
  expect select(inputs) == plain_select(inputs)
}
