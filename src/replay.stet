// Picks a small set of inputs that reaches every branch that any of them does. Here an input is the
// list of the branches that it reaches, and is known by its position.

// A branch's number within its campaign.
pub type BranchNumber = u32

pub type Reach = List<BranchNumber>

// Returns the positions of the inputs to replay, in the order that a greedy search picked them.
pub fn select(inputs: [Reach]) -> List<Size> {
  // It has only saved inputs, and they reach every branch that any saved input does.
  claim every at in result { at < inputs.size }
  claim every i in 0..inputs.size {
    every branch in inputs[i] {
      any at in result { inputs[at].has(branch) }
    }
  }

  // Each member reaches a branch that no other member does.
  claim every k in 0..result.size { is_needed(inputs, result, k) }

  // The search only says which inputs to prefer. Every input follows its picks as a candidate, so
  // the claims hold whatever it returns.
  var candidates = greedy_picks(inputs)
  for at in 0..inputs.size { candidates.push(at) }
  without_redundant(inputs, candidates)
}

spec fn is_needed(inputs: [Reach], members: [Size], k: Int) -> Bool {
  any branch in inputs[members[k]] {
    every j in 0..members.size { j == k or not inputs[members[j]].has(branch) }
  }
}

// An input, and how many new branches it offered when it was queued.
data Offer { gain: Int, at: Size }

fn is_better(a: Offer, b: Offer) -> Bool { a.gain > b.gain or (a.gain == b.gain and a.at < b.at) }

// Keeps picking the input that adds the most branches, or the first of them if there's a tie.
fn greedy_picks(inputs: [Reach]) -> List<Size> {
  claim every at in result { at < inputs.size }

  // The inputs that reach each branch that isn't covered yet.
  var reached_by = Map<BranchNumber, List<Size>>(), offers = Heap<Offer>()
  for at, reach in inputs {
    for branch in reach { reached_by.get_or_insert(branch, []).push(at) }
    offers.push(Offer { gain: reach.size, at }, is_better)
  }

  var gains: List<Int> = inputs.map(reach => reach.size), picks = List<Size>()
  while offers.pop(is_better) is some(best) {
    gain = gains[best.at]
    if gain == 0 { continue }

    // Gains only fall, so an offer that's out of date can wait until it comes to the top.
    if gain < best.gain {
      offers.push(Offer { gain, at: best.at }, is_better)
      continue
    }

    picks.push(best.at)
    for branch in inputs[best.at] {
      others = reached_by.swap_remove(branch) else continue
      for other in others { gains[other] -= 1 }
    }
  }

  picks
}

// Later picks can cover all that an early one did. So this goes from the last candidate to the
// first, and keeps one only if it's the last chance to cover some branch.
fn without_redundant(inputs: [Reach], candidates: [Size]) -> List<Size> {
  proved require every at in candidates { at < inputs.size }
  claim every at in result { at < inputs.size }
  claim every candidate in candidates {
    every branch in inputs[candidate] {
      any at in result { inputs[at].has(branch) }
    }
  }

  claim every k in 0..result.size { is_needed(inputs, result, k) }

  first_reached = first_positions(inputs, candidates)
  var covered = Set<BranchNumber>(), kept = List<Size>()

  // For each input that's kept, the branch that it was the last chance for.
  spec var reasons = List<BranchNumber>()
  for position, at in reverse candidates {
    invariant every member in kept { member < inputs.size }
    invariant every member in kept {
      every branch in inputs[member] { covered.has(branch) }
    }

    invariant every branch in covered {
      any member in kept { inputs[member].has(branch) }
    }

    invariant every branch, first in first_reached { first < position or covered.has(branch) }
    invariant reasons.size == kept.size
    invariant every reason in reasons {
      first_reached.get(reason) is some(first) and first >= position
    }

    invariant are_own_branches(inputs, kept, reasons)

    reach = inputs[at]
    found =
      reach.find_where(branch => first_reached.get(branch) == position and not covered.has(branch))
    if found is some(index) {
      spec reasons = reasons + [reach[index]]
      kept.push(at)
      covered.extend(reach)
    }
  }

  prove are_own_branches(inputs, kept.reversed(), reasons.reversed())
  kept.reversed()
}

// Each member reaches its own one of `branches`, and none of the others.
spec fn are_own_branches(inputs: [Reach], members: [Size], branches: [BranchNumber]) -> Bool {
  every k in 0..members.size {
    every j in 0..members.size { inputs[members[j]].has(branches[k]) == (j == k) }
  }
}

// Returns the position of the first candidate that reaches each branch.
fn first_positions(inputs: [Reach], candidates: [Size]) -> Map<BranchNumber, Size> {
  proved require every at in candidates { at < inputs.size }
  claim every branch, position in result {
    position < candidates.size and inputs[candidates[position]].has(branch)
  }

  claim every position in 0..candidates.size {
    every branch in inputs[candidates[position]] {
      result.get(branch) is some(found) and found <= position
    }
  }

  var first = Map<BranchNumber, Size>()
  for position, at in candidates {
    for branch in inputs[at] {
      if not first.has(branch) { first[branch] = position }
    }
  }

  first
}
