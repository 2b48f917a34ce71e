// How long a campaign, or one of its strategies, has gone without a find. A find is a merged batch
// that hits a branch new to the campaign.
import ./batch { Count }
import ./branch { Branch }
import ./estimate

// Confirmed executions, so far and at the end of the last find. The branches give the first too,
// but keeping it here saves a find from reading all of them while other writers wait.
pub data Tally { confirmed: Count = 0, at_last_find: Count = 0 }

// `most_hits` is the highest total among the branches that the batch hit.
pub fn Tally.after_batch(self, most_hits: Count, is_find: Bool) -> Tally {
  confirmed = max(@confirmed, most_hits)
  Tally { confirmed, at_last_find: if is_find { confirmed } else { @at_last_find } }
}

// Returns the tally of a campaign that hasn't saved one.
pub fn Tally.of_campaign(branches: [Branch]) -> Tally {
  infer(
    branches.map(branch => branch.overall.hits),
    branches.map(branch => branch.overall.found_at.executions),
  )
}

// Returns the tally of the strategy at this position, if it hasn't saved one.
pub fn Tally.of_strategy(at: Size, branches: [Branch]) -> Tally {
  infer(
    branches.map(branch => branch.sighting_by(at)?.hits else 0),
    branches.filter_map(branch => branch.find_by(at)?.found_at.executions),
  )
}

// Earlier releases saved only the executions credited by each find. No more than that were
// confirmed then, and no more than are now, so the smaller of the two never makes a quiet run look
// longer.
fn infer(hits: [Count], executions_at_finds: [Count]) -> Tally {
  confirmed = estimate.confirmed_executions(hits)
  Tally { confirmed, at_last_find: min(executions_at_finds.max() else 0, confirmed) }
}
