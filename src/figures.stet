// The counts that a verdict and its forecast come from, for a campaign or for one of its
// strategies.
import ./batch { Count }
import ./branch { Branch }
import ./campaign { Campaign }
import ./estimate

// The `confirmed` executions took `cpu_ms`, and `quiet` of them followed the last find.
pub data Figures { seen_once: Count, confirmed: Count, quiet: Count, cpu_ms: Count }

pub fn Figures.of_campaign(campaign: Campaign, branches: [Branch]) -> Figures {
  confirmed = estimate.confirmed_executions(branches.map(branch => branch.overall.hits))
  Figures {
    seen_once: branches.count(branch => branch.is_seen_once()),
    confirmed,
    quiet: confirmed - campaign.last_find(branches),
    cpu_ms: campaign.effort.cpu_ms,
  }
}

// Returns the figures of the strategy at this position.
pub fn Figures.of_strategy(campaign: Campaign, at: Size, branches: [Branch]) -> Figures {
  confirmed = confirmed_by(at, branches)
  Figures {
    seen_once: seen_once_by(at, branches),
    confirmed,
    quiet: confirmed - campaign.last_find_by(at, branches),
    cpu_ms: campaign.strategies[at].effort.cpu_ms,
  }
}

pub fn confirmed_by(strategy: Size, branches: [Branch]) -> Count {
  estimate.confirmed_executions(branches.map(branch => branch.sighting_by(strategy)?.hits else 0))
}

// Counts the branches whose only hit is this strategy's.
pub fn seen_once_by(strategy: Size, branches: [Branch]) -> Count {
  branches.count(branch => branch.is_seen_once_by(strategy))
}
