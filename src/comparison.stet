// Compares the strategies of one campaign, and so of one build.
import json { Json }
import ./batch { Effort }
import ./branch { Branch }
import ./campaign { Campaign }
import ./estimate

// A strategy that has run longer usually has more branches, so each is also measured at
// `common_effort`: the executions and the time that every one of them has had.
pub data Comparison { common_effort: Effort, strategies: List<Standing> }
pub Comparison is Json { writes_null = true }

// `seen_once` and `chance_of_new` are about what would be new to the whole campaign, so they show
// which strategy is worth running more.
pub data Standing {
  name: Text,
  executions: Int,
  confirmed_executions: Int,
  cpu_ms: Int,
  branches: Int,
  exclusive_branches: Int,
  branches_at_common_executions: Int,
  branches_at_common_cpu_ms: Int,
  seen_once: Int,
  chance_of_new: F64?,
}

pub fn Comparison.new(campaign: Campaign, branches: [Branch]) -> Comparison {
  // Each strategy's chance comes from its own hits, and the branches whose only hit is its own.
  claim result.strategies.size == campaign.strategies.size
  claim every at, standing in result.strategies {
    standing.name == campaign.strategies[at].name
      and standing.executions == campaign.strategies[at].effort.executions
      and standing.cpu_ms == campaign.strategies[at].effort.cpu_ms
      and standing.seen_once == branches.count(branch => branch.is_seen_once_by(at))
      and standing.confirmed_executions == estimate.confirmed_executions(
        branches.map(branch => branch.sighting_by(at)?.hits else 0)
      )
      and identical(
        standing.chance_of_new,
        estimate.chance_of_new(standing.seen_once, standing.confirmed_executions),
      )
  }

  common_effort = Effort {
    executions: campaign.strategies.map(strategy => strategy.effort.executions).min() else 0,
    cpu_ms: campaign.strategies.map(strategy => strategy.effort.cpu_ms).min() else 0,
  }

  var strategies = List<Standing>()
  for at, strategy in campaign.strategies {
    sightings = branches.filter_map(branch => branch.sighting_by(at))
    seen_once = branches.count(branch => branch.is_seen_once_by(at))
    confirmed_executions =
      estimate.confirmed_executions(branches.map(branch => branch.sighting_by(at)?.hits else 0))
    strategies.push(Standing {
      name: strategy.name,
      executions: strategy.effort.executions,
      confirmed_executions,
      cpu_ms: strategy.effort.cpu_ms,
      branches: sightings.size,
      exclusive_branches: branches.count(branch => branch.is_exclusive_to(at)),
      branches_at_common_executions: sightings.count(
        seen => seen.found_at.executions <= common_effort.executions
      ),
      branches_at_common_cpu_ms: sightings.count(
        seen => seen.found_at.cpu_ms <= common_effort.cpu_ms
      ),
      seen_once,
      chance_of_new: estimate.chance_of_new(seen_once, confirmed_executions),
    })
  }

  Comparison { common_effort, strategies }
}
