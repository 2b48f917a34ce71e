// Compares the strategies of one campaign, and so of one build.
import json { Json }
import server/http
import ./batch { Count, Effort }
import ./branch { Branch }
import ./campaign { Campaign }
import ./estimate
import ./figures

pub type Amount = Int where 1 <= it <= 1_000_000_000_000_000

// The effort at which an auditor asks to compare the strategies.
pub data AskedEffort { executions: Amount?, cpu_ms: Amount? }
pub AskedEffort is http.Query { null_is_none = false }

// A strategy that has run longer usually has more branches, so each is also measured at
// `common_effort`: the executions and the time that were asked for, or else that all have had.
pub data Comparison { common_effort: Effort, strategies: List<Standing> }
pub Comparison is Json

// `seen_once` and `chance_of_new` are about what would be new to the whole campaign, so they show
// which strategy is worth running more.
pub data Standing {
  name: Text,
  executions: Int,
  confirmed_executions: Int,
  cpu_ms: Int,
  branches: Int,
  exclusive_branches: Int,
  branches_at_common_executions: Int?,
  branches_at_common_cpu_ms: Int?,
  seen_once: Int,
  chance_of_new: F64?,
}

pub Standing is Json { writes_null = true }

pub fn Comparison.new(campaign: Campaign, branches: [Branch], asked: AskedEffort) -> Comparison {
  // Each strategy's chance comes from its own hits, and the branches whose only hit is its own.
  claim result.strategies.size == campaign.strategies.size
  claim every at, standing in result.strategies {
    standing.name == campaign.strategies[at].name
      and standing.executions == campaign.strategies[at].effort.executions
      and standing.cpu_ms == campaign.strategies[at].effort.cpu_ms
      and standing.seen_once == branches.count(branch => branch.is_seen_once_by(at))
      and standing.confirmed_executions == estimate.confirmed_executions(
        branches.map(branch => branch.sighting_by(at)?.hits else 0)
      )
      and identical(
        standing.chance_of_new,
        estimate.chance_of_new(standing.seen_once, standing.confirmed_executions),
      )
  }

  // They're compared at any effort that was asked for, and none at an effort that it hasn't had.
  claim if asked.executions is some(amount) { result.common_effort.executions == amount }
  claim if asked.cpu_ms is some(amount) { result.common_effort.cpu_ms == amount }
  claim every standing in result.strategies {
    (standing.branches_at_common_executions is none)
        == (standing.executions < result.common_effort.executions)
      and (standing.branches_at_common_cpu_ms is none)
        == (standing.cpu_ms < result.common_effort.cpu_ms)
  }

  efforts = campaign.strategies.map(strategy => strategy.effort)
  common_effort = Effort {
    executions: asked.executions else efforts.map(effort => effort.executions).min() else 0,
    cpu_ms: asked.cpu_ms else efforts.map(effort => effort.cpu_ms).min() else 0,
  }

  var strategies = List<Standing>()
  for at, strategy in campaign.strategies {
    sightings = branches.filter_map(branch => branch.sighting_by(at))
    seen_once = figures.seen_once_by(at, branches)
    confirmed_executions = figures.confirmed_by(at, branches)
    strategies.push(Standing {
      name: strategy.name,
      executions: strategy.effort.executions,
      confirmed_executions,
      cpu_ms: strategy.effort.cpu_ms,
      branches: sightings.size,
      exclusive_branches: branches.count(branch => branch.is_exclusive_to(at)),
      branches_at_common_executions: found_within(
        common_effort.executions,
        strategy.effort.executions,
        sightings.map(seen => seen.found_at.executions),
      ),
      branches_at_common_cpu_ms: found_within(
        common_effort.cpu_ms,
        strategy.effort.cpu_ms,
        sightings.map(seen => seen.found_at.cpu_ms),
      ),
      seen_once,
      chance_of_new: estimate.chance_of_new(seen_once, confirmed_executions),
    })
  }

  Comparison { common_effort, strategies }
}

// Returns how many branches a strategy found within `budget`, or none if it has spent less.
fn found_within(budget: Count, spent: Count, found_at: [Count]) -> Int? {
  if spent < budget { none } else { found_at.count(effort => effort <= budget) }
}
