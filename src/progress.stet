// The summary of a campaign that its clients may read too.
import json { Json }
import ./branch { Branch }
import ./campaign { Campaign }
import ./estimate { Verdict }
import ./forecast
import ./batch { Count }

// The chance and the verdict come from `confirmed_executions`, which leaves out any that may have
// been idle.
pub data Progress {
  executions: Int,
  confirmed_executions: Int,
  cpu_ms: Int,
  last_active_at: Moment?,
  branches: Int,
  seen_once: Int,
  chance_of_new: F64?,
  verdict: Verdict,
  quiet_executions: Int,
  more_executions: Int?,
  more_cpu_ms: Int?,
}

pub Progress is Json { writes_null = true }

pub fn Progress.new(campaign: Campaign, branches: [Branch]) -> Progress {
  // It's exhausted only once some branch's own hits show that enough executions have reached code,
  // both in all and since the last find.
  claim (result.verdict is :exhausted) == any row in branches {
    (result.seen_once + 1) * campaign.stop_at_one_in <= row.overall.hits
      and campaign.last_find(branches) + 3 * campaign.stop_at_one_in <= row.overall.hits
  }

  claim (result.more_executions == 0) == (result.verdict is :exhausted)
  claim result.executions == campaign.effort.executions and result.cpu_ms == campaign.effort.cpu_ms
  claim result.branches == branches.size
  claim result.seen_once == branches.count(row => row.overall.hits == 1)
  claim result.confirmed_executions
    == estimate.confirmed_executions(branches.map(row => row.overall.hits))

  claim result.quiet_executions == result.confirmed_executions - campaign.last_find(branches)
  claim identical(
    result.chance_of_new,
    estimate.chance_of_new(result.seen_once, result.confirmed_executions),
  )

  confirmed_executions = estimate.confirmed_executions(branches.map(row => row.overall.hits))
  seen_once = branches.count(row => row.is_seen_once())
  quiet_executions: Count = confirmed_executions - campaign.last_find(branches)
  more = forecast.remaining(
    seen_once, confirmed_executions, quiet_executions, campaign.effort.cpu_ms,
    campaign.stop_at_one_in,
  )

  Progress {
    executions: campaign.effort.executions,
    confirmed_executions,
    cpu_ms: campaign.effort.cpu_ms,
    last_active_at: campaign.last_active_at,
    branches: branches.size,
    seen_once,
    chance_of_new: estimate.chance_of_new(seen_once, confirmed_executions),
    verdict: estimate.verdict(
      seen_once, confirmed_executions, quiet_executions, campaign.stop_at_one_in,
    ),
    quiet_executions,
    more_executions: more?.executions,
    more_cpu_ms: more?.cpu_ms,
  }
}
