// The summary of a campaign that its clients may read too.
import json { Json }
import ./branch { Branch }
import ./campaign { Campaign }
import ./estimate { Verdict }

pub data Progress {
  executions: Int,
  cpu_ms: Int,
  last_active_at: Moment?,
  branches: Int,
  seen_once: Int,
  chance_of_new: F64?,
  verdict: Verdict,
}

pub Progress is Json { writes_null = true }

pub fn Progress.new(campaign: Campaign, branches: [Branch]) -> Progress {
  claim (result.verdict is :exhausted)
    == ((branches.count(row => row.overall.hits == 1) + 1) * campaign.stop_at_one_in
      <= campaign.effort.executions)

  claim result.executions == campaign.effort.executions and result.cpu_ms == campaign.effort.cpu_ms
  claim result.branches == branches.size
  claim result.seen_once == branches.count(row => row.overall.hits == 1)
  claim identical(result.chance_of_new, estimate.chance_of_new(result.seen_once, result.executions))

  executions = campaign.effort.executions
  seen_once = branches.count(row => row.is_seen_once())
  Progress {
    executions,
    cpu_ms: campaign.effort.cpu_ms,
    last_active_at: campaign.last_active_at,
    branches: branches.size,
    seen_once,
    chance_of_new: estimate.chance_of_new(seen_once, executions),
    verdict: estimate.verdict(seen_once, executions, campaign.stop_at_one_in),
  }
}
