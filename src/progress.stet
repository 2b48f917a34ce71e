// The summary of a campaign that its clients may read too.
import format { Flat }
import json { Json }
import ./branch { Branch }
import ./campaign { Campaign }
import ./estimate
import ./figures { Figures }
import ./outlook { Outlook }

// The chance and the verdict come from `confirmed_executions`, which leaves out any that may have
// been idle.
pub data Progress {
  executions: Int,
  confirmed_executions: Int,
  cpu_ms: Int,
  last_active_at: Moment?,
  branches: Int,
  seen_once: Int,
  chance_of_new: F64?,
  outlook: Flat<Outlook>,
}

pub Progress is Json { writes_null = true }

pub fn Progress.new(campaign: Campaign, branches: [Branch]) -> Progress {
  // It's exhausted only once some branch's own hits show that enough executions have reached code,
  // both in all and since the last find.
  claim (result.outlook.value.verdict is :exhausted) == any row in branches {
    (result.seen_once + 1) * campaign.stop_at_one_in <= row.overall.hits
      and campaign.last_find(branches) + 3 * campaign.stop_at_one_in <= row.overall.hits
  }

  claim (result.outlook.value.more_executions == 0) == (result.outlook.value.verdict is :exhausted)
  claim result.executions == campaign.effort.executions and result.cpu_ms == campaign.effort.cpu_ms
  claim result.branches == branches.size
  claim result.seen_once == branches.count(row => row.overall.hits == 1)
  claim result.confirmed_executions
    == estimate.confirmed_executions(branches.map(row => row.overall.hits))

  claim result.outlook.value.quiet_executions
    == result.confirmed_executions - campaign.last_find(branches)
  claim identical(
    result.chance_of_new,
    estimate.chance_of_new(result.seen_once, result.confirmed_executions),
  )

  figures = Figures.of_campaign(campaign, branches)
  Progress {
    executions: campaign.effort.executions,
    confirmed_executions: figures.confirmed,
    cpu_ms: campaign.effort.cpu_ms,
    last_active_at: campaign.last_active_at,
    branches: branches.size,
    seen_once: figures.seen_once,
    chance_of_new: estimate.chance_of_new(figures.seen_once, figures.confirmed),
    outlook: Flat(Outlook(figures, campaign.stop_at_one_in)),
  }
}
