// Whether to stop a campaign, and which of its strategies to run next.
import json { Json }
import ./batch { Count }
import ./branch { Branch }
import ./campaign { Campaign }
import ./comparison { AskedEffort, Comparison }
import ./estimate { Verdict }
import ./forecast
import ./progress { Progress }

pub type Decision = stop | keep_running

pub data Advice { advice: Decision, run_next: Text?, strategies: List<Prospect> }
pub Advice is Json { writes_null = true }

// What progress says of the campaign, from one strategy's own figures and its own last find.
pub data Prospect {
  name: Text,
  retired: Bool,
  verdict: Verdict,
  quiet_executions: Int,
  more_executions: Int?,
  more_cpu_ms: Int?,
}

fn Prospect.needs_running(self) -> Bool { not @retired and @verdict is not :exhausted }

pub fn Advice.new(campaign: Campaign, branches: [Branch]) -> Advice {
  strategies = prospects(campaign, branches)
  wanted = strategies.filter(prospect => prospect.needs_running())
  may_stop = wanted.is_empty() and Progress(campaign, branches).verdict is :exhausted
  Advice {
    advice: if may_stop { :stop } else { :keep_running },
    run_next: wanted.min_by(prospect => prospect.quiet_executions)?.name,
    strategies,
  }
}

fn prospects(campaign: Campaign, branches: [Branch]) -> List<Prospect> {
  odds = campaign.stop_at_one_in
  var listed = List<Prospect>()
  for at, standing in Comparison(campaign, branches, AskedEffort {
    executions: none,
    cpu_ms: none,
  }).strategies {
    (seen_once, confirmed) = (standing.seen_once, standing.confirmed_executions)
    quiet: Count = confirmed - campaign.last_find_by(at, branches)
    more = forecast.remaining(seen_once, confirmed, quiet, standing.cpu_ms, odds)
    listed.push(Prospect {
      name: standing.name,
      retired: campaign.strategies[at].is_retired,
      verdict: estimate.verdict(seen_once, confirmed, quiet, odds),
      quiet_executions: quiet,
      more_executions: more?.executions,
      more_cpu_ms: more?.cpu_ms,
    })
  }

  listed
}
