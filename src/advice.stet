// Whether to stop a campaign, and which of its strategies to run next.
import json { Json }
import ./batch { Count }
import ./branch { Branch }
import ./campaign { Campaign }
import ./comparison { AskedEffort, Comparison }
import ./estimate { Verdict }
import ./forecast
import ./progress { Progress }

pub type Decision = stop | keep_running

pub data Advice { advice: Decision, run_next: Text?, strategies: List<Prospect> }
pub Advice is Json { writes_null = true }

// What progress says of the campaign, from one strategy's own figures and its own last find.
pub data Prospect {
  name: Text,
  retired: Bool,
  verdict: Verdict,
  quiet_executions: Int,
  more_executions: Int?,
  more_cpu_ms: Int?,
}

fn Prospect.needs_running(self) -> Bool { not @retired and @verdict is not :exhausted }

pub fn Advice.new(campaign: Campaign, branches: [Branch]) -> Advice {
  spec long_run = 3 * campaign.stop_at_one_in
  claim result.strategies == prospects(campaign, branches)
  claim (result.advice is :stop)
    == (Progress(campaign, branches).verdict is :exhausted and every prospect in result.strategies {
      prospect.retired or prospect.verdict is :exhausted
    })

  // Nobody is told to stop until one branch's hits show a long run since the campaign's last find,
  // and likewise for each strategy that's in use.
  claim if result.advice is :stop {
    any branch in branches {
      branch.overall.hits >= campaign.last_find(branches) + long_run
    }
  }

  claim if result.advice is :stop {
    every at, strategy in campaign.strategies {
      strategy.is_retired or any branch in branches {
        (branch.sighting_by(at)?.hits else 0) >= campaign.last_find_by(at, branches) + long_run
      }
    }
  }

  claim match result.run_next {
    some(name) => any at, prospect in result.strategies {
      prospect.name == name and is_next(result.strategies, at)
    }
    none => every prospect in result.strategies {
      prospect.retired or prospect.verdict is :exhausted
    }
  }

  strategies = prospects(campaign, branches)
  wanted = strategies.filter(prospect => prospect.needs_running())
  may_stop = wanted.is_empty() and Progress(campaign, branches).verdict is :exhausted
  Advice {
    advice: if may_stop { :stop } else { :keep_running },
    run_next: wanted.min_by(prospect => prospect.quiet_executions)?.name,
    strategies,
  }
}

spec fn is_next(strategies: [Prospect], at: Int) -> Bool {
  strategies.get(at) is some(next) and next.needs_running() and every other, rival in strategies {
    not rival.needs_running()
      or next.quiet_executions < rival.quiet_executions
      or (next.quiet_executions == rival.quiet_executions and at <= other)
  }
}

fn prospects(campaign: Campaign, branches: [Branch]) -> List<Prospect> {
  claim result.size == campaign.strategies.size
  claim every at, prospect in result {
    confirmed =
      estimate.confirmed_executions(branches.map(branch => branch.sighting_by(at)?.hits else 0))
    prospect.name == campaign.strategies[at].name
      and prospect.retired == campaign.strategies[at].is_retired
      and prospect.quiet_executions == confirmed - campaign.last_find_by(at, branches)
      and (prospect.verdict is :exhausted) == estimate.is_exhausted(
        branches.count(branch => branch.is_seen_once_by(at)),
        confirmed,
        prospect.quiet_executions,
        campaign.stop_at_one_in,
      )
      and (prospect.verdict is :exhausted) == (prospect.more_executions == 0)
  }

  odds = campaign.stop_at_one_in
  var listed = List<Prospect>()
  for at, standing in Comparison(campaign, branches, AskedEffort {
    executions: none,
    cpu_ms: none,
  }).strategies {
    (seen_once, confirmed) = (standing.seen_once, standing.confirmed_executions)
    quiet: Count = confirmed - campaign.last_find_by(at, branches)
    more = forecast.remaining(seen_once, confirmed, quiet, standing.cpu_ms, odds)
    listed.push(Prospect {
      name: standing.name,
      retired: campaign.strategies[at].is_retired,
      verdict: estimate.verdict(seen_once, confirmed, quiet, odds),
      quiet_executions: quiet,
      more_executions: more?.executions,
      more_cpu_ms: more?.cpu_ms,
    })
  }

  listed
}
