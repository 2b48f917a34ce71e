// Whether to stop a campaign, and which of its strategies to run next.
import format { Flat }
import json { Json }
import ./branch { Branch }
import ./campaign { Campaign }
import ./estimate
import ./figures { Figures }
import ./outlook { Outlook }
import ./progress { Progress }

pub type Decision = stop | keep_running

pub data Advice { advice: Decision, run_next: Text?, strategies: List<Prospect> }
pub Advice is Json { writes_null = true }

// What progress says of the campaign, from one strategy's own figures and its own last find.
pub data Prospect { name: Text, retired: Bool, outlook: Flat<Outlook> }

fn Prospect.needs_running(self) -> Bool {
  not @retired and @outlook.value.verdict is not :exhausted
}

pub fn Advice.new(campaign: Campaign, branches: [Branch]) -> Advice {
  spec long_run = 3 * campaign.stop_at_one_in
  claim result.strategies == prospects(campaign, branches)
  claim (result.advice is :stop)
    == (Progress(campaign, branches).outlook.value.verdict is :exhausted
      and every prospect in result.strategies {
        prospect.retired or prospect.outlook.value.verdict is :exhausted
      })

  // Nobody is told to stop until one branch's hits show a long run since the campaign's last find,
  // and likewise for each strategy that's in use.
  claim if result.advice is :stop {
    any branch in branches {
      branch.overall.hits >= campaign.last_find(branches) + long_run
    }
  }

  claim if result.advice is :stop {
    every at, strategy in campaign.strategies {
      strategy.is_retired or any branch in branches {
        (branch.sighting_by(at)?.hits else 0) >= campaign.last_find_by(at, branches) + long_run
      }
    }
  }

  claim match result.run_next {
    some(name) => any at, prospect in result.strategies {
      prospect.name == name and is_next(result.strategies, at)
    }
    none => every prospect in result.strategies {
      prospect.retired or prospect.outlook.value.verdict is :exhausted
    }
  }

  strategies = prospects(campaign, branches)
  wanted = strategies.filter(prospect => prospect.needs_running())
  may_stop = wanted.is_empty() and Progress(campaign, branches).outlook.value.verdict is :exhausted
  Advice {
    advice: if may_stop { :stop } else { :keep_running },
    run_next: wanted.min_by(prospect => prospect.outlook.value.quiet_executions)?.name,
    strategies,
  }
}

spec fn is_next(strategies: [Prospect], at: Int) -> Bool {
  next = strategies.get(at) else return false
  fewest = next.outlook.value.quiet_executions
  next.needs_running() and every other, rival in strategies {
    quiet = rival.outlook.value.quiet_executions
    not rival.needs_running() or fewest < quiet or (fewest == quiet and at <= other)
  }
}

fn prospects(campaign: Campaign, branches: [Branch]) -> List<Prospect> {
  claim result.size == campaign.strategies.size
  claim every at, prospect in result {
    shown = prospect.outlook.value
    confirmed =
      estimate.confirmed_executions(branches.map(branch => branch.sighting_by(at)?.hits else 0))
    prospect.name == campaign.strategies[at].name
      and prospect.retired == campaign.strategies[at].is_retired
      and shown.quiet_executions == confirmed - campaign.last_find_by(at, branches)
      and (shown.verdict is :exhausted) == estimate.is_exhausted(
        branches.count(branch => branch.is_seen_once_by(at)),
        confirmed,
        shown.quiet_executions,
        campaign.stop_at_one_in,
      )
      and (shown.verdict is :exhausted) == (shown.more_executions == 0)
  }

  var listed = List<Prospect>()
  for at, strategy in campaign.strategies {
    outlook = Outlook(Figures.of_strategy(campaign, at, branches), campaign.stop_at_one_in)
    listed.push(Prospect {
      name: strategy.name,
      retired: strategy.is_retired,
      outlook: Flat(outlook),
    })
  }

  listed
}
