// A campaign is all the fuzzing of one build, by any number of strategies.
import json { Json }
import ./batch { Count, Effort, Label }
import ./branch { Branch, Spent }
import ./engagement { Title }
import ./tally { Tally }

pub type Odds = Int where 1 <= it <= 1_000_000_000_000_000

// `tally` is none until a release that keeps tallies has merged one of its batches.
pub data Strategy {
  name: Label,
  effort: Effort = Effort {},
  tally: Tally? = none,
  is_retired: Bool = false,
}

// It's exhausted once new coverage is less likely than one execution in `stop_at_one_in`, and it
// has had three times that many confirmed executions since its last find.
pub data Campaign {
  name: Title,
  build: Label,
  stop_at_one_in: Odds,
  effort: Effort = Effort {},
  strategies: List<Strategy> = [],  // Branches refer to these by position, so only add at the end.
  last_active_at: Moment? = none,
  saved_reach: Count = 0,  // The lengths of its saved inputs' lists of branches, added up.
  tally: Tally? = none,    // It's none until a release that keeps tallies has merged a batch.
}

// What an auditor chooses for a new campaign, and may correct later.
pub data Settings { name: Title, build: Label, stop_at_one_in: Odds = 1_000_000 }
pub Settings is Json

pub fn Campaign.settings(self) -> Settings {
  Settings { name: @name, build: @build, stop_at_one_in: @stop_at_one_in }
}

// Returns its confirmed executions at the end of its last find.
pub fn Campaign.last_find(self, branches: [Branch]) -> Count {
  (@tally else Tally.of_campaign(branches)).at_last_find
}

// Returns a strategy's own confirmed executions at the end of its last find, or 0 if it has none.
pub fn Campaign.last_find_by(self, strategy: Size, branches: [Branch]) -> Count {
  (@strategies[strategy].tally else Tally.of_strategy(strategy, branches)).at_last_find
}

pub fn Campaign.find_strategy(self, name: Str) -> Size? {
  @strategies.find_where(strategy => strategy.name == name)
}

pub fn Campaign.has_retired_since(self, before: Campaign) -> Bool {
  for at, strategy in @strategies {
    if strategy.is_retired and before.strategies.get(at)?.is_retired != true { return true }
  }

  false
}

// The position that a strategy has, or that it gets with its first batch.
pub spec fn Campaign.position_of(self, name: Str) -> Int {
  @strategies.find_where(strategy => strategy.name == name) else @strategies.size
}

// Whether the campaign and the strategy `name` have each gained this effort since `before`, and no
// other strategy has changed.
pub spec fn Campaign.has_gained(
  self,
  before: Campaign,
  name: Str,
  executions: Int,
  cpu_ms: Int,
) -> Bool {
  at = before.position_of(name)
  had = before.strategies.get(at)?.effort else Effort {}
  @effort.executions == before.effort.executions + executions
    and @effort.cpu_ms == before.effort.cpu_ms + cpu_ms
    and @strategies.size == max(before.strategies.size, at + 1)
    and @strategies[at].name == name
    and @strategies[at].effort.executions == had.executions + executions
    and @strategies[at].effort.cpu_ms == had.cpu_ms + cpu_ms
    and every other, strategy in before.strategies { other == at or @strategies[other] == strategy }
}

pub fn Campaign.add_effort(edit self, name: Label, effort: Effort, now: Moment) -> Spent {
  claim @has_gained(old self, name, effort.executions, effort.cpu_ms)
  claim result.strategy == (old self).position_of(name)

  at = @find_strategy(name) else @strategies.size
  if at == @strategies.size { @strategies.push(Strategy { name, tally: Tally {} }) }
  @strategies[at].effort = @strategies[at].effort.plus(effort)
  @effort = @effort.plus(effort)
  @last_active_at = now
  Spent { overall: @effort, strategy: at, by_strategy: @strategies[at].effort }
}
