// A campaign is all the fuzzing of one build, by any number of strategies.
import ./batch { Count, Effort, Label }
import ./branch { Spent }
import ./engagement { Title }

pub type Odds = Int where 1 <= it <= 1_000_000_000_000_000

pub data Strategy { name: Label, effort: Effort = Effort {} }

// It's exhausted once new coverage is less likely than one execution in `stop_at_one_in`.
pub data Campaign {
  name: Title,
  build: Label,
  stop_at_one_in: Odds,
  effort: Effort = Effort {},
  strategies: List<Strategy> = [],  // Branches refer to these by position, so only add at the end.
  last_active_at: Moment? = none,
  saved_reach: Count = 0,  // The lengths of its saved inputs' lists of branches, added up.
}

pub fn Campaign.find_strategy(self, name: Str) -> Size? {
  @strategies.find_where(strategy => strategy.name == name)
}

pub fn Campaign.add_effort(edit self, name: Label, effort: Effort, now: Moment) -> Spent {
  at = @find_strategy(name) else @strategies.size
  if at == @strategies.size { @strategies.push(Strategy { name }) }
  @strategies[at].effort = @strategies[at].effort.plus(effort)
  @effort = @effort.plus(effort)
  @last_active_at = now
  Spent { overall: @effort, strategy: at, by_strategy: @strategies[at].effort }
}
