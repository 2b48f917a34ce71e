// A campaign is all the fuzzing of one build.
import ./engagement { Title }

// A build, a strategy, a batch, a branch or an input, as workers name it. Two are the same only if
// they're spelled the same.
pub type Label = Text where 1 <= it.size <= 200

pub type Odds = Int where 1 <= it <= 1_000_000_000_000_000

// It's exhausted once new coverage is less likely than one execution in `stop_at_one_in`.
pub data Campaign { name: Title, build: Label, stop_at_one_in: Odds }
