// A campaign is all the fuzzing of one build.
import ./batch { Label }
import ./engagement { Title }

pub type Odds = Int where 1 <= it <= 1_000_000_000_000_000

// It's exhausted once new coverage is less likely than one execution in `stop_at_one_in`.
pub data Campaign { name: Title, build: Label, stop_at_one_in: Odds }
