// How much more running it would take to be exhausted, if that found nothing.
import ./batch { Count }
import ./campaign { Odds }
import ./estimate { is_exhausted, quiet_factor }

const cap = 1_000_000_000_000_000

pub data Forecast { executions: Count, cpu_ms: Count }

// This is none until something has run. The confirmed `executions` took `cpu_ms`, and `quiet` of
// them followed the last find.
pub fn remaining(
  seen_once: Count,
  executions: Count,
  quiet: Count,
  cpu_ms: Count,
  stop_at_one_in: Odds,
) -> Forecast? {
  claim (result is none) == (executions == 0)

  // No fewer executions would do, and that many would, unless it's the cap.
  claim if result is some(more) {
    more.executions <= cap and every further in 0..cap {
      is_exhausted(seen_once, executions + further, quiet + further, stop_at_one_in)
        == (further >= more.executions)
    }
  }

  // They'd take that long at the pace so far, unless it's the cap.
  claim if result is some(more) {
    more.cpu_ms <= cap
      and (more.cpu_ms - 1) * executions < more.executions * cpu_ms
      and (more.cpu_ms == cap or more.executions * cpu_ms <= more.cpu_ms * executions)
  }

  if executions == 0 { return none }
  for_rare_branches = (i128(seen_once) + 1) * stop_at_one_in - executions
  for_quiet_run = quiet_factor * stop_at_one_in - quiet
  more = capped(max(max(for_rare_branches, for_quiet_run), 0))
  Forecast { executions: more, cpu_ms: capped((i128(more) * cpu_ms + executions - 1) / executions) }
}

fn capped(amount: i128) -> Count { Int(min(amount, cap)) }
