// How much more running it would take to be exhausted, if that found nothing.
import ./batch { Count }
import ./campaign { Odds }
import ./estimate { is_exhausted, quiet_factor }
import ./figures { Figures }

const cap = 1_000_000_000_000_000

// The further confirmed executions that it needs, and how long they'd take.
pub data Forecast { confirmed: Count, cpu_ms: Count }

// This is none until something has run.
pub fn remaining(figures: Figures, stop_at_one_in: Odds) -> Forecast? {
  claim (result is none) == (figures.confirmed == 0)

  // No fewer executions would do, and that many would, unless it's the cap.
  claim if result is some(more) {
    more.confirmed <= cap and every further in 0..cap {
      is_exhausted(
        figures.seen_once,
        figures.confirmed + further,
        figures.quiet + further,
        stop_at_one_in,
      ) == (further >= more.confirmed)
    }
  }

  // They'd take that long at the pace so far, unless it's the cap.
  claim if result is some(more) {
    more.cpu_ms <= cap
      and (more.cpu_ms - 1) * figures.confirmed < more.confirmed * figures.cpu_ms
      and (more.cpu_ms == cap or more.confirmed * figures.cpu_ms <= more.cpu_ms * figures.confirmed)
  }

  Figures { seen_once, confirmed, quiet, cpu_ms } = figures
  if confirmed == 0 { return none }
  for_rare_branches = (i128(seen_once) + 1) * stop_at_one_in - confirmed
  for_quiet_run = quiet_factor * stop_at_one_in - quiet
  more = capped(max(max(for_rare_branches, for_quiet_run), 0))
  Forecast { confirmed: more, cpu_ms: capped((i128(more) * cpu_ms + confirmed - 1) / confirmed) }
}

fn capped(amount: i128) -> Count { Int(min(amount, cap)) }
