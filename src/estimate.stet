// Whether more running is likely to find anything new. This depends on hits alone, and never on the
// time that has passed or the effort that workers say they spent.
import ./batch { Count }
import ./campaign { Odds }
import ./figures { Figures }

// Returns how many executions are known to have reached code, given each branch's hits. The hits of
// two branches may be from the same executions, so adding them up would let idle ones count.
pub fn confirmed_executions(hits: [Count]) -> Count {
  claim every count in hits { count <= result }
  claim if hits.is_empty() { result == 0 } else { hits.has(result) }

  hits.max() else 0
}

pub proof fn confirms_in_any_order(a: [Count], b: [Count]) {
  require is_permutation(a, b), a.size <= Size.max_items(), b.size <= Size.max_items()
  claim confirmed_executions(a) == confirmed_executions(b)
}

// The Good-Turing estimate of the chance that the next execution reaches a new branch. It's none
// until something has run. One execution can find several branches, so the ratio can be above 1.
pub fn chance_of_new(seen_once: Count, confirmed: Count) -> F64? {
  claim (result is none) == (confirmed == 0)
  claim if result is some(chance) { 0.0 <= chance <= 1.0 }
  claim if result is some(chance) {
    if seen_once >= confirmed { chance == 1.0 } else { chance == F64(seen_once) / F64(confirmed) }
  }

  // However much has run, nobody is told that there's no chance while a branch has been seen once.
  claim if result is some(chance) { (chance > 0.0) == (seen_once > 0) }

  if confirmed == 0 { return none }
  F64(min(seen_once, confirmed)) / F64(confirmed)
}

pub type Verdict = not_started | discovering | exhausted

// A guided fuzzer mutates each discovery, so a new branch is seldom seen just once, and a campaign
// also needs a long run with no find. If finds came once in `stop_at_one_in` executions, a run this
// many times as long would have none about one time in twenty.
pub const quiet_factor = 3

pub spec fn is_exhausted(seen_once: Int, confirmed: Int, quiet: Int, stop_at_one_in: Int) -> Bool {
  (seen_once + 1) * stop_at_one_in <= confirmed and 3 * stop_at_one_in <= quiet
}

// This allows for one more branch seen once than there is. Otherwise two executions that took the
// same path would give a chance of 0.
pub fn verdict(figures: Figures, stop_at_one_in: Odds) -> Verdict {
  claim (result is :not_started) == (figures.confirmed == 0)
  claim (result is :exhausted)
    == is_exhausted(figures.seen_once, figures.confirmed, figures.quiet, stop_at_one_in)

  // Nobody is told to stop before they've run as many executions as their odds speak of.
  claim if result is :exhausted { figures.confirmed >= stop_at_one_in }

  Figures { seen_once, confirmed, quiet, .. } = figures
  if confirmed == 0 { return :not_started }
  if quiet < quiet_factor * stop_at_one_in { return :discovering }
  if seen_once < confirmed / stop_at_one_in { :exhausted } else { :discovering }
}

expect chance_of_new(0, 0) is none
expect chance_of_new(0, 8) == 0.0
expect chance_of_new(2, 8) == 0.25
expect chance_of_new(30, 1) == 1.0

test verdict {
  Figures { seen_once: 0, confirmed: 0, quiet: 0, cpu_ms: 0 }, 1             => :not_started
  Figures { seen_once: 0, confirmed: 2, quiet: 2, cpu_ms: 0 }, 1_000         => :discovering
  Figures { seen_once: 3, confirmed: 3_999, quiet: 3_000, cpu_ms: 0 }, 1_000 => :discovering
  Figures { seen_once: 3, confirmed: 4_000, quiet: 2_999, cpu_ms: 0 }, 1_000 => :discovering
  Figures { seen_once: 3, confirmed: 4_000, quiet: 3_000, cpu_ms: 0 }, 1_000 => :exhausted
}
