// Discovery curves, which show how many branches had been found for each amount of effort.
import json { Json }
import ./batch { Effort }

pub data Point { executions: Int, cpu_ms: Int, branches: Int }
pub data Curve { points: List<Point> }
pub Curve is Json

// `found_at` has the effort at which each branch was found, in any order. The curve starts at zero,
// has a point for each batch that found something, and ends at `spent`, so that a long stretch with
// nothing new shows as a flat end.
pub fn Curve.new(found_at: [Effort], spent: Effort) -> Curve { through(in_order(found_at), spent) }

// The efforts come in the order of their branches' names, which a client mustn't learn. So this
// sorts by the whole effort, and leaves no trace of that order.
pub fn in_order(efforts: [Effort]) -> List<Effort> {
  claim is_permutation(result, efforts)
  claim every j in 0..result.size {
    every i in 0..j { not is_before(result[j], result[i]) }
  }

  efforts.sorted_by(effort => (effort.executions, effort.cpu_ms))
}

spec fn is_before(a: Effort, b: Effort) -> Bool {
  a.executions < b.executions or (a.executions == b.executions and a.cpu_ms < b.cpu_ms)
}

pub proof fn has_one_order(a: [Effort], b: [Effort]) {
  require is_permutation(a, b), a.size <= Size.max_items(), b.size <= Size.max_items()
  claim identical(in_order(a), in_order(b))

  permutation_sorted(in_order(a), in_order(b), (first, second) => is_before(first, second))
}

fn through(found_at: [Effort], spent: Effort) -> Curve {
  // Each merged batch adds an execution, so two efforts with the same executions are of one batch.
  var points: List<Point> = [point(Effort {}, 0)]
  for at, effort in found_at {
    is_last_of_batch = found_at.get(at + 1)?.executions != effort.executions
    if is_last_of_batch { points.push(point(effort, at + 1)) }
  }

  if points.last()?.executions != spent.executions { points.push(point(spent, found_at.size)) }
  Curve { points }
}

fn point(effort: Effort, branches: Int) -> Point {
  Point { executions: effort.executions, cpu_ms: effort.cpu_ms, branches }
}
