// Discovery curves, which show how many branches had been found for each amount of effort.
import json { Json }
import ./batch { Effort }

pub data Point { executions: Int, cpu_ms: Int, branches: Int }
pub data Curve { points: List<Point> }
pub Curve is Json

// `found_at` has the effort at which each branch was found, in any order. The curve starts at zero,
// has a point for each batch that found something, and ends at `spent`, so that a long stretch with
// nothing new shows as a flat end.
pub fn Curve.new(take found_at: List<Effort>, spent: Effort) -> Curve {
  // Each merged batch adds an execution, so two efforts with the same executions are of one batch.
  found_at.sort_by_int(effort => effort.executions)
  var points: List<Point> = [point(Effort {}, 0)]
  for at, effort in found_at {
    is_last_of_batch = found_at.get(at + 1)?.executions != effort.executions
    if is_last_of_batch { points.push(point(effort, at + 1)) }
  }

  if points.last()?.executions != spent.executions { points.push(point(spent, found_at.size)) }
  Curve { points }
}

fn point(effort: Effort, branches: Int) -> Point {
  Point { executions: effort.executions, cpu_ms: effort.cpu_ms, branches }
}
