import ./batch { Count }

// Returns each point's executions and branches.
fn outline(found_at: [Count], spent: Count) -> List<(Int, Int)> {
  curve = Curve(found_at.map(executions => Effort { executions }), Effort { executions: spent })
  curve.points.map(each_point => (each_point.executions, each_point.branches))
}

test "a curve has one point for each batch that found something, in order" {
  expect outline([30, 10, 30, 10, 10], 30) == [(0, 0), (10, 3), (30, 5)]
}

test "a curve runs on to the effort that has been spent" {
  expect outline([10], 500) == [(0, 0), (10, 1), (500, 1)]
  expect outline([], 0) == [(0, 0)]
}
