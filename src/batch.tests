fn batch(executions: BatchCount, hits: [(Label, Count)]) -> Batch {
  Batch {
    id: "b",
    build: "v1",
    strategy: "random",
    executions,
    cpu_ms: 50,
    hits: Map.of_pairs(hits),
  }
}

test "an idle worker is credited with nothing" {
  expect batch(0, []).counted_effort() is none
  expect batch(0, [("a", 7)]).counted_effort() is none
  expect batch(1_000_000, []).counted_effort() is none
  expect batch(1_000_000, [("a", 0)]).counted_effort() is none
}

test "executions count only as far as there are hits to show for them" {
  expect batch(10, [("a", 10), ("b", 3)]).counted_effort() == Effort { executions: 10, cpu_ms: 50 }
  expect batch(1_000_000, [("a", 2), ("b", 1)]).counted_effort()?.executions == 3
  expect batch(5, [("a", Int.max_value()), ("b", Int.max_value())]).counted_effort()?.executions
    == 5
}

test "a loop in one execution is one hit" {
  expect batch(1, []).counted_hits(50) == 1
  expect batch(100, []).counted_hits(50) == 50
}

test "a digest changes with the contents, and not with their order" {
  first = batch(10, [("a", 1), ("b", 2)])
  expect first.digest() == batch(10, [("b", 2), ("a", 1)]).digest()
  others = [
    batch(10, [("a", 2), ("b", 1)]),
    Batch { ..first, executions: 11 },
    Batch { ..first, cpu_ms: 51 },
    Batch { ..first, strategy: "guided" },
    Batch { ..first, inputs: Map.of_pairs([("x", ["a"])]) },
  ]

  expect others.all(other => other.digest() != first.digest())
}
