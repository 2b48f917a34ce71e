// Sends generated batches to two campaigns, and compares every report with a plain model that keeps
// the batches and works everything out again. The model uses none of the server's code.
import json
import server/scenarios
import ./main
import ./scenes { Run, start_run }

type Small = Int where 0 <= it <= 3
type Id = Int where 0 <= it <= 11

// Branches are named by their positions in `hits`, and `input` says which of them an input reaches.
data Sent {
  id: Id,
  to_second: Bool,
  guided: Bool,
  executions: Small,
  hits: [Small; 4],
  input: (Small, [Bool; 4])?,
}

fn Sent.strategy(self) -> Text {
  if @guided { "guided" } else { "random" }
}

fn Sent.seen(self, branch: Size) -> Int { min(@hits[branch], @executions) }
fn Sent.effort(self) -> Int { min(@executions, @hits.sum()) }

// Returns the input's id and branches, leaving out those that the batch didn't hit.
fn Sent.saved(self) -> (Text, List<Size>)? {
  (id, reaches) = try @input
  reached = all_branches.filter(branch => reaches[branch] and @seen(branch) > 0)
  if reached.is_empty() { none } else { ("input-{id}", reached) }
}

const all_branches: List<Size> = [0, 1, 2, 3]

fn post(run: Run, sent: Sent) -> Text {
  var hits = json.object(), inputs = json.object()
  for branch in all_branches { hits = hits.put("{branch}", sent.hits[branch]) }
  if sent.saved() is some((id, reached)) {
    inputs = inputs.put(id, reached.map(branch => "{branch}"))
  }

  reply = run.post("{sent.id}", sent.executions, hits.finish(), sent.strategy(), inputs.finish())
  reply.text_at(if reply.status() == 409 { "error" } else { "outcome" })
}

fn expected_outcome(merged: [Sent], sent: Sent) -> Text {
  if merged.first_where(earlier => earlier.id == sent.id) is some(earlier) {
    is_same = Sent { ..earlier, input: none } == Sent { ..sent, input: none }
      and earlier.saved() == sent.saved()
    return if is_same { "duplicate" } else { "batch_conflict" }
  }

  if sent.effort() == 0 { return "idle" }
  if sent.saved() is some((id, reached))
      and saved_in(merged).get(id) is some(earlier)
      and earlier != reached {
    return "input_conflict"
  }

  "merged"
}

fn saved_in(merged: [Sent]) -> Map<Text, List<Size>> {
  Map.of_pairs(merged.filter_map(sent => sent.saved()))
}

fn hits_in(merged: [Sent], branch: Size) -> Int { merged.sum(sent => sent.seen(branch)) }

fn found_in(merged: [Sent]) -> List<Size> {
  all_branches.filter(branch => hits_in(merged, branch) > 0)
}

fn effort_in(merged: [Sent]) -> Int { merged.sum(sent => sent.effort()) }
fn cpu_in(merged: [Sent]) -> Int { merged.sum(sent => sent.executions * 2) }

fn expect_curve(run: Run, path: Str, merged: [Sent]) {
  var points = List<Text>()
  for size in 0..=merged.size {
    (so_far, found) = (merged[..size], found_in(merged[..size]).size)
    if size == 0 or size == merged.size or found > found_in(merged[..size - 1]).size {
      points.push(
        json.object()
          .put("executions", effort_in(so_far))
          .put("cpu_ms", cpu_in(so_far))
          .put("branches", found)
          .finish()
      )
    }
  }

  expect run.get(path).json_at("points") == "[{points.join(",")}]"
}

fn expect_progress(run: Run, merged: [Sent]) {
  progress = run.get("/progress")
  expect progress.int_at("executions") == effort_in(merged)
  expect progress.int_at("branches") == found_in(merged).size
  expect progress.int_at("seen_once") == all_branches.count(branch => hits_in(merged, branch) == 1)
}

// Returns how many branches the batches had found by the time that they'd spent `budget`.
fn found_within(merged: [Sent], budget: Int, spent: fn([Sent]) -> Int) -> Int {
  var size = merged.size
  while spent(merged[..size]) > budget { size -= 1 }
  found_in(merged[..size]).size
}

fn expect_comparison(run: Run, merged: [Sent]) {
  reply = run.get("/strategies")
  groups = merged.group_by(sent => sent.strategy())
  expect reply.int_at("strategies.size") == groups.size
  for at, name in groups.keys() {
    (own, others) = (groups[name], merged.filter(sent => sent.strategy() != name))
    exclusive = found_in(own).filter(branch => hits_in(others, branch) == 0)
    executions = groups.values().map(group => effort_in(group)).min() else 0
    cpu_ms = groups.values().map(group => cpu_in(group)).min() else 0
    expect reply.int_at("strategies.{at}.exclusive_branches") == exclusive.size
    expect reply.int_at("strategies.{at}.seen_once")
      == exclusive.count(branch => hits_in(own, branch) == 1)
    expect reply.int_at("strategies.{at}.branches_at_common_executions")
      == found_within(own, executions, effort_in)
    expect reply.int_at("strategies.{at}.branches_at_common_cpu_ms")
      == found_within(own, cpu_ms, cpu_in)
    expect_curve(run, "/strategies/{name}/curve", own)
  }
}

fn reached_by(ids: [Text], saved: Map<Text, List<Size>>) -> Set<Size> {
  Set.of(ids.flat_map(id => saved[id]))
}

fn expect_replay(run: Run, merged: [Sent]) {
  (reply, saved) = (run.get("/replay"), saved_in(merged))
  ids = List.filled_by(reply.int_at("inputs.size"), at => reply.text_at("inputs.{at}.id"))
  everything = reached_by(saved.keys(), saved)
  expect reached_by(ids, saved) == everything
  for at in 0..ids.size {
    expect reached_by(ids[..at] + ids[at + 1..], saved) != everything
  }

  expect reply.int_at("branches_without_input") == found_in(merged).size - everything.size
}

test "every report agrees with a plain model" (batches: List<Sent>) with scenarios {
  scenarios.run(main.main, () => {
    first = start_run("ann")
    runs = [first, Run { ..first, path: first.audit.add_campaign("v1") }]
    var merged: [List<Sent>; 2] = [[], []]

    // The first two are sent again at the end, as retries.
    for sent in batches + batches.first_items(2) {
      at = if sent.to_second { 1 } else { 0 }
      outcome = expected_outcome(merged[at], sent)
      expect post(runs[at], sent) == outcome
      if outcome == "merged" { merged[at].push(sent) }
    }

    for at, run in runs {
      expect_progress(run, merged[at])
      expect_curve(run, "/curve", merged[at])
      expect_comparison(run, merged[at])
      expect_replay(run, merged[at])
    }
  })
}
