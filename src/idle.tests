// Idle workers never make a campaign look exhausted.
import json
import server/scenarios { day, wait }
import ./scenes { with_run }

with scenarios

test "idle workers and passing time leave the progress as it was" {
  with_run(run => {
    _ = run.post("1", 500, `{"a":500,"b":1}`)
    before = run.get("/progress").body
    idle = [(0, "\{}"), (0, `{"a":500,"b":1}`), (1_000_000, "\{}"), (1_000_000, `{"a":0}`)]
    for i, (executions, hits) in idle {
      expect run.post("idle-{i}", executions, hits).text_at("outcome") == "idle"
      wait(day)
    }

    expect run.get("/progress").body == before

    // One real execution doesn't bring a million empty ones with it.
    _ = run.post("2", 1_000_000, `{"a":1}`)
    progress = run.get("/progress")
    expect progress.int_at("executions") == 501 and progress.text_at("verdict") == "discovering"
  })
}

test "a worker that goes idle partway through a batch doesn't exhaust the campaign" {
  with_run(run => {
    // 500 executions ran the contract, taking four branches. The other 1,500 reached nothing.
    _ = run.post("1", 2_000, `{"a":500,"b":500,"c":500,"d":499,"rare":1}`)
    progress = run.get("/progress")
    expect progress.text_at("verdict") == "discovering"
    expect progress.json_at("chance_of_new") == "0.002"
    expect run.get("/strategies").json_at("strategies.0.chance_of_new") == "0.002"

    // Nor does the idle part of a batch that finds nothing lengthen the quiet run.
    _ = run.post("2", 8_000, `{"a":2000,"b":2000,"c":2000,"d":2000}`)
    expect run.get("/progress").text_at("verdict") == "discovering"
  })
}

test "idle workers don't make a strategy look exhausted" {
  with_run(run => {
    _ = run.post("1", 3, `{"a":3,"b":1}`, "guided")
    before = run.get("/strategies").body
    _ = run.post("2", 1_000_000, `{"a":0}`, each("guided", "asleep"))
    expect run.get("/strategies").body == before

    _ = run.post("3", 1_000_000, `{"a":1}`, "guided")
    expect run.get("/strategies").json_at("strategies.0.chance_of_new") == "0.25"
  })
}

// The rest of this file draws what each execution really did, sums it into batches as a worker
// would, and judges the estimate by the executions, which the server never sees.

// Which branches one execution reached.
type Execution = [Bool; 4]

type Few = Int where 0 <= it <= 40

// `idle` is how many more executions the worker reports, which reached nothing.
data Work { guided: Bool, ran: List<Execution>, idle: Few }

const stop_at_one_in = 2
const all_branches: List<Size> = [0, 1, 2, 3]

fn Work.strategy(self) -> Text {
  if @guided { "guided" } else { "random" }
}

fn hits_in(ran: [Execution], branch: Size) -> Int { ran.count(reached => reached[branch]) }

fn busy_in(works: [Work]) -> List<Execution> {
  works.flat_map(work => work.ran.filter(reached => reached.has(true)))
}

// Returns the busy executions of the works that `is_own` picks, since the last of those that
// reached a branch that no work had.
fn quiet_in(works: [Work], is_own: fn(Work) -> Bool) -> Size {
  var quiet = 0
  for at, work in works {
    if not is_own(work) { continue }
    earlier = busy_in(works[..at])
    is_find =
      all_branches.any(branch => hits_in(work.ran, branch) > 0 and hits_in(earlier, branch) == 0)
    quiet = if is_find { 0 } else { quiet + busy_in([work]).size }
  }

  quiet
}

// Returns whether there's a branch that all of them reached, such as a contract's entry.
fn share_a_branch(busy: [Execution]) -> Bool {
  all_branches.any(branch => hits_in(busy, branch) == busy.size)
}

// The chance is never lower than the busy executions give, and is just that if they can be counted.
fn expect_chance(sent: Str, seen_once: Int, busy: [Execution]) {
  (chance, fair) = (json.decode<F64>(sent), min(F64(seen_once) / F64(busy.size), 1.0))
  expect chance >= fair
  if share_a_branch(busy) { expect chance == fair }
}

test "executions that reach nothing never make more running look less promising" (
  works: List<Work>,
) {
  with_run(stop_at_one_in, run => {
    for at, work in works {
      var hits = json.object()
      for branch in all_branches { hits = hits.put("{branch}", hits_in(work.ran, branch)) }
      _ = run.post("{at}", work.ran.size + work.idle, hits.finish(), work.strategy())
    }

    (busy, progress, comparison) = (busy_in(works), run.get("/progress"), run.get("/strategies"))
    expect (progress.text_at("verdict") == "not_started") == busy.is_empty()
    if busy.is_empty() { return }

    rare = all_branches.filter(branch => hits_in(busy, branch) == 1)
    expect_chance(progress.json_at("chance_of_new"), rare.size, busy)

    quiet = quiet_in(works, _ => true)
    expect progress.int_at("quiet_executions") <= quiet
    may_stop = (rare.size + 1) * stop_at_one_in <= busy.size and 3 * stop_at_one_in <= quiet
    is_exhausted = progress.text_at("verdict") == "exhausted"
    expect may_stop or not is_exhausted
    if share_a_branch(busy) { expect is_exhausted == may_stop }

    advice = run.get("/advice")
    for at in 0..comparison.int_at("strategies.size") {
      name = comparison.text_at("strategies.{at}.name")
      own = busy_in(works.filter(work => work.strategy() == name))
      own_rare = rare.count(branch => hits_in(own, branch) == 1)
      expect_chance(comparison.json_at("strategies.{at}.chance_of_new"), own_rare, own)

      own_quiet = quiet_in(works, work => work.strategy() == name)
      expect advice.int_at("strategies.{at}.quiet_executions") <= own_quiet
      if advice.text_at("advice") == "stop" { expect may_stop and 3 * stop_at_one_in <= own_quiet }
    }
  })
}
