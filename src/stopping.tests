// When a campaign may stop, and how much it has left to run.
import json
import server/scenarios
import ./campaigns { upgrade }
import ./scenes { Run, with_run }

with scenarios

fn quiet(run: Run) -> Int { run.get("/progress").int_at("quiet_executions") }

// Returns these hits as JSON, along with one on each of `rare` other branches.
fn with_rare(common: [(Text, Int)], rare: Size) -> Text {
  var hits = Map.of_pairs(common)
  for at in 0..rare { hits["{at}"] = 1 }
  json.encode(hits)
}

test "the forecast counts down to exhausted, and idle batches and retries don't move it" {
  with_run(stop_at_one_in: 100, run => {
    expect run.outlook() == "not_started (0, null, null)"
    expect run.get("/advice").body == `{"advice":"keep_running","run_next":null,"strategies":[]}`

    _ = run.post("1", 1_000, `{"a":1000,"b":30}`, "guided", cpu_ms: 500)
    expect run.get("/progress").json_at("chance_of_new") == "0"
    expect run.outlook() == "discovering (0, 300, 150)"

    _ = run.post("2", 299, `{"a":299}`, "guided", cpu_ms: 100)
    expect run.outlook() == "discovering (299, 1, 1)"
    _ = run.post("idle", 1_000, `{}`, "guided")
    _ = run.post("2", 299, `{"a":299}`, "guided", cpu_ms: 100)
    expect run.outlook() == "discovering (299, 1, 1)"

    _ = run.post("3", 1, `{"a":1}`, "guided", cpu_ms: 1)
    expect run.outlook() == "exhausted (300, 0, 0)" and run.advice() == "stop null"
    expect run.post("1", 1_000, `{"a":1000,"b":30}`, "guided", cpu_ms: 500).status() == 200
    expect run.outlook() == "exhausted (300, 0, 0)" and run.advice() == "stop null"
  })
}

test "the forecast allows for the branches seen once, and goes by confirmed executions" {
  with_run(stop_at_one_in: 100, run => {
    _ = run.post("1", 150, with_rare([("a", 150), ("b", 2)], 9), cpu_ms: 70)
    expect run.outlook() == "discovering (0, 850, 397)"

    _ = run.post("2", 1_000, `{"a":100,"b":100}`, cpu_ms: 30)
    progress = run.get("/progress")
    expect progress.int_at("executions") == 350 and progress.int_at("confirmed_executions") == 250
    expect run.outlook() == "discovering (100, 750, 300)"
  })
}

test "each forecast is capped at 10^15" {
  with_run(stop_at_one_in: 100, run => {
    cap = 1_000_000_000_000_000
    wide = run.start_another(stop_at_one_in: cap)
    _ = wide.post("1", 1_000_000, with_rare([("a", 1_000_000)], 20_000), cpu_ms: 30_000)
    expect wide.outlook() == "discovering (0, {cap}, 30000000000000)"

    slow = run.start_another(stop_at_one_in: cap)
    _ = slow.post("1", 1, `{"a":1}`, cpu_ms: 1_000_000_000)
    expect slow.outlook() == "discovering (0, {cap}, {cap})"
  })
}

test "a guided fuzzer that finds 25 branches in every batch isn't exhausted" {
  with_run(stop_at_one_in: 100, run => {
    for batch in 0..5 {
      var hits = json.object().put("entry", 1_000)
      for at in 0..25 { hits = hits.put("{batch}-{at}", 30) }
      _ = run.post("{batch}", 1_000, hits.finish(), "guided")
      expect run.get("/progress").text_at("verdict") == "discovering"
    }
  })
}

test "a find ends the quiet run, even if it doesn't hit the most-hit branch" {
  with_run(stop_at_one_in: 100, run => {
    expect quiet(run) == 0
    _ = run.post("1", 1_000, `{"a":1000}`)
    _ = run.post("2", 500, `{"a":500,"never":0}`)
    expect quiet(run) == 500

    _ = run.post("3", 2, `{"b":2}`)
    _ = run.post("4", 400, `{"b":400}`)
    expect quiet(run) == 0
    _ = run.post("5", 7, `{"a":7}`)
    expect quiet(run) == 7
  })
}

test "a quiet run goes by the order in which batches arrive" {
  (find_at, quiet_run, advice) = each((0, 300, "stop"), (3, 0, "keep_running"))
  with_run(stop_at_one_in: 100, run => {
    _ = run.post("first", 1_000, `{"a":1000}`)
    for at in 0..4 {
      _ = run.post("{at}", 100, if at == find_at { `{"a":100,"c":5}` } else { `{"a":100}` })
    }

    expect quiet(run) == quiet_run and run.get("/advice").text_at("advice") == advice
  })
}

test "a campaign from before the upgrade is quiet only for as long as its data shows" {
  with_run(stop_at_one_in: 100, first => {
    second = first.start_another(stop_at_one_in: 100)
    for run in [first, second] { _ = run.post("1", 1_000, `{"a":600,"b":600}`) }
    _ = first.post("2", 700, `{"a":700}`)

    upgrade()
    expect first.outlook() == "exhausted (300, 0, 0)" and first.advice() == "stop null"
    expect first.prospects() == ["random exhausted (300, 0, 0)"]
    expect second.outlook() == "discovering (0, 300, 1000)"
    expect second.prospects() == ["random discovering (0, 300, 1000)"]

    _ = second.post("2", 300, `{"a":300}`)
    expect second.outlook() == "exhausted (300, 0, 0)"
    expect second.prospects() == ["random exhausted (300, 0, 0)"]
  })
}
