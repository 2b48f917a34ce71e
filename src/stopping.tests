// When a campaign may stop, and how much it has left to run.
import json
import server/scenarios
import ./main
import ./scenes { Run, edit_data, start_audit, upgrade }

with scenarios

fn with_run(scene: fn(Run)) {
  scenarios.run(main.main, other_programs: edit_data, () => {
    audit = start_audit("ann")
    scene(Run { audit, worker: audit.add_worker(), path: audit.add_campaign("v1", 100) })
  })
}

fn quiet(run: Run) -> Int { run.get("/progress").int_at("quiet_executions") }

test "a guided fuzzer that finds 25 branches in every batch isn't exhausted" {
  with_run(run => {
    for batch in 0..5 {
      var hits = json.object().put("entry", 1_000)
      for at in 0..25 { hits = hits.put("{batch}-{at}", 30) }
      _ = run.post("{batch}", 1_000, hits.finish(), "guided")
      expect run.get("/progress").text_at("verdict") == "discovering"
    }
  })
}

test "a find ends the quiet run, even if it doesn't hit the most-hit branch" {
  with_run(run => {
    expect quiet(run) == 0
    _ = run.post("1", 1_000, `{"a":1000}`)
    _ = run.post("2", 500, `{"a":500,"never":0}`)
    expect quiet(run) == 500

    _ = run.post("3", 2, `{"b":2}`)
    _ = run.post("4", 400, `{"b":400}`)
    expect quiet(run) == 0
    _ = run.post("5", 7, `{"a":7}`)
    expect quiet(run) == 7
  })
}

test "a campaign from before the upgrade is quiet only for as long as its data shows" {
  with_run(first => {
    second = Run { ..first, path: first.audit.add_campaign("v1", 100) }
    for run in [first, second] { _ = run.post("1", 1_000, `{"a":600,"b":600}`) }
    _ = first.post("2", 700, `{"a":700}`)

    upgrade()
    expect quiet(first) == 300 and quiet(second) == 0

    _ = second.post("2", 300, `{"a":300}`)
    expect quiet(second) == 300
  })
}
