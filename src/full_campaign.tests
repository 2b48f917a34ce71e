// Campaigns that have little or no room left for inputs.
import json
import server/scenarios { Reply }
import ./main
import ./scenes { Run, start_audit }

with scenarios

const wide: List<Text> = List.filled_by(2_000, at => "b{at}")

// Posts 1,000 executions that each hit all of `wide`.
fn post_wide(run: Run, id: Str, inputs: Map<Text, List<Text>>) -> Reply {
  hits = Map.of(wide, branch => (copy branch, 1_000))
  run.post(id, 1_000, json.encode(hits), inputs: json.encode(inputs))
}

test "a campaign doesn't look exhausted because it has no room for inputs" {
  set_time_limit(5m)
  scenarios.run(main.main, () => {
    audit = start_audit("ann")
    run = Run { audit, worker: audit.add_worker(), path: audit.add_campaign("v1", 1_000_000) }
    for batch in 0..10 {
      var inputs = Map<Text, List<Text>>()
      for at in 0..250 { inputs["{batch}-{at}"] = wide }
      expect post_wide(run, "fill-{batch}", inputs).status() == 201
    }

    _ = run.post("find", 1_000, `{"b0":1000,"new":1}`, inputs: `{"x":["b0","new"]}`)
    _ = run.post("dull", 1_000_000, `{"b0":1000000}`)
    expect run.get("/progress").text_at("verdict") == "discovering"
  })
}
