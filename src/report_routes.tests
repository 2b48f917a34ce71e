import server/scenarios { day, wait }
import ./main
import ./scenes { Run, start_run }

with scenarios

fn with_run(scene: fn(Run)) { scenarios.run(main.main, () => scene(start_run("ann"))) }

test "a campaign is exhausted as its rare branches are seen again, until it finds more" {
  with_run(run => {
    (cy, _) = run.audit.add_person("cy", "client")
    expect cy.get("{run.path}/progress").body
      == `{"executions":0,"cpu_ms":0,"last_active_at":null,`
        + `"branches":0,"seen_once":0,"chance_of_new":null,"verdict":"not_started"}`

    _ = run.post("1", 1_000, `{"a":1000,"b":1,"c":1}`)
    progress = cy.get("{run.path}/progress")
    expect progress.int_at("branches") == 3 and progress.json_at("chance_of_new") == "0.002"
    expect progress.text_at("verdict") == "discovering"

    _ = run.post("2", 1_000, `{"a":1000,"b":1}`)
    expect run.get("/progress").text_at("verdict") == "exhausted"

    _ = run.post("3", 1, `{"a":1,"d":40}`)
    expect run.get("/progress").text_at("verdict") == "discovering"
  })
}

test "idle workers and passing time leave the progress as it was" {
  with_run(run => {
    _ = run.post("1", 500, `{"a":500,"b":1}`)
    before = run.get("/progress").body
    idle = [(0, "\{}"), (0, `{"a":500,"b":1}`), (1_000_000, "\{}"), (1_000_000, `{"a":0}`)]
    for i, (executions, hits) in idle {
      expect run.post("idle-{i}", executions, hits).text_at("outcome") == "idle"
      wait(day)
    }

    expect run.get("/progress").body == before

    // One real execution doesn't bring a million empty ones with it.
    _ = run.post("2", 1_000_000, `{"a":1}`)
    progress = run.get("/progress")
    expect progress.int_at("executions") == 501 and progress.text_at("verdict") == "discovering"
  })
}
