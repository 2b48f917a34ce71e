import json
import server/scenarios { day, wait }
import ./batch { Label }
import ./scenes { Run, start_run, with_run }

with scenarios

test "a campaign is exhausted as its rare branches are seen again, until it finds more" {
  with_run(run => {
    (cy, _) = run.audit.add_person("cy", "client")
    expect cy.get("{run.path}/progress").body
      == `{"executions":0,"confirmed_executions":0,"cpu_ms":0,"last_active_at":null,`
        + `"branches":0,"seen_once":0,"chance_of_new":null,"verdict":"not_started",`
        + `"quiet_executions":0,"more_executions":null,"more_cpu_ms":null}`

    _ = run.post("1", 1_000, `{"a":1000,"b":1,"c":1}`)
    progress = cy.get("{run.path}/progress")
    expect progress.int_at("branches") == 3 and progress.json_at("chance_of_new") == "0.002"
    expect progress.text_at("verdict") == "discovering"

    _ = run.post("2", 3_000, `{"a":3000,"b":1}`)
    expect run.get("/progress").text_at("verdict") == "exhausted"

    _ = run.post("3", 1, `{"a":1,"d":40}`)
    expect run.get("/progress").text_at("verdict") == "discovering"
  })
}

test "the campaign has a discovery curve, and so has each strategy, in its own effort" {
  with_run(run => {
    _ = run.post("1", 10, `{"a":10,"b":1}`)
    _ = run.post("2", 5, `{"a":5,"c":1}`, "guided/deep")
    _ = run.post("3", 20, `{"a":20}`)
    origin = `{"executions":0,"cpu_ms":0,"branches":0}`
    expect run.get("/curve").json_at("points")
      == "[{origin},"
        + `{"executions":10,"cpu_ms":20,"branches":2},{"executions":15,"cpu_ms":30,"branches":3},`
        + `{"executions":35,"cpu_ms":70,"branches":3}]`

    expect run.get("/strategies/guided%2Fdeep/curve").json_at("points")
      == "[{origin}," + `{"executions":5,"cpu_ms":10,"branches":2}]`

    expect run.get_strategy_curve("guided/deep").body
      == run.get("/strategies/guided%2Fdeep/curve").body
    expect run.get("/strategies/unknown/curve").status() == 404
    expect run.get_strategy_curve("unknown").status() == 404
  })
}

test "a strategy that's named by a relative path has a curve" {
  with_run(run => {
    name = each("./fuzz.sh", "../configs/deep.yaml", "..")
    expect run.post("1", 10, `{"a":10}`, name).status() == 201
    expect run.get_strategy_curve(name).status() == 200
  })
}

// Posts a batch whose strategy, branch and input all have this name, and reads each of them back.
fn expect_to_read_back(run: Run, name: Label) {
  (hits, inputs) = (json.object().put(name, 1), json.object().put(name, [name]))
  expect run.post("1", 1, hits.finish(), name, inputs.finish()).status() == 201
  expect run.get("/branches").text_at("items.0.name") == name
  expect run.get("/replay").text_at("inputs.0.id") == name
  expect run.get("/strategies").text_at("strategies.0.name") == name

  curve = run.get_strategy_curve(name)
  expect curve.status() == 200
  expect curve.body == run.get("/curve").body
}

test "whatever a batch may name can be read back by that name" (name: Label) {
  with_run(run => expect_to_read_back(run, name))
}

test "a name can be read back even if it means something in a URL" {
  with_run(run => {
    for name in [".", "a/../b", "a\n", "\0", " a ", "a+b", "%2F", "?a=b&c#", "a\\b", "curve"] {
      expect_to_read_back(run.start_another(), name)
    }
  })
}

test "a client reads the campaign's curve but not a strategy's, and a stranger reads neither" {
  with_run(run => {
    _ = run.post("1", 10, `{"a":10}`)
    paths = ["/curve", "/strategies/random/curve", "/strategies/curve?name=random"].map(
      report => run.path + report
    )
    (cy, _) = run.audit.add_person("cy", "client")
    stranger = start_run("bo").audit.auditor
    expect paths.map(path => cy.get(path).status()) == [200, 403, 403]
    expect paths.map(path => stranger.get(path).status()) == [404, 404, 404]
  })
}

test "a strategy that has only run longer doesn't win at equal effort" {
  with_run(run => {
    expect run.get("/strategies").int_at("strategies.size") == 0
    _ = run.post("1", 100, `{"a":100,"b":1}`)
    _ = run.post("2", 900, `{"a":900,"c":2,"d":5}`)
    _ = run.post("3", 100, `{"a":100,"b":1,"e":1}`, "guided")
    _ = run.post("4", 0, "\{}", "asleep")

    comparison = run.get("/strategies")
    expect comparison.json_at("common_effort") == `{"executions":100,"cpu_ms":200}`
    expect comparison.int_at("strategies.size") == 2
    expect comparison.json_at("strategies.0")
      == `{"name":"random","executions":1000,"confirmed_executions":1000,`
        + `"cpu_ms":2000,"branches":4,"exclusive_branches":2,`
        + `"branches_at_common_executions":2,"branches_at_common_cpu_ms":2,`
        + `"seen_once":0,"chance_of_new":0}`

    expect comparison.json_at("strategies.1")
      == `{"name":"guided","executions":100,"confirmed_executions":100,`
        + `"cpu_ms":200,"branches":3,"exclusive_branches":1,`
        + `"branches_at_common_executions":3,"branches_at_common_cpu_ms":3,`
        + `"seen_once":1,"chance_of_new":0.01}`
  })
}

// Expects the comparison's common effort, and its strategies' branches at each half of that.
fn expect_compared(run: Run, query: Str, executions: (Int, Str), cpu_ms: (Int, Str)) {
  reply = run.get("/strategies{query}")
  for (half, (amount, branches)) in [("executions", executions), ("cpu_ms", cpu_ms)] {
    found = List.filled_by(3, at => reply.json_at("strategies.{at}.branches_at_common_{half}"))
    expect reply.int_at("common_effort.{half}") == amount and found.join(" ") == branches
  }
}

test "an auditor chooses the effort, so that a short trial doesn't spoil the comparison" {
  with_run(run => {
    _ = run.post("1", 1_000, `{"a":1000,"b":1,"c":1}`, "guided", cpu_ms: 500)
    _ = run.post("2", 1_000, `{"a":1000,"b":1}`, "random", cpu_ms: 100)
    _ = run.post("3", 10, `{"a":10}`, "trial", cpu_ms: 5)
    expect_compared(run, "", (10, "0 0 1"), (5, "0 0 1"))
    expect_compared(run, "?executions=1000", (1_000, "3 2 null"), (5, "0 0 1"))
    expect_compared(run, "?cpu_ms=500", (10, "0 0 1"), (500, "3 null null"))
    expect_compared(
      run,
      "?executions=1001&cpu_ms=100",
      (1_001, "null null null"),
      (100, "0 2 null"),
    )
  })
}

test "the effort to compare at is a whole number from 1 to 10^15" {
  with_run(run => {
    path = "/strategies?{each("executions", "cpu_ms")}="
    for good in ["1", "1000000000000000"] { expect run.get(path + good).status() == 200 }
    for bad in ["0", "-1", "x", "", "1.5", "null", "1000000000000001", "99999999999999999999"] {
      expect run.get(path + bad).status() == 400
    }
  })
}

test "the replay set draws on every batch and strategy, and counts what it can't reach" {
  with_run(run => {
    expect run.get("/replay").int_at("inputs.size") == 0
    _ = run.post(
      "1",
      9,
      `{"a":1,"b":1,"c":1,"d":1,"unsaved":1}`,
      inputs: `{"wide":["a","b","c","d"]}`,
    )
    expect run.get("/replay").text_at("inputs.0.id") == "wide"

    _ = run.post("2", 9, `{"e":1,"b":1,"a":1}`, inputs: `{"left":["a","b","e"]}`)
    _ = run.post("3", 9, `{"f":1,"d":1,"c":1}`, "guided", `{"right":["c","d","f"]}`)
    expect run.get("/replay").body
      == `{"build":"v1","saved_inputs":3,"branches":6,"branches_without_input":1,`
        + `"batches_with_unsaved_inputs":0,`
        + `"inputs":[{"id":"left","branches":3},{"id":"right","branches":3}]}`
  })
}

test "of inputs that reach the same branches, the replay set has the one whose id sorts first" {
  with_run(stop_at_one_in: 100, run => {
    for id in ["a", "B", "9", "10"] {
      _ = run.post(id, 1, `{"p":1}`, inputs: json.object().put(id, ["p"]).finish())
      replay = run.get("/replay")
      expect replay.int_at("inputs.size") == 1 and replay.text_at("inputs.0.id") == id
    }
  })
}
