import tasks
import server/scenarios { kill, start }
import ./campaigns { upgrade }
import ./scenes { Run, start_audit, with_run }

with scenarios

// The campaign is exhausted, but only because "random" is cheap to run.
fn with_three_strategies(scene: fn(Run)) {
  with_run(stop_at_one_in: 100, run => {
    _ = run.post("1", 1_000, `{"a":1000,"b":30}`, "guided", cpu_ms: 500)
    _ = run.post("2", 50_000, `{"a":50000}`, "random", cpu_ms: 100)
    _ = run.post("3", 10, `{"a":10}`, "trial", cpu_ms: 5)
    scene(run)
  })
}

test "a cheap strategy doesn't hide a productive one, even in a campaign from before the upgrade" {
  with_three_strategies(run => {
    if each(false, true) { upgrade() }
    expect run.outlook() == "exhausted (50010, 0, 0)"
    expect run.advice() == `keep_running "guided"`
    expect run.prospects() == [
      "guided discovering (0, 300, 150)",
      "random exhausted (50000, 0, 0)",
      "trial discovering (10, 290, 145)",
    ]
  })
}

test "the strategy with the shortest quiet run is next, and in a tie the first listed" {
  with_three_strategies(run => {
    _ = run.post("4", 10, `{"a":10}`, "guided")
    expect run.advice() == `keep_running "guided"`
    _ = run.post("5", each(1, 290), `{"a":290}`, "guided")
    expect run.advice() == `keep_running "trial"`
  })
}

test "reaching a branch that another strategy found isn't a find" {
  with_three_strategies(run => {
    _ = run.post("4", 10, `{"a":10,"b":1}`, "trial", cpu_ms: 5)
    if each(false, true) { upgrade() }
    expect run.prospects()[2] == "trial discovering (20, 280, 140)"
  })
}

// Leaves "trial" as the only strategy that isn't exhausted.
fn exhaust_guided(run: Run) {
  _ = run.post("4", 10, `{"a":10}`, "guided")
  _ = run.post("5", 290, `{"a":290}`, "guided")
}

test "a retired trial doesn't hold up the advice, and no other report changes" {
  with_three_strategies(run => {
    exhaust_guided(run)
    if each(false, true) { upgrade() }
    (cy, _) = run.audit.add_person("cy", "client")
    before = (run.get("/strategies").body, cy.get("{run.path}/progress").body)
    for retired in [true, true, false, false, true] {
      reply = run.set_retired("trial", retired)
      expect reply.status() == 200

      kill()
      start([])
      expect run.get("/advice").body == reply.body
      expect run.advice() == if retired { "stop null" } else { `keep_running "trial"` }
      expect (run.get("/strategies").body, cy.get("{run.path}/progress").body) == before
    }

    expect run.get("/advice").json_at("strategies.2")
      == `{"name":"trial","retired":true,"verdict":"discovering",`
        + `"quiet_executions":10,"more_executions":290,"more_cpu_ms":145}`
  })
}

test "only a new find of its own puts a retired strategy back in use" {
  with_three_strategies(run => {
    exhaust_guided(run)
    _ = run.set_retired("trial", true)
    expect run.post("6", 10, `{"a":10}`, "trial", cpu_ms: 5).status() == 201
    expect run.prospects()[2] == "trial retired discovering (20, 280, 140)"
    expect run.advice() == "stop null"

    _ = run.post("7", 10, `{"a":10,"c":1}`, "trial", cpu_ms: 5)
    expect run.prospects()[2] == "trial discovering (0, 300, 150)"
    expect run.advice() == `keep_running "trial"` and run.outlook() == "discovering (0, 300, 8)"

    for name in ["guided", "random", "trial"] { _ = run.set_retired(name, true) }
    expect run.post("7", 10, `{"a":10,"c":1}`, "trial", cpu_ms: 5).status() == 200
    expect run.prospects().all(prospect => prospect.contains("retired"))
    expect run.advice() == "keep_running null"

    _ = run.post("8", 1, `{"d":1}`, "random", `{"x":["d"]}`)
    _ = run.post("9", 1, `{"d":1}`, "guided")
    expect run.post("9", 1, `{"e":1}`, "trial").status() == 409
    expect run.prospects().map(prospect => prospect.contains("retired")) == [true, false, true]

    // A find counts though its input is faulty.
    expect run.post("10", 1, `{"e":1}`, "trial", `{"x":["e"]}`).status() == 201
    expect run.prospects().map(prospect => prospect.contains("retired")) == [true, false, false]
  })
}

test "whatever fails, a retirement and two batches that race for one find each count once" {
  with_three_strategies(run => {
    racers = ["guided", "random"]
    replies = simulate(() => tasks.map_index(3, i => {
      if i == 2 { return run.set_retired("trial", true) }
      run.post(racers[i], 400, `{"a":400,"c":2}`, racers[i])
    }))

    for name in racers {
      expect run.post(name, 400, `{"a":400,"c":2}`, name).status() is 200 | 201
    }

    if replies[2].end is :status(200) { expect run.prospects()[2].contains("retired") }

    advice = run.get("/advice")
    quiet = List.filled_by(2, at => advice.int_at("strategies.{at}.quiet_executions"))
    expect quiet == [0, 50_400] or quiet == [400, 0]
    expect run.get("/progress").int_at("quiet_executions") == 400
  })
}

test "a retirement needs one of the campaign's strategies, and true or false" {
  with_three_strategies(run => {
    before = run.get("/advice").body
    for name in ["nosuch", "Trial", ""] { expect run.set_retired(name, true).status() == 404 }
    for rest in ["", `,"retired":"yes"`, `,"retired":null`, `,"retired":1`] {
      body = "\{\"strategy\":\"trial\"{rest}}"
      expect run.audit.auditor.post("{run.path}/retirements", body).status() == 400
    }

    expect run.get("/advice").body == before
  })
}

test "advice and retirements are for auditors, as the comparison is" {
  with_three_strategies(run => {
    (cy, _) = run.audit.add_person("cy", "client")
    for (caller, status) in [(cy, 403), (start_audit("bo").auditor, 404), (run.worker, 401)] {
      refusal = caller.get("{run.path}/strategies").body
      reply = caller.get("{run.path}/advice")
      expect reply.status() == status and reply.body == refusal
      for body in [
        `{"strategy":"trial","retired":true}`,
        `{"strategy":"nosuch","retired":true}`,
        `{}`,
      ] {
        posted = caller.post("{run.path}/retirements", body)
        expect posted.status() == status and posted.body == refusal
      }
    }
  })
}
