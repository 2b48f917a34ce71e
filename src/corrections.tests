// Auditors correct a campaign's name, build and threshold.
import json
import tasks
import server/scenarios { Reply, kill, start, wait }
import ./campaigns { upgrade }
import ./scenes { Run, is_conflict, start_audit, with_run }

with scenarios

fn post_first(run: Run) -> Reply {
  run.post("1", 1_000, `{"a":1000,"b":30}`, "guided", `{"x":["a","b"]}`, cpu_ms: 500)
}

fn exhaust(run: Run) {
  _ = post_first(run)
  _ = run.post("2", 300, `{"a":300}`, "guided", cpu_ms: 100)
}

// Returns a campaign's name, build and threshold. `prefix` says where they are in the reply.
fn settings_in(reply: Reply, prefix: Str = "") -> (Text, Text, Int) {
  (
    reply.text_at("{prefix}name"),
    reply.text_at("{prefix}build"),
    reply.int_at("{prefix}stop_at_one_in"),
  )
}

// Returns what no correction of a campaign with coverage may change.
fn results(run: Run) -> List<Text> {
  reports: List<Text> = ["/curve", "/branches", "/strategies", "/replay"]
  reports.map(report => run.get(report).body) + [run.get("/progress").json_at("last_active_at")]
}

test "a mistyped build is corrected, and batches are then checked against the new one" {
  with_run(stop_at_one_in: 100, other => {
    campaigns = "{other.audit.path}/campaigns"
    id = other.audit.auditor.post(
      campaigns,
      `{"name":"Valut","build":"9f2c1f","stop_at_one_in":100}`,
    ).text_at("id")
    run = Run { ..other, path: "{campaigns}/{id}" }
    expect is_conflict(run.post("1", 1, `{"a":1}`, build: "9f2c1e"), "wrong_build")

    // Neither an idle batch nor another campaign's coverage stands in the way.
    expect run.post("idle", 1, `{}`, build: "9f2c1f").text_at("outcome") == "idle"
    exhaust(other)
    before = (other.get().body, results(other))

    reply = run.correct(`{"name":"Vault","build":"9f2c1e"}`)
    expect reply.status() == 200 and reply.body == run.get().body
    expect reply.text_at("id") == id and settings_in(reply) == ("Vault", "9f2c1e", 100)

    merged = run.post("1", 1, `{"a":1}`, build: "9f2c1e")
    expect merged.status() == 201 and merged.text_at("outcome") == "merged"
    expect is_conflict(run.post("2", 1, `{"a":1}`, build: "9f2c1f"), "wrong_build")
    expect run.get("/replay").text_at("build") == "9f2c1e"
    expect (other.get().body, results(other)) == before
  })
}

test "once a batch has been merged, a correction to another build is refused whole" {
  with_run(stop_at_one_in: 100, run => {
    _ = run.post("1", 1, `{"a":1}`)
    if each(false, true) { upgrade() }
    before = (run.get().body, results(run))
    build = each("v2", "V1")
    body = json.object().put("name", "Other").put("build", build).put("stop_at_one_in", 5)
    expect is_conflict(run.correct(body.finish()), "has_coverage")
    expect is_conflict(run.post("2", 1, `{"b":1}`, build: build), "wrong_build")
    expect (run.get().body, results(run)) == before
  })
}

test "verdicts, forecasts and the advice go by a corrected threshold, and the results stay" {
  with_run(stop_at_one_in: 100, run => {
    exhaust(run)
    if each(false, true) { upgrade() }
    expect run.outlook() == "exhausted (300, 0, 0)" and run.advice() == "stop null"
    before = results(run)
    wait(1m)

    for (odds, outlook, advice) in [
      (1_000, "discovering (300, 2700, 1247)", `keep_running "guided"`),
      (101, "discovering (300, 3, 2)", `keep_running "guided"`),
      (100, "exhausted (300, 0, 0)", "stop null"),
    ] {
      expect run.correct(json.object().put("stop_at_one_in", odds).finish()).status() == 200
      expect run.outlook() == outlook and run.prospects() == ["guided {outlook}"]
      expect run.advice() == advice and results(run) == before
    }
  })
}

test "a corrected campaign keeps its retirements, its batches and its place, after a kill too" {
  with_run(stop_at_one_in: 100, run => {
    for _ in 0..2 { _ = run.audit.add_campaign("v1") }
    (cy, _) = run.audit.add_person("cy", "client")
    campaigns = "{run.audit.path}/campaigns"
    listed = cy.get(campaigns).body
    exhaust(run)
    _ = run.set_retired("guided", true)

    was = run.get().body
    reply = run.correct(`{"name":"Vault, deep run","stop_at_one_in":1000,"build":"v1"}`)
    expect reply.status() == 200 and settings_in(reply) == ("Vault, deep run", "v1", 1_000)
    expect run.prospects() == ["guided retired discovering (300, 2700, 1247)"]
    expect run.advice() == "keep_running null"

    kill()
    start([])
    expect cy.get(run.path).body == reply.body
    expect listed.contains(was) and cy.get(campaigns).body == listed.replace(was, reply.body)
    retry = post_first(run)
    expect retry.status() == 200 and retry.text_at("outcome") == "duplicate"
  })
}

test "a correction that changes nothing is harmless, and one with a bad field is refused whole" {
  with_run(stop_at_one_in: 100, run => {
    exhaust(run)
    before = run.get().body
    for body in [`{}`, `{"build":"v1"}`, `{"name":"ann's campaign","stop_at_one_in":100}`] {
      reply = run.correct(body)
      expect reply.status() == 200 and reply.body == before
    }

    for body in [
      `{"name":"Other","stop_at_one_in":0}`,
      `{"name":""}`,
      `{"build":""}`,
      `{"name":null}`,
      `{"build":null}`,
      `{"stop_at_one_in":null}`,
      `{"id":"x"}`,
      `{"id":null}`,
      `{"effort":{}}`,
      `{"name":{}}`,
      `{"name":"Other","name":"Another"}`,
      `{"stop_at_one_in":1000000000000001}`,
      `{"stop_at_one_in":1.5}`,
      `{"stop_at_one_in":"5"}`,
      `{"name":"Other"`,
      `[]`,
      `null`,
      "",
    ] {
      expect (body, run.correct(body).status()) == (body, 400)
      expect run.get().body == before
    }

    reply = run.correct(`{"stop_at_one_in":1000000000000000}`)
    expect reply.status() == 200 and reply.int_at("stop_at_one_in") == 1_000_000_000_000_000
  })
}

test "a corrected name has at most 200 characters, and a build at most 200 bytes" {
  with_run(stop_at_one_in: 100, run => {
    (field, longest) = each(("name", "é".repeat(200)), ("build", "é".repeat(100)))
    expect run.correct(json.object().put(field, longest).finish()).text_at(field) == longest
    expect run.correct(json.object().put(field, "{longest}a").finish()).status() == 400
  })
}

test "anyone but the campaign's auditors is refused as for a retirement, whatever they send" {
  with_run(stop_at_one_in: 100, run => {
    (cy, _) = run.audit.add_person("cy", "client")
    (elsewhere, before) = (start_audit("bo"), run.get().body)
    for (caller, path, status) in [
      (cy, run.path, 403),
      (elsewhere.auditor, run.path, 404),
      (run.worker, run.path, 401),
      (run.audit.auditor, "{run.audit.path}/campaigns/nosuch", 404),
      (elsewhere.auditor, run.path.replace(run.audit.path, elsewhere.path), 404),
    ] {
      refusal = caller.post("{path}/retirements", `{"strategy":"guided","retired":true}`).body
      for body in [`{"name":"Other"}`, `{"name":""}`, `{"id":null}`, `{"name":`] {
        reply = caller.patch(path, body)
        expect reply.status() == status and reply.body == refusal
      }
    }

    expect run.get().body == before
  })
}

test "whatever fails, when a first batch races a correction of the build, just one of them wins" {
  with_run(stop_at_one_in: 100, run => {
    replies = simulate(() => tasks.map_index(2, i => {
      if i == 0 { return run.post("old", 1, `{"old":1}`) }
      run.correct(`{"name":"Other","build":"v2"}`)
    }))

    is_corrected = run.get().text_at("build") == "v2"
    if replies[0].end is :status(200 | 201) { expect not is_corrected }
    if replies[1].end is :status(200) { expect is_corrected }
    expect (run.get().text_at("name") == "Other") == is_corrected

    // Workers of both builds carry on, and only one build's branch is ever recorded.
    _ = run.post("new", 1, `{"new":1}`, build: "v2")
    _ = run.post("old", 1, `{"old":1}`)
    expect run.get("/branches").json_at("items")
      == if is_corrected { `[{"name":"new","hits":1}]` } else { `[{"name":"old","hits":1}]` }
  })
}

test "whatever fails, simultaneous corrections and a batch don't undo each other" {
  with_run(stop_at_one_in: 100, run => {
    _ = post_first(run)
    replies = simulate(() => tasks.map_index(3, i => match i {
      0 => run.correct(`{"name":"Other"}`)
      1 => run.correct(`{"stop_at_one_in":7}`)
      else => run.post("2", 300, `{"a":300}`)
    }))

    kill()
    start([])
    (name, _, odds) = settings_in(run.get())
    if replies[0].end is :status(200) { expect name == "Other" }
    if replies[1].end is :status(200) { expect odds == 7 }
    expect run.post("2", 300, `{"a":300}`).status() is 200 | 201
    expect run.get("/progress").int_at("executions") == 1_300
    expect run.get("/branches").int_at("items.0.hits") == 1_300
  })
}
