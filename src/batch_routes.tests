import tasks
import server/scenarios { day, kill, start, wait }
import ./scenes { Run, is_conflict, start_run, with_run }

with scenarios

test "hit counts add up across batches and strategies" {
  with_run(run => {
    expect run.post("1", 10, `{"a":10,"b":1,"never":0}`).status() == 201
    expect run.post("2", 5, `{"a":4,"loop":500}`, "guided").text_at("outcome") == "merged"
    expect run.get("/branches").json_at("items")
      == `[{"name":"a","hits":14},{"name":"b","hits":1},{"name":"loop","hits":5}]`
  })
}

test "a batch of another build is refused, and each campaign keeps its own coverage" {
  with_run(run => {
    other = run.start_another(build: each("v2", "V1", "v1 "))
    expect run.post("1", 10, `{"a":10}`).status() == 201
    expect other.post("1", 10, `{"a":10}`).text_at("error") == "wrong_build"
    expect other.get("/branches").int_at("items.size") == 0
    expect run.get("/branches").int_at("items.0.hits") == 10
  })
}

test "a retry counts once, even a week and a restart later" {
  with_run(run => {
    expect run.post("1", 10, `{"a":10,"b":1}`).status() == 201
    wait(day * 7)
    kill()
    start([])
    expect run.post("1", 10, `{"b":1,"a":10}`).text_at("outcome") == "duplicate"
    expect run.post("1", 10, `{"a":10,"c":1}`).text_at("error") == "batch_conflict"
    expect run.get("/branches").json_at("items") == `[{"name":"a","hits":10},{"name":"b","hits":1}]`
  })
}

test "an idle batch's id may be used again" {
  with_run(stop_at_one_in: 100, run => {
    idle = run.post("1", 10, `{}`)
    expect idle.status() == 200 and idle.text_at("outcome") == "idle"
    busy = run.post("1", 10, `{"a":10}`)
    expect busy.status() == 201 and busy.text_at("outcome") == "merged"
    expect is_conflict(run.post("1", 10, `{}`), "batch_conflict")
    expect run.get("/progress").int_at("executions") == 10
  })
}

test "whatever fails, an acknowledged batch is kept and a retry doesn't count twice" {
  with_run(run => {
    // Two of the workers send the same batch at the same time.
    ids = ["1", "2", "2"]
    replies = simulate(() => tasks.map_index(3, i => run.post(ids[i], 1, `{"a":1}`)))
    for i, reply in replies {
      retry = run.post(ids[i], 1, `{"a":1}`)
      if reply.end is :status(200 | 201) { expect retry.text_at("outcome") == "duplicate" }
    }

    expect run.get("/branches").int_at("items.0.hits") == 2
  })
}

test "whatever fails, branches that workers find at the same time stay apart in the replay set" {
  with_run(run => {
    _ = simulate(() => tasks.map_index(3, i => run.post_find("{i}")))
    for i in 0..3 { expect run.post_find("{i}").status() is 200 | 201 }

    // Had two branches been given one number, one of their inputs would be left out.
    expect run.get("/replay").body
      == `{"build":"v1","saved_inputs":3,"branches":3,"branches_without_input":0,`
        + `"batches_with_unsaved_inputs":0,"inputs":`
        + `[{"id":"0","branches":1},{"id":"1","branches":1},{"id":"2","branches":1}]}`
  })
}

test "a malformed batch is refused" {
  with_run(run => {
    expect run.post("1", -1, `{"a":1}`).status() == 400
    expect run.post("1", 1_000_000_001, `{"a":1}`).status() == 400
    expect run.post("1", 1, each(`{"a":-1}`, `{"":1}`, `{"a":1,"a":1}`, `{"a":0.5}`)).status()
      == 400
    expect run.get("/branches").int_at("items.size") == 0
  })
}

test "only a live key of the campaign's own engagement can post, and it can't read" {
  with_run(run => {
    expect Run { ..run, worker: start_run("bo").worker }.post("1", 1, `{"a":1}`).status() == 404
    expect Run { ..run, worker: run.audit.auditor }.post("1", 1, `{"a":1}`).status() == 401
    expect run.worker.get(run.path).status() == 401

    keys = "{run.audit.path}/keys"
    key = run.audit.auditor.get(keys).text_at("items.0.id")
    expect run.audit.auditor.delete("{keys}/{key}").status() == 204
    expect run.post("1", 1, `{"a":1}`).status() == 401
  })
}

// Returns a JSON object with this many members, which are named by their positions.
fn numbered(size: Size, value: Str) -> Text {
  "\{" + List.filled_by(size, at => "\"{at}\":{value}").join(",") + "}"
}

test "a batch has at most 25,000 branches and 10,000 inputs" {
  with_run(run => {
    expect run.post("1", 1, numbered(25_001, "1")).text_at("field") == "hits"
    expect run.post("1", 1, `{"a":1}`, inputs: numbered(10_001, `["a"]`)).text_at("field")
      == "inputs"
  })
}
