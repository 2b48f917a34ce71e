// Batches with inputs that list no branches, list one that wasn't hit, or reuse a saved input's id.
import json
import tasks
import server/scenarios { Reply, kill, start }
import ./scenes { Run, with_run }

with scenarios

test "an input is saved only if it reaches something, and only what its batch hit" {
  with_run(run => {
    unsound = each(`{"x":[]}`, `{"x":["a","other"]}`, `{"x":["never"]}`)
    expect run.post("1", 1, `{"a":1,"never":0}`, inputs: unsound).json_at("faulty_inputs")
      == `["x"]`
    expect run.post("2", 0, `{"a":1}`, inputs: `{"x":["a"]}`).text_at("outcome") == "idle"
    expect run.get("/replay").int_at("saved_inputs") == 0
  })
}

test "an input may be reported again, but can't be changed" {
  with_run(run => {
    hits = `{"a":1,"b":1}`
    expect run.post("1", 1, hits, inputs: `{"x":["a","b"]}`).status() == 201
    expect run.post("2", 1, hits, inputs: `{"x":["b","a","b"]}`).json_at("inputs_saved") == "true"
    expect run.post("3", 1, hits, inputs: `{"y":["b"],"x":["a"]}`).json_at("faulty_inputs")
      == `["x"]`
    expect run.get("/branches").int_at("items.0.hits") == 3
    expect run.get("/replay").int_at("saved_inputs") == 2
    expect run.get("/replay").json_at("inputs") == `[{"id":"x","branches":2}]`
  })
}

test "each batch's inputs are judged afresh, by its own hits, and a malformed one gets 400" {
  with_run(stop_at_one_in: 100, run => {
    first = run.post("1", 5, `{"a":5}`, inputs: `{"x":["a","z"]}`)
    expect first.body == `{"outcome":"merged","inputs_saved":false,"faulty_inputs":["x"]}`
    expect run.post("2", 5, `{"b":5}`, inputs: `{"x":["b"]}`).body
      == `{"outcome":"merged","inputs_saved":true}`

    retry = run.post("1", 5, `{"a":5}`, inputs: `{"x":["a","z"]}`)
    expect retry.status() == 200 and retry.body == `{"outcome":"duplicate","inputs_saved":false}`
    expect run.get("/replay").json_at("inputs") == `[{"id":"x","branches":1}]`
    expect run.replay_counts() == [1, 1, 1, 1]

    // This is just what was saved, but its batch didn't hit b.
    expect run.post("3", 5, `{"a":5,"b":0}`, inputs: `{"x":["b"]}`).body == first.body
    for malformed in [json.object().put("x".repeat(201), ["a"]).finish(), `{"y":[""]}`] {
      expect run.post("4", 5, `{"a":5}`, inputs: malformed).status() == 400
    }

    expect run.get("/replay").json_at("inputs") == `[{"id":"x","branches":1}]`
    expect run.replay_counts() == [1, 1, 1, 2]
    expect run.get("/progress").int_at("executions") == 15
  })
}

fn post_faulty_find(run: Run) -> Reply {
  inputs = `{"stray":["a","z"],"i":["a","c"],"good":["a","c"],"empty":[]}`
  run.post("find", 100, `{"a":100,"c":5}`, inputs: inputs)
}

fn reports(run: Run) -> List<Text> {
  ["/progress", "/advice", "/branches", "/replay"].map(report => run.get(report).body)
}

test "a find counts even if some of its inputs are faulty" {
  with_run(stop_at_one_in: 100, run => {
    _ = run.post("first", 1_000, `{"a":1000,"b":30}`, inputs: `{"i":["a","b"]}`)
    _ = run.post("second", 200, `{"a":200}`)
    find = post_faulty_find(run)
    last = run.post("last", 100, `{"a":100}`)
    expect run.advice() == `keep_running "random"`

    expect find.status() == 201
    expect find.body
      == `{"outcome":"merged","inputs_saved":false,"faulty_inputs":["empty","i","stray"]}`
    expect last.body == `{"outcome":"merged","inputs_saved":true}`

    progress = run.get("/progress")
    expect progress.int_at("confirmed_executions") == 1_400 and progress.int_at("branches") == 3
    expect progress.int_at("quiet_executions") == 100 and progress.int_at("more_executions") == 200
    expect run.get("/replay").body
      == `{"build":"v1","saved_inputs":2,"branches":3,"branches_without_input":0,`
        + `"batches_with_unsaved_inputs":1,`
        + `"inputs":[{"id":"good","branches":2},{"id":"i","branches":2}]}`

    before = reports(run)
    kill()
    start([])
    retry = post_faulty_find(run)
    expect retry.status() == 200 and retry.body == `{"outcome":"duplicate","inputs_saved":false}`

    idle = run.post("idle", 100, `{}`, inputs: `{"x":["a"]}`)
    expect idle.status() == 200 and idle.body == `{"outcome":"idle"}`

    misdirected = run.post("other", 100, `{"a":100}`, inputs: `{"x":[]}`, build: "v2")
    expect misdirected.status() == 409 and misdirected.text_at("error") == "wrong_build"
    expect run.post("malformed", 100, `{"a":100}`, inputs: `{"x":5}`).status() == 400
    expect reports(run) == before
  })
}

test "whatever fails, one of the workers who race for an input's id gets it, and all are merged" {
  with_run(stop_at_one_in: 100, run => {
    winner = run.race_to_save_input(worker => post_as_x(run, worker))
    expect run.get("/replay").int_at("inputs.0.branches") == winner + 1
    expect run.get("/progress").int_at("seen_once") == 6
  })
}

// Posts a find of `worker + 1` branches, whose input is always called "x".
fn post_as_x(run: Run, worker: Size) -> Reply {
  found = List.filled_by(worker + 1, at => "{worker}-{at}")
  hits = json.encode(Map.of(found, branch => (copy branch, 1)))
  run.post("{worker}", 1, hits, inputs: json.object().put("x", found).finish())
}
