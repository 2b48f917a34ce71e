// Campaigns that have little or no room left for inputs, branches or strategies.
import json
import tasks
import server/scenarios { Reply, kill, start }
import ./campaigns { leave_room }
import ./scenes { Run, is_conflict, with_run }

with scenarios

fn expect_merged(reply: Reply, inputs_saved: Bool) {
  expect reply.status() == 201
  expect reply.body == "\{\"outcome\":\"merged\",\"inputs_saved\":{inputs_saved}}"
}

const wide: List<Text> = List.filled_by(2_000, at => "b{at}")

// Posts 1,000 executions that each hit all of `wide`.
fn post_wide(run: Run, id: Str, inputs: Str) -> Reply {
  run.post(id, 1_000, json.encode(Map.of(wide, branch => (copy branch, 1_000))), inputs: inputs)
}

// Saves 2,500 inputs, which leave room to list `room` more branches.
fn fill(run: Run, room: Size) {
  for batch in 0..10 {
    var inputs = Map<Text, List<Text>>()
    for at in 0..250 { inputs["{batch}-{at}"] = wide }
    if batch == 9 { inputs["9-0"] = wide[room..] }
    expect_merged(post_wide(run, "fill-{batch}", json.encode(inputs)), inputs_saved: true)
  }
}

// Posts a find whose input doesn't reach the new branch, and so gets no further room.
fn post_rare(run: Run) -> Reply {
  run.post("find", 1_000, `{"b0":1000,"new":1}`, inputs: `{"x":["b0"]}`)
}

fn reports(run: Run) -> (Text, Text) { (run.get("/progress").body, run.get("/replay").body) }

test "a campaign doesn't look exhausted because it has no room for inputs" {
  set_time_limit(5m)
  with_run(stop_at_one_in: 1_000_000, run => {
    fill(run, room: 0)
    expect_merged(post_rare(run), inputs_saved: false)
    expect_merged(run.post("dull", 1_000_000, `{"b0":1000000}`), inputs_saved: true)

    (progress, replay) = (run.get("/progress"), run.get("/replay"))
    expect progress.text_at("verdict") == "discovering"
    expect progress.int_at("confirmed_executions") == 1_011_000
    expect progress.int_at("quiet_executions") == 1_000_000
    expect progress.int_at("branches") == 2_001 and progress.int_at("seen_once") == 1
    expect replay.int_at("saved_inputs") == 2_500 and replay.int_at("branches") == 2_000
    expect replay.int_at("branches_without_input") == 1
    expect replay.int_at("batches_with_unsaved_inputs") == 1

    kill()
    start([])
    retry = post_rare(run)
    expect retry.status() == 200 and retry.body == `{"outcome":"duplicate","inputs_saved":false}`
    expect reports(run) == (progress.body, replay.body)

    // An input that's already saved needs no room, but still can't be changed.
    again = post_wide(run, "again", json.object().put("0-0", wide).finish())
    expect_merged(again, inputs_saved: true)
    changed = post_wide(run, "changed", `{"y":["b1"],"0-0":["b0"]}`)
    expect changed.body == `{"outcome":"merged","inputs_saved":false,"faulty_inputs":["0-0"]}`
    expect run.get("/replay").int_at("saved_inputs") == 2_500
    expect run.get("/replay").json_at("inputs") == replay.json_at("inputs")
  })
}

// Posts one execution that hits all of `reached`, with `count` new inputs that each list them.
fn post_repeats(run: Run, id: Str, reached: List<Text>, count: Size) -> Reply {
  inputs = Map.of_pairs(List.filled_by(count, at => ("{id}-{at}", reached)))
  hits = Map.of(reached, branch => (copy branch, 1))
  run.post(id, 1, json.encode(hits), inputs: json.encode(inputs))
}

test "a full campaign saves the inputs that reach new branches, until they list 6 million" {
  set_time_limit(5m)
  with_run(stop_at_one_in: 1_000_000, run => {
    fill(run, room: 0)
    find = run.post("find", 1, `{"b0":1,"new":1}`, inputs: `{"x":["b0","new"],"y":["b0"]}`)
    expect_merged(find, inputs_saved: false)
    expect run.get("/replay").int_at("branches_without_input") == 0

    newer = run.post("newer", 1, `{"b0":1,"newer":1}`, inputs: `{"z":["b0","newer"]}`)
    expect_merged(newer, inputs_saved: true)
    known = run.post("known", 1, `{"b0":1,"new":1}`, inputs: `{"w":["b0","new"]}`)
    expect_merged(known, inputs_saved: false)
    expect run.get("/replay").json_at("inputs")
      == `[{"id":"0-0","branches":2000},{"id":"x","branches":2},{"id":"z","branches":2}]`
    expect run.replay_counts() == [2_502, 2_002, 0, 2]

    expect_merged(post_repeats(run, "p", wide[..1_999] + ["p"], 250), inputs_saved: true)
    expect_merged(post_repeats(run, "q", wide[..1_999] + ["q"], 250), inputs_saved: false)
    expect_merged(run.post_find("r"), inputs_saved: true)
    expect run.replay_counts() == [2_753, 2_004, 1, 3]
  })
}

test "if the inputs of known branches don't all fit, none is saved, though a later batch's may be" {
  set_time_limit(5m)
  with_run(stop_at_one_in: 1_000_000, run => {
    fill(run, room: 3)
    expect_merged(post_wide(run, "two", `{"x":["b0","b1"],"y":["b2","b3"]}`), inputs_saved: false)
    expect run.get("/replay").int_at("saved_inputs") == 2_500

    expect_merged(post_wide(run, "one", `{"z":["b0","b1","b2"]}`), inputs_saved: true)
    replay = run.get("/replay")
    expect replay.int_at("saved_inputs") == 2_501
    expect replay.int_at("batches_with_unsaved_inputs") == 1
  })
}

test "a campaign has room for just 100,000 inputs, or 110,000 with finds, however few they list" {
  set_time_limit(5m)
  with_run(stop_at_one_in: 1_000_000, run => {
    for first in 1..100_000 by 10_000 {
      var inputs = json.object()
      for id in first..min(first + 10_000, 100_000) { inputs = inputs.put("{id}", wide[..1]) }
      expect_merged(post_wide(run, "fill-{first}", inputs.finish()), inputs_saved: true)
    }

    expect_merged(post_wide(run, "two", `{"x":["b0"],"y":["b0"]}`), inputs_saved: false)
    expect_merged(post_wide(run, "last", `{"1":["b0"],"x":["b1"]}`), inputs_saved: true)
    expect_merged(post_wide(run, "late", `{"y":["b0"]}`), inputs_saved: false)

    expect_merged(post_repeats(run, "most", ["most"], 9_999), inputs_saved: true)
    expect_merged(post_repeats(run, "pair", ["pair"], 2), inputs_saved: false)
    expect_merged(post_repeats(run, "final", ["final"], 1), inputs_saved: true)
    expect_merged(run.post_find("over"), inputs_saved: false)
    expect_merged(post_wide(run, "saved", `{"1":["b0"]}`), inputs_saved: true)
    expect run.get("/replay").int_at("saved_inputs") == 110_000

    other = run.start_another()
    expect_merged(post_wide(other, "late", `{"y":["b0"]}`), inputs_saved: true)
    expect other.get("/replay").int_at("batches_with_unsaved_inputs") == 0
  })
}

test "whatever fails, one of the workers who race for the last room gets it, and all are merged" {
  with_run(stop_at_one_in: 1_000_000, run => {
    leave_room(:for_finds, reach: 1)
    winner = run.race_to_save_input(worker => run.post_find("{worker}"))
    expect run.get("/replay").text_at("inputs.0.id") == "{winner}"
    expect run.get("/progress").int_at("seen_once") == 3
  })
}

test "of the workers who race to one new branch in a full campaign, just one has its input saved" {
  with_run(stop_at_one_in: 1_000_000, run => {
    leave_room(:usual, reach: 0)
    _ = simulate(() => tasks.map_index(3, worker => post_repeats(run, "{worker}", ["new"], 1)))
    for worker in 0..3 {
      expect post_repeats(run, "{worker}", ["new"], 1).status() is 200 | 201
    }

    expect run.replay_counts() == [1, 1, 0, 2]
  })
}

test "a campaign doesn't look exhausted because it has no room for what's being found" {
  with_run(run => {
    for half in 0..2 {
      var hits = json.object()
      for at in 0..25_000 { hits = hits.put("{half}-{at}", 2) }
      expect run.post("fill-{half}", 2, hits.finish()).status() == 201
    }

    // Every second batch finds a branch, which is five times the odds that it should stop at.
    for round in 0..40 {
      _ = run.post("new-{round}", 100, json.object().put("0-0", 100).put("{round}", 1).finish())
      _ = run.post("old-{round}", 100, `{"0-0":100}`)
    }

    expect run.get("/progress").text_at("verdict") == "discovering"

    // The batch that passed the limit was the last, though a retry is still recognized.
    expect run.get("/progress").int_at("branches") == 50_001
    expect run.post("late", 100, `{"0-0":100}`).status() == 409
    expect run.post("new-0", 100, `{"0-0":100,"0":1}`).text_at("outcome") == "duplicate"

    // A retirement isn't a batch.
    for retired in [true, false] { expect run.set_retired("random", retired).status() == 200 }

    // Nor is a correction, and it makes no room for one.
    expect run.correct(`{"name":"Full","stop_at_one_in":7}`).status() == 200
    expect run.get().text_at("name") == "Full" and run.get().int_at("stop_at_one_in") == 7
    expect is_conflict(run.post("later", 100, `{"0-0":100}`), "conflict")
  })
}

test "retiring one of 16 strategies makes no room for another" {
  with_run(stop_at_one_in: 100, run => {
    for at in 0..16 { _ = run.post("{at}", 10, `{"a":10}`, "s{at}") }
    expect run.set_retired("s0", true).status() == 200

    expect is_conflict(run.post("late", 10, `{"a":10}`, "s16"), "conflict")
    idle = run.post("late", 10, `{}`, "s16")
    expect idle.status() == 200 and idle.text_at("outcome") == "idle"
    expect_merged(run.post("late", 10, `{"a":10}`, "s1"), inputs_saved: true)
    expect run.get("/progress").int_at("executions") == 170
  })
}
