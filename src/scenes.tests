// Helpers for the tests that run the real server on a simulated network, disk and clock.
import json
import tasks
import server/scenarios { Reply, TestClient, anonymous, as_user }
import ./main

const default_odds = 1_000

pub fn with_server(scene: fn()) { scenarios.run(main.main, scene) }

// Plays a scene on a new server, where Ann has started one campaign.
pub fn with_run(stop_at_one_in: Int = default_odds, scene: fn(Run)) {
  with_server(() => scene(start_audit("ann").add_run(stop_at_one_in)))
}

pub fn password_of(name: Str) -> Text { "{name} password" }

// Returns the body that joins or logs in. The password is `password_of(name)` unless one is given.
pub fn credentials(name: Str, password: Str? = none, code: Str? = none) -> Text {
  var body = json.object().put("name", name).put("password", password else password_of(name))
  if code is some(text) { body = body.put("code", text) }
  body.finish()
}

pub fn post_join(name: Str, password: Str? = none, code: Str? = none) -> Reply {
  anonymous().post("/join", credentials(name, password, code))
}

pub fn post_login(name: Str, password: Str? = none, code: Str? = none) -> Reply {
  anonymous().post("/login", credentials(name, password, code))
}

// Joins, and returns the new member, who is signed in.
pub fn sign_up(name: Str) -> TestClient { as_user(name).with_login(post_join(name)) }

// Sets the password that they joined with again, and returns their new session.
pub fn renew_password(person: TestClient) -> TestClient {
  password = password_of(person.name)
  body = json.object().put("password", password).put("new_password", password)
  as_user(person.name).with_login(person.post("/password", body.finish()))
}

// An engagement and the auditor who created it. `path` is the engagement's.
pub data Audit { auditor: TestClient, path: Text }

pub fn start_audit(name: Str) -> Audit {
  auditor = sign_up(name)
  created = auditor.post("/engagements", json.object().put("name", "{name}'s audit").finish())
  Audit { auditor, path: "/engagements/{created.text_at("id")}" }
}

pub fn Audit.set_role(self, name: Str, role: Str) -> Reply {
  @auditor.post("{@path}/people", json.object().put("name", name).put("role", role).finish())
}

// Signs someone up and adds them. Returns their client, and the path that removes them.
pub fn Audit.add_person(self, name: Str, role: Str) -> (TestClient, Text) {
  person = sign_up(name)
  (person, "{@path}/people/{@set_role(name, role).text_at("id")}")
}

// Returns the new campaign's path.
pub fn Audit.add_campaign(self, build: Str, stop_at_one_in: Int = default_odds) -> Text {
  body = json.object()
    .put("name", "{@auditor.name}'s campaign")
    .put("build", build)
    .put("stop_at_one_in", stop_at_one_in)
  "{@path}/campaigns/{@auditor.post("{@path}/campaigns", body.finish()).text_at("id")}"
}

// Returns a worker who has a new key.
pub fn Audit.add_worker(self) -> TestClient {
  name = "{@auditor.name}-worker"
  created = @auditor.post("{@path}/keys", json.object().put("label", name).finish())
  as_user(name).with_header("authorization", "Bearer {created.text_at("key")}")
}

// A campaign, and a worker for it. `path` is the campaign's.
pub data Run { audit: Audit, worker: TestClient, path: Text }

pub fn Audit.add_run(self, stop_at_one_in: Int = default_odds) -> Run {
  Run { audit: self, worker: @add_worker(), path: @add_campaign("v1", stop_at_one_in) }
}

pub fn start_run(name: Str) -> Run { start_audit(name).add_run() }

// Starts another campaign in the same engagement, with the same worker.
pub fn Run.start_another(self, build: Str = "v1", stop_at_one_in: Int = default_odds) -> Run {
  Run { ..self, path: @audit.add_campaign(build, stop_at_one_in) }
}

// Posts a batch, which by default took 2 ms for each execution. `hits` and `inputs` are JSON.
pub fn Run.post(
  self,
  id: Str,
  executions: Int,
  hits: Str,
  strategy: Str = "random",
  inputs: Str = `{}`,
  build: Str = "v1",
  cpu_ms: Int? = none,
) -> Reply {
  @worker.post(
    "{@path}/batches",
    "\{\"id\":\"{id}\",\"build\":\"{build}\",\"strategy\":{json.quote(strategy)},"
      + "\"executions\":{executions},\"cpu_ms\":{cpu_ms else (executions * 2)},"
      + "\"hits\":{hits},\"inputs\":{inputs}}",
  )
}

// Posts a batch that has one new branch, and the input that found it. All three have this name.
pub fn Run.post_find(self, name: Str) -> Reply {
  (hits, inputs) = (json.object().put(name, 1), json.object().put(name, [name]))
  @post(name, 1, hits.finish(), inputs: inputs.finish())
}

// Has three workers `post` a batch at once, while anything may fail, and then retry. Expects that
// just one has its input saved, and that each is told the same both times. Returns that worker.
pub fn Run.race_to_save_input(self, post: concurrent fn(Size) -> Reply) -> Size {
  replies = simulate(() => tasks.map_index(3, worker => post(worker)))
  told = List.filled_by(3, worker => post(worker).json_at("inputs_saved"))
  for worker, reply in replies {
    if reply.end is :status(200 | 201) { expect reply.json_at("inputs_saved") == told[worker] }
  }

  replay = @get("/replay")
  expect replay.int_at("saved_inputs") == 1 and replay.int_at("batches_with_unsaved_inputs") == 2
  expect told.sorted() == ["false", "false", "true"]
  told.find("true") else panic("one was saved")
}

pub fn Run.correct(self, body: Str) -> Reply { @audit.auditor.patch(@path, body) }

pub fn Run.set_retired(self, strategy: Str, retired: Bool) -> Reply {
  body = json.object().put("strategy", strategy).put("retired", retired)
  @audit.auditor.post("{@path}/retirements", body.finish())
}

// Reads the campaign, or one of its reports, as its auditor.
pub fn Run.get(self, report: Str = "") -> Reply { @audit.auditor.get(@path + report) }

pub fn is_conflict(reply: Reply, code: Str) -> Bool {
  reply.status() == 409 and reply.text_at("error") == code
}

// Returns a verdict with its quiet executions and its forecasts, as in "discovering (0, 300, 150)".
// `prefix` says where they are in the reply.
pub fn outlook(reply: Reply, prefix: Str = "") -> Text {
  figures =
    ["quiet_executions", "more_executions", "more_cpu_ms"].map(name => reply.json_at(prefix + name))
  "{reply.text_at("{prefix}verdict")} ({figures.join(", ")})"
}

pub fn Run.outlook(self) -> Text { outlook(@get("/progress")) }

// Returns the advice, and then what to run next as JSON.
pub fn Run.advice(self) -> Text {
  reply = @get("/advice")
  "{reply.text_at("advice")} {reply.json_at("run_next")}"
}

// Returns the name and the outlook of each strategy in the advice, and marks those that are
// retired.
pub fn Run.prospects(self) -> List<Text> {
  reply = @get("/advice")
  List.filled_by(reply.int_at("strategies.size"), at => {
    mark = if json.decode<Bool>(reply.json_at("strategies.{at}.retired")) { " retired" } else { "" }
    "{reply.text_at("strategies.{at}.name")}{mark} {outlook(reply, "strategies.{at}.")}"
  })
}

pub fn Run.get_strategy_curve(self, name: Str) -> Reply {
  @get("/strategies/curve?name={name.percent_encode()}")
}

// Returns the replay set's saved inputs, branches, branches without an input, and batches with
// unsaved inputs.
pub fn Run.replay_counts(self) -> List<Int> {
  replay = @get("/replay")
  ["saved_inputs", "branches", "branches_without_input", "batches_with_unsaved_inputs"].map(
    field => replay.int_at(field)
  )
}
