// Fills one campaign of the built server to its limits on branches, strategies and inputs, retires
// a strategy, corrects its settings, and reads every report before and after a kill. It logs how
// long each step takes.
import exec
import json { Json }
import random
import unix
import web
import ./built_server { Batch, Run, start, start_run }

data Progress is Json { branches: Int, more_executions: Int }
data Member is Json { id: Text }

data ReplaySet is Json {
  saved_inputs: Int,
  branches: Int,
  batches_with_unsaved_inputs: Int,
  inputs: List<Member>,
}

const longest_odds = 1_000_000_000_000_000
const branch_count = 50_000
const strategy_count = 16
const input_count = 100_000
const branches_per_input = 50
const branches_per_find = 100
const inputs_per_batch = 10_000
const branches_per_batch = 25_000

fn post(worker: web.Client, engagement: Str, campaign: Str, batch: Batch) {
  (body, started) = (json.encode(batch), Clock.monotonic())
  _ = worker.post_json<json.RawJson>("/engagements/{engagement}/campaigns/{campaign}/batches", body)
  Log.line("batch {batch.id}: {body.size} bytes in {Clock.monotonic() - started}")
}

fn read(auditor: web.Client, engagement: Str, campaign: Str, report: Str) -> Text {
  started = Clock.monotonic()
  reply = auditor.get_json<json.RawJson>("/engagements/{engagement}/campaigns/{campaign}/{report}")
  Log.line("{report}: {Clock.monotonic() - started}")
  copy reply.text()
}

fn retire(auditor: web.Client, engagement: Str, campaign: Str) {
  started = Clock.monotonic()
  _ = auditor.post_json<json.RawJson>(
    "/engagements/{engagement}/campaigns/{campaign}/retirements",
    `{"strategy":"strategy-0","retired":true}`,
  )
  Log.line("retirement: {Clock.monotonic() - started}")
}

fn correct(auditor: web.Client, engagement: Str, campaign: Str) {
  body = json.object()
    .put("name", "🔒".repeat(200))
    .put("build", "v1")
    .put("stop_at_one_in", longest_odds)
    .finish()
  started = Clock.monotonic()
  _ = auditor.request("/engagements/{engagement}/campaigns/{campaign}", web.Request {
    method: "PATCH",
    body: :bytes("application/json", copy body.bytes),
  })

  Log.line("correction: {Clock.monotonic() - started}")
}

fn widest_batch(id: Str, strategy: Int, first_branch: Int) -> Batch {
  var batch = Batch { id, strategy: "strategy-{strategy}" }
  for branch in first_branch..first_branch + branches_per_batch {
    batch.hits["{branch}"] = 1_000_000_000
  }

  batch
}

// Returns the branches of each input that should have been saved.
fn fill(worker: web.Client, engagement: Str, campaign: Str) -> Map<Text, List<Text>> {
  for strategy in 0..strategy_count {
    for first in 0..branch_count by branches_per_batch {
      post(worker, engagement, campaign, widest_batch("hits-{strategy}-{first}", strategy, first))
    }
  }

  var rng = random.new(1), saved = Map<Text, List<Text>>()
  for first in 0..input_count by inputs_per_batch {
    first_branch = rng.below(branch_count - branches_per_batch)
    var batch = widest_batch("inputs-{first}", 0, first_branch)
    for input in first..first + inputs_per_batch {
      var reached = Set<Text>()
      while reached.size < branches_per_input {
        reached.add("{first_branch + rng.below(branches_per_batch)}")
      }

      batch.inputs["input-{input}"] = reached.keys()
      saved["input-{input}"] = reached.keys()
    }

    post(worker, engagement, campaign, batch)
  }

  // The campaign is now full, so these inputs are left out.
  var repeats = widest_batch("repeats", 0, 0)
  for input in 0..inputs_per_batch {
    repeats.inputs["repeat-{input}"] = List.filled_by(branches_per_input, at => "{input + at}")
  }

  post(worker, engagement, campaign, repeats)

  // The batch that takes a campaign past its limit on branches is merged, and its inputs take all
  // the room that's kept for finds. Short names keep it under 8 MiB.
  found = List.filled_by(branches_per_batch, at => "x{at.to_radix(36, 1)}")
  var last = Batch {
    id: "last",
    strategy: "strategy-0",
    hits: Map.of(found, name => (copy name, 1_000_000_000)),
  }

  for input in 0..inputs_per_batch {
    last.inputs["find-{input}"] = found[input..input + branches_per_find]
    saved["find-{input}"] = found[input..input + branches_per_find]
  }

  post(worker, engagement, campaign, last)
  saved
}

fn check_replay_set(set: ReplaySet, saved: Map<Text, List<Text>>) {
  var members_reaching = Map<Text, Int>()
  for member in set.inputs {
    for branch in saved[member.id] { members_reaching.increment(branch) }
  }

  if set.saved_inputs != input_count + inputs_per_batch { panic("an input is lost") }
  if set.batches_with_unsaved_inputs != 1 { panic("the repeated inputs weren't left out") }
  if not saved.all((_, reached) => reached.all(branch => members_reaching.has(branch))) {
    panic("the replay set misses a branch")
  }

  if not set.inputs.all(member => saved[member.id].any(branch => members_reaching[branch] == 1)) {
    panic("the replay set has a member to spare")
  }
}

fn main() {
  var server = start()
  Run { auditor, worker, engagement, campaign } = start_run()
  saved = fill(worker, engagement, campaign)
  retire(auditor, engagement, campaign)
  correct(auditor, engagement, campaign)
  names: List<Text> = ["progress", "replay", "curve", "strategies", "branches", "advice"]
  reports = names.map(name => read(auditor, engagement, campaign, name))
  progress = json.decode<Progress>(reports[0])
  if progress.branches != branch_count + branches_per_batch { panic("a branch is lost") }
  if progress.more_executions != longest_odds { panic("the forecast ignores the correction") }

  check_replay_set(json.decode<ReplaySet>(reports[1]), saved)

  _ = exec.stop(server, :kill, 0s)
  server = start()
  if names.map(name => read(auditor, engagement, campaign, name)) != reports {
    panic("a report changed in the restart")
  }

  // On Windows, :term is a kill.
  stopped = exec.stop(server, :term, 10s)
  if stopped is not :exited(0) and Process.system() is not :windows {
    panic("the server didn't stop cleanly")
  }
}
