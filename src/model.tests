// Sends generated requests to campaigns, and compares every reply and report with a plain model
// that keeps the batches and works everything out again. The model uses none of the server's code.
import json
import server/scenarios
import ./campaigns { leave_room, upgrade }
import ./scenes { Run, outlook, with_run }

with scenarios

const stop_at_one_in = 2
const all_branches: List<Size> = [0, 1, 2, 3]

type Small = Int where 0 <= it <= 3
type Odds = Int where 1 <= it <= 4
type Build = v1 | v2
type Strategy = random | guided

// What a worker ran. Branches are named by their positions in `hits`.
data Work { strategy: Strategy, executions: Small, cpu_ms: Small, hits: [Small; 4] }

fn Work.seen(self, branch: Size) -> Int { min(@hits[branch], @executions) }
fn Work.effort(self) -> Int { min(@executions, @hits.sum()) }

// The branches of each input, by its id.
type Inputs = Map<Text, List<Size>>

data Batch { id: Int, build: Build, work: Work, inputs: Inputs = Map() }

// Returns the ids of its faulty inputs, in order.
fn Batch.faulty(self, saved: Inputs) -> List<Text> {
  @inputs.filter_map((id, reached) => {
    is_faulty = reached.is_empty()
      or reached.any(branch => @work.seen(branch) == 0)
      or (saved.get(id) is some(earlier) and earlier != reached)
    if is_faulty { copy id } else { none }
  })
}

// Returns the reply's body, or just the code of a conflict.
fn post(run: Run, batch: Batch) -> Text {
  var inputs = json.object()
  for input in batch.inputs.entry_list().reversed() {
    inputs = inputs.put(input.key, input.value.map(branch => "{branch}"))
  }

  Work { strategy, executions, cpu_ms, hits } = batch.work
  reply = run.post(
    "{batch.id}",
    executions,
    json.encode(Map.of(all_branches, branch => ("{branch}", hits[branch]))),
    strategy.name,
    inputs.finish(),
    batch.build.name,
    cpu_ms,
  )
  if reply.status() == 409 { reply.text_at("error") } else { reply.body }
}

// How many branches a campaign's inputs may list, until they reach the usual limit of five million,
// or if they start past that, the limit of six million for finds.
data Room { left: Size, is_past_usual: Bool }

fn Room.usual(self) -> Int {
  if @is_past_usual { @left - 1_000_000 } else { @left }
}

fn Room.for_finds(self) -> Int { @usual() + 1_000_000 }

// All that the model knows of one campaign.
data Model {
  build: Build = :v1,
  odds: Odds = stop_at_one_in,
  room: Room = Room { left: 5_000_000, is_past_usual: false },
  merged: List<Batch> = [],
  old_count: Size = 0,  // how many of those were merged before the upgrade
  retired: Set<Strategy> = Set(),
}

fn Model.works(self) -> List<Work> { @merged.map(batch => batch.work) }

// Returns what `post` should.
fn Model.record(edit self, batch: Batch) -> Text {
  if batch.build != @build { return "wrong_build" }
  if @merged.find_where(earlier => earlier.id == batch.id) is some(at) {
    return if @merged[at] == batch { @receipt("duplicate", at) } else { "batch_conflict" }
  }

  if batch.work.effort() == 0 { return `{"outcome":"idle"}` }
  @merged.push(batch)
  if ends_in_find(@works()) { _ = @retired.swap_remove(batch.work.strategy) }
  @receipt("merged", @merged.size - 1)
}

// Returns the reply's status.
fn Model.set_retired(edit self, strategy: Strategy, is_retired: Bool) -> Int {
  if not @works().any(work => work.strategy == strategy) { return 404 }
  if is_retired { @retired.add(strategy) } else { _ = @retired.swap_remove(strategy) }
  200
}

// Returns the reply's status.
fn Model.correct(edit self, odds: Odds?, build: Build?) -> Int {
  if not @merged.is_empty() and (build else @build) != @build { return 409 }
  @odds = odds else @odds
  @build = build else @build
  200
}

// Returns the reply to the merged batch at this position.
fn Model.receipt(self, outcome: Str, at: Size) -> Text {
  var reply = json.object().put("outcome", outcome).put("inputs_saved", @saved_all_of(at))
  faulty = @faulty_in(at)
  if outcome == "merged" and not faulty.is_empty() { reply = reply.put("faulty_inputs", faulty) }
  reply.finish()
}

fn Model.faulty_in(self, at: Size) -> List<Text> { @merged[at].faulty(@saved_after(at)) }

fn Model.saved_all_of(self, at: Size) -> Bool {
  saved = @saved_after(at + 1)
  @faulty_in(at).is_empty() and @merged[at].inputs.all((id, _) => saved.has(id))
}

// Returns what the first `count` batches saved. Each one's inputs that aren't faulty are saved if
// they all fit. Otherwise those that reach a branch that no earlier batch hit are saved, if they
// all fit in the room for finds.
fn Model.saved_after(self, count: Size) -> Inputs {
  works = @works()
  var saved: Inputs = Map()
  for at, batch in @merged[..count] {
    var with_all = copy saved, with_finds = copy saved
    for id, reached in batch.inputs {
      if batch.faulty(saved).has(id) { continue }
      with_all[id] = reached
      if reached.any(branch => hits_in(works[..at], branch) == 0) { with_finds[id] = reached }
    }

    if with_all.values().sum(reached => reached.size) <= @room.usual() {
      saved = with_all
    } else if with_finds.values().sum(reached => reached.size) <= @room.for_finds() {
      saved = with_finds
    }
  }

  saved
}

// Returns the quiet executions of the work that `is_own` picks.
fn Model.quiet(self, is_own: fn(Work) -> Bool) -> Int {
  works = @works()
  var at_last_find = 0
  for at, work in works {
    if not is_own(work) or not ends_in_find(works[..at + 1]) { continue }
    so_far = works[..at + 1].filter(is_own)
    at_last_find = if at < @old_count {
      min(effort_in(so_far), confirmed_in(works[..@old_count].filter(is_own)))
    } else {
      confirmed_in(so_far)
    }
  }

  confirmed_in(works.filter(is_own)) - at_last_find
}

fn hits_in(works: [Work], branch: Size) -> Int { works.sum(work => work.seen(branch)) }

fn found_in(works: [Work]) -> List<Size> {
  all_branches.filter(branch => hits_in(works, branch) > 0)
}

fn effort_in(works: [Work]) -> Int { works.sum(work => work.effort()) }
fn confirmed_in(works: [Work]) -> Int { all_branches.map(at => hits_in(works, at)).max() else 0 }
fn cpu_in(works: [Work]) -> Int { works.sum(work => work.cpu_ms) }

fn ends_in_find(works: [Work]) -> Bool {
  found_in(works).size > found_in(works[..works.size - 1]).size
}

// Returns how many branches the batches had found by the time that they'd spent `budget`, as JSON.
fn found_within(works: [Work], budget: Int, spent: fn([Work]) -> Int) -> Text {
  if spent(works) < budget { return "null" }
  var size = works.size
  while spent(works[..size]) > budget { size -= 1 }
  "{found_in(works[..size]).size}"
}

// Returns the chance of new coverage, as JSON.
fn chance(seen_once: Int, confirmed: Int) -> Text {
  if confirmed == 0 { "null" } else { json.encode(min(F64(seen_once) / F64(confirmed), 1.0)) }
}

fn verdict(seen_once: Int, confirmed: Int, quiet: Int, odds: Int) -> Text {
  if quiet < 3 * odds { return "discovering" }
  if (seen_once + 1) * odds <= confirmed { "exhausted" } else { "discovering" }
}

fn expected_outlook(works: [Work], seen_once: Int, quiet: Int, odds: Int) -> Text {
  if works.is_empty() { return "not_started (0, null, null)" }
  confirmed = confirmed_in(works)
  var more = 0, more_ms = 0
  while verdict(seen_once, confirmed + more, quiet + more, odds) != "exhausted" { more += 1 }
  while more_ms * confirmed < more * cpu_in(works) { more_ms += 1 }
  "{verdict(seen_once, confirmed, quiet, odds)} ({quiet}, {more}, {more_ms})"
}

fn Model.expect_progress(self, run: Run) {
  (progress, works) = (run.get("/progress"), @works())
  seen_once = all_branches.count(branch => hits_in(works, branch) == 1)
  expect progress.int_at("executions") == effort_in(works)
  expect progress.int_at("confirmed_executions") == confirmed_in(works)
  expect progress.int_at("cpu_ms") == cpu_in(works)
  expect progress.int_at("branches") == found_in(works).size
  expect progress.int_at("seen_once") == seen_once
  expect progress.json_at("chance_of_new") == chance(seen_once, confirmed_in(works))
  expect outlook(progress) == expected_outlook(works, seen_once, @quiet(_ => true), @odds)
}

fn Model.expect_advice(self, run: Run) {
  works = @works()
  rare = all_branches.filter(branch => hits_in(works, branch) == 1)
  var prospects = List<Text>(), next: (Text, Int)? = none
  for strategy, own in works.group_by(work => work.strategy) {
    (name, is_retired) = (strategy.name, @retired.has(strategy))
    quiet = @quiet(work => work.strategy == strategy)
    expected = expected_outlook(own, rare.count(branch => hits_in(own, branch) == 1), quiet, @odds)
    prospects.push(if is_retired { "{name} retired {expected}" } else { "{name} {expected}" })
    if is_retired or expected.starts_with("exhausted") { continue }
    if next is some((_, fewest)) and fewest <= quiet { continue }
    next = (name, quiet)
  }

  overall = expected_outlook(works, rare.size, @quiet(_ => true), @odds)
  expect run.prospects() == prospects
  expect run.advice() == match next {
    some((name, _)) => "keep_running \"{name}\""
    none => if overall.starts_with("exhausted") { "stop null" } else { "keep_running null" }
  }
}

// Reads the list in pages of two.
fn Model.expect_branches(self, run: Run) {
  works = @works()
  var listed = List<(Text, Int)>(), cursor = ""
  loop {
    page = run.get("/branches?limit=2&from={cursor}")
    for at in 0..page.int_at("items.size") {
      listed.push((page.text_at("items.{at}.name"), page.int_at("items.{at}.hits")))
    }

    if page.json_at("next") == "null" { break }
    cursor = page.text_at("next")
  }

  expect listed == found_in(works).map(branch => ("{branch}", hits_in(works, branch)))
}

fn expect_curve(run: Run, path: Str, works: [Work]) {
  var points = List<Text>()
  for size in 0..=works.size {
    (so_far, found) = (works[..size], found_in(works[..size]).size)
    if size == 0 or size == works.size or found > found_in(works[..size - 1]).size {
      points.push(
        json.object()
          .put("executions", effort_in(so_far))
          .put("cpu_ms", cpu_in(so_far))
          .put("branches", found)
          .finish()
      )
    }
  }

  expect run.get(path).json_at("points") == "[{points.join(",")}]"
}

type Amount = Int where 1 <= it <= 8
data Asked { executions: Amount? = none, cpu_ms: Amount? = none }

fn Model.expect_comparison(self, run: Run, asked: Asked) {
  var query = List<Text>()
  if asked.executions is some(amount) { query.push("executions={amount}") }
  if asked.cpu_ms is some(amount) { query.push("cpu_ms={amount}") }
  reply = run.get("/strategies?{query.join("&")}")

  groups = @works().group_by(work => work.strategy)
  executions = asked.executions else groups.values().map(group => effort_in(group)).min() else 0
  cpu_ms = asked.cpu_ms else groups.values().map(group => cpu_in(group)).min() else 0
  expect reply.int_at("common_effort.executions") == executions
  expect reply.int_at("common_effort.cpu_ms") == cpu_ms
  expect reply.int_at("strategies.size") == groups.size
  for at, strategy in groups.keys() {
    (own, others) = (groups[strategy], @works().filter(work => work.strategy != strategy))
    exclusive = found_in(own).filter(branch => hits_in(others, branch) == 0)
    seen_once = exclusive.count(branch => hits_in(own, branch) == 1)
    expect reply.text_at("strategies.{at}.name") == strategy.name
    expect reply.int_at("strategies.{at}.executions") == effort_in(own)
    expect reply.int_at("strategies.{at}.confirmed_executions") == confirmed_in(own)
    expect reply.int_at("strategies.{at}.cpu_ms") == cpu_in(own)
    expect reply.int_at("strategies.{at}.branches") == found_in(own).size
    expect reply.int_at("strategies.{at}.exclusive_branches") == exclusive.size
    expect reply.int_at("strategies.{at}.seen_once") == seen_once
    expect reply.json_at("strategies.{at}.chance_of_new") == chance(seen_once, confirmed_in(own))
    expect reply.json_at("strategies.{at}.branches_at_common_executions")
      == found_within(own, executions, effort_in)
    expect reply.json_at("strategies.{at}.branches_at_common_cpu_ms")
      == found_within(own, cpu_ms, cpu_in)
    expect_curve(run, "/strategies/{strategy.name}/curve", own)
  }
}

fn reached_by(ids: [Text], saved: Map<Text, List<Size>>) -> Set<Size> {
  Set.of(ids.flat_map(id => saved[id]))
}

fn Model.expect_replay(self, run: Run) {
  (reply, saved) = (run.get("/replay"), @saved_after(@merged.size))
  ids = List.filled_by(reply.int_at("inputs.size"), at => reply.text_at("inputs.{at}.id"))
  everything = reached_by(saved.keys(), saved)
  expect reached_by(ids, saved) == everything
  for at in 0..ids.size {
    expect reached_by(ids[..at] + ids[at + 1..], saved) != everything
  }

  for at, id in ids {
    expect reply.int_at("inputs.{at}.branches") == saved[id].size
  }

  expect reply.int_at("saved_inputs") == saved.size and reply.int_at("branches") == everything.size
  expect reply.int_at("branches_without_input") == found_in(@works()).size - everything.size
  expect reply.int_at("batches_with_unsaved_inputs")
    == List.filled_by(@merged.size, at => @saved_all_of(at)).count(fit => not fit)
}

type Id = Int where 0 <= it <= 11

// What's drawn to make a batch for one of two campaigns. Inputs are named by their positions, and
// `inputs` says which branches each reaches.
data Draft {
  id: Id,
  to_second: Bool,
  mix_up: Small,  // At 3, its build isn't the campaign's.
  work: Work,
  inputs: [[Bool; 4]?; 4],
  is_careless: Bool,
}

// Unless the worker is careless, this leaves out the branches that it didn't hit, and the inputs
// that then have none.
fn Draft.batch_for(self, build: Build) -> Batch {
  var inputs: Inputs = Map()
  for id, input in @inputs {
    reaches = input else continue
    reached =
      all_branches.filter(branch => reaches[branch] and (@is_careless or @work.seen(branch) > 0))
    if @is_careless or not reached.is_empty() { inputs["input-{id}"] = reached }
  }

  other: Build = if build is :v1 { :v2 } else { :v1 }
  Batch { id: @id, build: if @mix_up == 3 { other } else { build }, work: @work, inputs }
}

// A campaign's four inputs can't list more than 16 branches.
type Listed = Int where 0 <= it <= 16

test "every report agrees with a plain model" (
  drafts: List<Draft>,
  second_build: Build,
  left: Listed,
  is_past_usual: Bool,
  asked: Asked,
) {
  with_run(stop_at_one_in, first => {
    runs = [first, first.start_another(second_build.name, stop_at_one_in)]
    leave_room(if is_past_usual { :for_finds } else { :usual }, left)
    room = Room { left, is_past_usual }
    var models = [Model { room }, Model { build: second_build, room }]

    // The first two are sent again at the end, as retries.
    for draft in drafts + drafts.first_items(2) {
      at = if draft.to_second { 1 } else { 0 }
      batch = draft.batch_for(models[at].build)
      expect post(runs[at], batch) == models[at].record(batch)
    }

    for at, run in runs {
      model = models[at]
      model.expect_progress(run)
      model.expect_branches(run)
      expect_curve(run, "/curve", model.works())
      model.expect_comparison(run, Asked {})
      model.expect_comparison(run, asked)
      model.expect_advice(run)
      model.expect_replay(run)
    }
  })
}

// Posts the work as a new batch, with nothing that could have it refused.
fn post_work(run: Run, edit model: Model, work: Work) {
  batch = Batch { id: model.merged.size, build: model.build, work }
  expect post(run, batch) == model.record(batch)
}

type Step =
  | post(Work)
  | set_retired(strategy: Strategy, is_retired: Bool)
  | correct(odds: Odds?, build: Build?)

// The test above merges too few batches into one campaign for many long quiet runs.
test "quiet runs, retirements and corrections agree with the model at each step after an upgrade" (
  earlier: [Work?; 3],
  later: List<Step>,
) {
  with_run(stop_at_one_in, run => {
    var model = Model {}
    for work in earlier { post_work(run, edit model, work else continue) }

    upgrade()
    model.old_count = model.merged.size
    model.expect_progress(run)
    model.expect_advice(run)

    for step in later {
      match step {
        :post(work) => post_work(run, edit model, work)
        :set_retired(strategy, is_retired) => {
          reply = run.set_retired(strategy.name, is_retired)
          expect reply.status() == model.set_retired(strategy, is_retired)
        }
        :correct(odds, build) => {
          var body = json.object()
          if odds is some(sent) { body = body.put("stop_at_one_in", sent) }
          if build is some(sent) { body = body.put("build", sent.name) }
          expect run.correct(body.finish()).status() == model.correct(odds, build)
        }
      }

      model.expect_progress(run)
      model.expect_advice(run)
    }
  })
}
