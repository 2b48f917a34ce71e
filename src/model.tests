// Sends generated batches to two campaigns, and compares every report with a plain model that keeps
// the batches and works everything out again. The model uses none of the server's code.
import json
import server/scenarios
import ./campaigns { leave_room, upgrade }
import ./scenes { Run, outlook, with_run }

type Small = Int where 0 <= it <= 3
type Id = Int where 0 <= it <= 11

// A campaign's four inputs can't list more than 16 branches.
type Listed = Int where 0 <= it <= 16

// How many more branches a campaign's inputs may list, until they reach the usual limit of five
// million, or if they're past that, the limit of six million for finds.
data Room { left: Listed, is_past_usual: Bool }

fn Room.usual(self) -> Int {
  if @is_past_usual { @left - 1_000_000 } else { @left }
}

fn Room.for_finds(self) -> Int { @usual() + 1_000_000 }

// Branches and inputs are named by their positions, and `inputs` says which branches each reaches.
data Sent {
  id: Id,
  to_second: Bool,
  mix_up: Small,  // At 3, its build isn't the campaign's.
  guided: Bool,
  executions: Small,
  cpu_ms: Small,
  hits: [Small; 4],
  inputs: [[Bool; 4]?; 4],
  is_careless: Bool,
}

fn strategy_name(guided: Bool) -> Text {
  if guided { "guided" } else { "random" }
}

fn Sent.strategy(self) -> Text { strategy_name(@guided) }

fn Sent.is_misdirected(self) -> Bool { @mix_up == 3 }

fn Sent.build(self, second_build: Str) -> Text {
  is_for_v2 = @to_second and second_build == "v2"
  if is_for_v2 != @is_misdirected() { "v2" } else { "v1" }
}

fn Sent.seen(self, branch: Size) -> Int { min(@hits[branch], @executions) }
fn Sent.effort(self) -> Int { min(@executions, @hits.sum()) }

// Returns its inputs' ids and branches. Unless its worker is careless, that leaves out the branches
// that it didn't hit, and the inputs that then have none.
fn Sent.listed(self) -> Map<Text, List<Size>> {
  var listed = Map<Text, List<Size>>()
  for id, input in @inputs {
    reaches = input else continue
    reached = all_branches.filter(branch => reaches[branch] and (@is_careless or @seen(branch) > 0))
    if @is_careless or not reached.is_empty() { listed["input-{id}"] = reached }
  }

  listed
}

// Returns the ids of its faulty inputs, in order.
fn Sent.faulty(self, saved: Map<Text, List<Size>>) -> List<Text> {
  @listed().filter_map((id, reached) => {
    is_faulty = reached.is_empty()
      or reached.any(branch => @seen(branch) == 0)
      or (saved.get(id) is some(earlier) and earlier != reached)
    if is_faulty { copy id } else { none }
  })
}

const stop_at_one_in = 2
const all_branches: List<Size> = [0, 1, 2, 3]

fn Sent.hits_json(self) -> Text {
  json.encode(Map.of(all_branches, branch => ("{branch}", @hits[branch])))
}

fn post(run: Run, sent: Sent, second_build: Str) -> Text {
  var inputs = json.object()
  for input in sent.listed().entry_list().reversed() {
    inputs = inputs.put(input.key, input.value.map(branch => "{branch}"))
  }

  reply = run.post(
    "{sent.id}",
    sent.executions,
    sent.hits_json(),
    sent.strategy(),
    inputs.finish(),
    sent.build(second_build),
    sent.cpu_ms,
  )
  if reply.status() == 409 { reply.text_at("error") } else { reply.body }
}

fn faulty_in_last(merged: [Sent], room: Room) -> List<Text> {
  merged[merged.size - 1].faulty(saved_in(merged[..merged.size - 1], room))
}

// Returns whether the last of these batches had all of its inputs saved.
fn saved_last(merged: [Sent], room: Room) -> Bool {
  saved = saved_in(merged, room)
  faulty_in_last(merged, room).is_empty()
    and merged[merged.size - 1].listed().all((id, _) => saved.has(id))
}

// Returns the reply to the last of these batches.
fn receipt(outcome: Str, merged: [Sent], room: Room) -> Text {
  var reply = json.object().put("outcome", outcome).put("inputs_saved", saved_last(merged, room))
  faulty = faulty_in_last(merged, room)
  if outcome == "merged" and not faulty.is_empty() { reply = reply.put("faulty_inputs", faulty) }
  reply.finish()
}

fn expected_outcome(merged: [Sent], room: Room, sent: Sent) -> Text {
  if sent.is_misdirected() { return "wrong_build" }
  if merged.find_where(earlier => earlier.id == sent.id) is some(at) {
    earlier = merged[at]
    is_same = Sent {
      ..earlier,
      mix_up: sent.mix_up,
      inputs: sent.inputs,
      is_careless: sent.is_careless,
    } == sent and earlier.listed() == sent.listed()

    return if is_same { receipt("duplicate", merged[..at + 1], room) } else { "batch_conflict" }
  }

  if sent.effort() == 0 { return `{"outcome":"idle"}` }
  receipt("merged", merged + [sent], room)
}

// Each batch's inputs that aren't faulty are saved if they all fit. Otherwise those that reach a
// branch that no earlier batch hit are saved, if they all fit in the room for finds.
fn saved_in(merged: [Sent], room: Room) -> Map<Text, List<Size>> {
  var saved = Map<Text, List<Size>>()
  for at, sent in merged {
    var with_all = copy saved, with_finds = copy saved
    for id, reached in sent.listed() {
      if sent.faulty(saved).has(id) { continue }
      with_all[id] = reached
      if reached.any(branch => hits_in(merged[..at], branch) == 0) { with_finds[id] = reached }
    }

    if with_all.values().sum(reached => reached.size) <= room.usual() {
      saved = with_all
    } else if with_finds.values().sum(reached => reached.size) <= room.for_finds() {
      saved = with_finds
    }
  }

  saved
}

fn hits_in(merged: [Sent], branch: Size) -> Int { merged.sum(sent => sent.seen(branch)) }

fn found_in(merged: [Sent]) -> List<Size> {
  all_branches.filter(branch => hits_in(merged, branch) > 0)
}

fn effort_in(merged: [Sent]) -> Int { merged.sum(sent => sent.effort()) }
fn confirmed_in(merged: [Sent]) -> Int { all_branches.map(at => hits_in(merged, at)).max() else 0 }
fn cpu_in(merged: [Sent]) -> Int { merged.sum(sent => sent.cpu_ms) }

fn ends_in_find(merged: [Sent]) -> Bool {
  found_in(merged).size > found_in(merged[..merged.size - 1]).size
}

// Returns the quiet executions of the batches that `is_own` picks. The first `old_count` of all the
// batches were merged before the upgrade.
fn quiet_in(merged: [Sent], old_count: Size, is_own: fn(Sent) -> Bool) -> Int {
  var at_last_find = 0
  for at, sent in merged {
    if not is_own(sent) or not ends_in_find(merged[..at + 1]) { continue }
    so_far = merged[..at + 1].filter(is_own)
    at_last_find = if at < old_count {
      min(effort_in(so_far), confirmed_in(merged[..old_count].filter(is_own)))
    } else {
      confirmed_in(so_far)
    }
  }

  confirmed_in(merged.filter(is_own)) - at_last_find
}

fn expect_curve(run: Run, path: Str, merged: [Sent]) {
  var points = List<Text>()
  for size in 0..=merged.size {
    (so_far, found) = (merged[..size], found_in(merged[..size]).size)
    if size == 0 or size == merged.size or found > found_in(merged[..size - 1]).size {
      points.push(
        json.object()
          .put("executions", effort_in(so_far))
          .put("cpu_ms", cpu_in(so_far))
          .put("branches", found)
          .finish()
      )
    }
  }

  expect run.get(path).json_at("points") == "[{points.join(",")}]"
}

// Returns the chance of new coverage, as JSON.
fn chance(seen_once: Int, executions: Int) -> Text {
  if executions == 0 { "null" } else { json.encode(min(F64(seen_once) / F64(executions), 1.0)) }
}

fn verdict(seen_once: Int, executions: Int, quiet: Int, odds: Int) -> Text {
  if quiet < 3 * odds { return "discovering" }
  if (seen_once + 1) * odds <= executions { "exhausted" } else { "discovering" }
}

fn expected_outlook(merged: [Sent], seen_once: Int, quiet: Int, odds: Int) -> Text {
  if merged.is_empty() { return "not_started (0, null, null)" }
  confirmed = confirmed_in(merged)
  var more = 0, more_ms = 0
  while verdict(seen_once, confirmed + more, quiet + more, odds) != "exhausted" { more += 1 }
  while more_ms * confirmed < more * cpu_in(merged) { more_ms += 1 }
  "{verdict(seen_once, confirmed, quiet, odds)} ({quiet}, {more}, {more_ms})"
}

fn expect_progress(run: Run, merged: [Sent], old_count: Size = 0, odds: Int = stop_at_one_in) {
  progress = run.get("/progress")
  seen_once = all_branches.count(branch => hits_in(merged, branch) == 1)
  expect progress.int_at("executions") == effort_in(merged)
  expect progress.int_at("confirmed_executions") == confirmed_in(merged)
  expect progress.int_at("cpu_ms") == cpu_in(merged)
  expect progress.int_at("branches") == found_in(merged).size
  expect progress.int_at("seen_once") == seen_once
  expect progress.json_at("chance_of_new") == chance(seen_once, confirmed_in(merged))
  expect outlook(progress)
    == expected_outlook(merged, seen_once, quiet_in(merged, old_count, _ => true), odds)
}

// Reads the list in pages of two.
fn expect_branches(run: Run, merged: [Sent]) {
  var listed = List<(Text, Int)>(), cursor = ""
  loop {
    page = run.get("/branches?limit=2&from={cursor}")
    for at in 0..page.int_at("items.size") {
      listed.push((page.text_at("items.{at}.name"), page.int_at("items.{at}.hits")))
    }

    if page.json_at("next") == "null" { break }
    cursor = page.text_at("next")
  }

  expect listed == found_in(merged).map(branch => ("{branch}", hits_in(merged, branch)))
}

// Returns how many branches the batches had found by the time that they'd spent `budget`, as JSON.
fn found_within(merged: [Sent], budget: Int, spent: fn([Sent]) -> Int) -> Text {
  if spent(merged) < budget { return "null" }
  var size = merged.size
  while spent(merged[..size]) > budget { size -= 1 }
  "{found_in(merged[..size]).size}"
}

type Amount = Int where 1 <= it <= 8
data Asked { executions: Amount? = none, cpu_ms: Amount? = none }

fn expect_comparison(run: Run, merged: [Sent], asked: Asked) {
  var query = List<Text>()
  if asked.executions is some(amount) { query.push("executions={amount}") }
  if asked.cpu_ms is some(amount) { query.push("cpu_ms={amount}") }
  reply = run.get("/strategies?{query.join("&")}")

  groups = merged.group_by(sent => sent.strategy())
  executions = asked.executions else groups.values().map(group => effort_in(group)).min() else 0
  cpu_ms = asked.cpu_ms else groups.values().map(group => cpu_in(group)).min() else 0
  expect reply.int_at("common_effort.executions") == executions
  expect reply.int_at("common_effort.cpu_ms") == cpu_ms
  expect reply.int_at("strategies.size") == groups.size
  for at, name in groups.keys() {
    (own, others) = (groups[name], merged.filter(sent => sent.strategy() != name))
    exclusive = found_in(own).filter(branch => hits_in(others, branch) == 0)
    seen_once = exclusive.count(branch => hits_in(own, branch) == 1)
    expect reply.text_at("strategies.{at}.name") == name
    expect reply.int_at("strategies.{at}.executions") == effort_in(own)
    expect reply.int_at("strategies.{at}.confirmed_executions") == confirmed_in(own)
    expect reply.int_at("strategies.{at}.cpu_ms") == cpu_in(own)
    expect reply.int_at("strategies.{at}.branches") == found_in(own).size
    expect reply.int_at("strategies.{at}.exclusive_branches") == exclusive.size
    expect reply.int_at("strategies.{at}.seen_once") == seen_once
    expect reply.json_at("strategies.{at}.chance_of_new") == chance(seen_once, confirmed_in(own))
    expect reply.json_at("strategies.{at}.branches_at_common_executions")
      == found_within(own, executions, effort_in)
    expect reply.json_at("strategies.{at}.branches_at_common_cpu_ms")
      == found_within(own, cpu_ms, cpu_in)
    expect_curve(run, "/strategies/{name}/curve", own)
  }
}

fn expect_advice(
  run: Run,
  merged: [Sent],
  old_count: Size = 0,
  retired: Set<Text> = Set(),
  odds: Int = stop_at_one_in,
) {
  rare = all_branches.filter(branch => hits_in(merged, branch) == 1)
  var prospects = List<Text>(), next: (Text, Int)? = none
  for name, own in merged.group_by(sent => sent.strategy()) {
    quiet = quiet_in(merged, old_count, sent => sent.strategy() == name)
    expected = expected_outlook(own, rare.count(branch => hits_in(own, branch) == 1), quiet, odds)
    prospects.push(
      if retired.has(name) { "{name} retired {expected}" } else { "{name} {expected}" }
    )
    if retired.has(name) or expected.starts_with("exhausted") { continue }
    if next is some((_, fewest)) and fewest <= quiet { continue }
    next = (name, quiet)
  }

  overall = expected_outlook(merged, rare.size, quiet_in(merged, old_count, _ => true), odds)
  expect run.prospects() == prospects
  expect run.advice() == match next {
    some((name, _)) => "keep_running \"{name}\""
    none => if overall.starts_with("exhausted") { "stop null" } else { "keep_running null" }
  }
}

fn reached_by(ids: [Text], saved: Map<Text, List<Size>>) -> Set<Size> {
  Set.of(ids.flat_map(id => saved[id]))
}

fn expect_replay(run: Run, merged: [Sent], room: Room) {
  (reply, saved) = (run.get("/replay"), saved_in(merged, room))
  ids = List.filled_by(reply.int_at("inputs.size"), at => reply.text_at("inputs.{at}.id"))
  everything = reached_by(saved.keys(), saved)
  expect reached_by(ids, saved) == everything
  for at in 0..ids.size {
    expect reached_by(ids[..at] + ids[at + 1..], saved) != everything
  }

  for at, id in ids {
    expect reply.int_at("inputs.{at}.branches") == saved[id].size
  }

  expect reply.int_at("saved_inputs") == saved.size and reply.int_at("branches") == everything.size
  expect reply.int_at("branches_without_input") == found_in(merged).size - everything.size
  expect reply.int_at("batches_with_unsaved_inputs")
    == List.filled_by(merged.size, at => saved_last(merged[..at + 1], room)).count(fit => not fit)
}

test "every report agrees with a plain model" (
  batches: List<Sent>,
  share_a_build: Bool,
  room: Room,
  asked: Asked,
) with scenarios {
  second_build = if share_a_build { "v1" } else { "v2" }
  with_run(stop_at_one_in, first => {
    runs = [first, first.start_another(second_build, stop_at_one_in)]
    leave_room(if room.is_past_usual { :for_finds } else { :usual }, room.left)
    var merged: [List<Sent>; 2] = [[], []]

    // The first two are sent again at the end, as retries.
    for sent in batches + batches.first_items(2) {
      at = if sent.to_second { 1 } else { 0 }
      outcome = expected_outcome(merged[at], room, sent)
      expect post(runs[at], sent, second_build) == outcome
      if outcome.contains("merged") { merged[at].push(sent) }
    }

    for at, run in runs {
      expect_progress(run, merged[at])
      expect_branches(run, merged[at])
      expect_curve(run, "/curve", merged[at])
      expect_comparison(run, merged[at], Asked {})
      expect_comparison(run, merged[at], asked)
      expect_advice(run, merged[at])
      expect_replay(run, merged[at], room)
    }
  })
}

// A new batch for the first campaign, with nothing that could have it refused.
data Work { guided: Bool, executions: Small, cpu_ms: Small, hits: [Small; 4] }

fn post_work(run: Run, work: Work, edit merged: List<Sent>, build: Str = "v1") {
  Work { guided, executions, cpu_ms, hits } = work
  sent = Sent {
    id: 0,
    to_second: false,
    mix_up: 0,
    guided,
    executions,
    cpu_ms,
    hits,
    inputs: [none; 4],
    is_careless: false,
  }

  _ = run.post(
    "{merged.size}",
    executions,
    sent.hits_json(),
    sent.strategy(),
    build: build,
    cpu_ms: cpu_ms,
  )
  if sent.effort() > 0 { merged.push(sent) }
}

type Odds = Int where 1 <= it <= 4
type Build = v1 | v2

type Step =
  | post(Work)
  | set_retired(guided: Bool, is_retired: Bool)
  | correct(odds: Odds?, build: Build?)

// The test above merges too few batches into one campaign for many long quiet runs.
test "quiet runs, retirements and corrections agree with the model at each step after an upgrade" (
  earlier: [Work?; 3],
  later: List<Step>,
) with scenarios {
  with_run(stop_at_one_in, run => {
    var merged = List<Sent>()
    for work in earlier { post_work(run, work else continue, edit merged) }

    upgrade()
    old_count = merged.size
    expect_progress(run, merged, old_count)
    expect_advice(run, merged, old_count)

    var retired = Set<Text>(), odds = stop_at_one_in, build = Build.v1
    for step in later {
      match step {
        :post(work) => {
          found = found_in(merged)
          post_work(run, work, edit merged, build.name)
          if found_in(merged) != found { _ = retired.swap_remove(strategy_name(work.guided)) }
        }
        :set_retired(guided, is_retired) => {
          (name, exists) = (strategy_name(guided), merged.any(sent => sent.guided == guided))
          expect run.set_retired(name, is_retired).status() == if exists { 200 } else { 404 }
          if exists and is_retired { retired.add(name) } else { _ = retired.swap_remove(name) }
        }
        :correct(new_odds, new_build) => {
          var body = json.object()
          if new_odds is some(sent) { body = body.put("stop_at_one_in", sent) }
          if new_build is some(sent) { body = body.put("build", sent.name) }
          mixes_builds = not merged.is_empty() and (new_build else build) != build
          expect run.correct(body.finish()).status() == if mixes_builds { 409 } else { 200 }
          if not mixes_builds {
            odds = new_odds else odds
            build = new_build else build
          }
        }
      }

      expect_progress(run, merged, old_count, odds)
      expect_advice(run, merged, old_count, retired, odds)
    }
  })
}
