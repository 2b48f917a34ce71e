import server/scenarios
import ./main
import ./scenes { Run, edit_data, start_audit, upgrade }

with scenarios

// The campaign is exhausted, but only because "random" is cheap to run.
fn with_three_strategies(scene: fn(Run)) {
  scenarios.run(main.main, other_programs: edit_data, () => {
    audit = start_audit("ann")
    run = Run { audit, worker: audit.add_worker(), path: audit.add_campaign("v1", 100) }
    _ = run.post("1", 1_000, `{"a":1000,"b":30}`, "guided", cpu_ms: 500)
    _ = run.post("2", 50_000, `{"a":50000}`, "random", cpu_ms: 100)
    _ = run.post("3", 10, `{"a":10}`, "trial", cpu_ms: 5)
    scene(run)
  })
}

test "a cheap strategy doesn't hide a productive one, even in a campaign from before the upgrade" {
  with_three_strategies(run => {
    if each(false, true) { upgrade() }
    expect run.outlook() == "exhausted (50010, 0, 0)"
    expect run.advice() == `keep_running "guided"`
    expect run.prospects() == [
      "guided discovering (0, 300, 150)",
      "random exhausted (50000, 0, 0)",
      "trial discovering (10, 290, 145)",
    ]
  })
}

test "the strategy with the shortest quiet run is next, and in a tie the first listed" {
  with_three_strategies(run => {
    _ = run.post("4", 10, `{"a":10}`, "guided")
    expect run.advice() == `keep_running "guided"`
    _ = run.post("5", each(1, 290), `{"a":290}`, "guided")
    expect run.advice() == `keep_running "trial"`
  })
}

test "reaching a branch that another strategy found isn't a find" {
  with_three_strategies(run => {
    _ = run.post("4", 10, `{"a":10,"b":1}`, "trial", cpu_ms: 5)
    if each(false, true) { upgrade() }
    expect run.prospects()[2] == "trial discovering (20, 280, 140)"
  })
}

test "the advice is for auditors, as the comparison is" {
  with_three_strategies(run => {
    (cy, _) = run.audit.add_person("cy", "client")
    for (caller, status) in [(cy, 403), (start_audit("bo").auditor, 404), (run.worker, 401)] {
      refusal = caller.get("{run.path}/strategies").body
      reply = caller.get("{run.path}/advice")
      expect reply.status() == status and reply.body == refusal
    }
  })
}
