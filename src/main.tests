// These tests find every route by themselves, and call it as every kind of caller.
import json
import server/access_test { Customer }
import server/request_search
import server/scenarios
import ./scenes { renew_password, start_run, with_server }

fn set_up_customer(name: Str) -> Customer {
  run = start_run(name)
  audit = run.audit
  client = renew_password(audit.add_person("{name}-client", "client").0)
  (spare, spare_path) = audit.add_person("{name}-spare", "auditor")
  _ = run.correct(json.object().put("name", "{name}'s corrected campaign").finish())
  branches = ["{name}-branch", "{name}-other-branch"]
  hits = json.object().put(branches[0], 1).put(branches[1], 2).finish()
  inputs = json.object().put("{name}-input", branches).put("{name}-other-input", branches).finish()
  cpu_ms = 100_000_000 + name.bytes.sum(byte => Int(byte))  // A curve has no text to tell it by.
  _ = run.post("{name}-batch", 3, hits, "{name}-strategy", inputs, cpu_ms: cpu_ms)
  _ = run.get_strategy_curve("{name}-strategy")
  _ = run.set_retired("{name}-strategy", true)
  Customer {
    people: [audit.auditor, client, run.worker],
    refused: [
      (client, "POST PATCH DELETE /engagements/:engagement/*"),
      (client, "GET /engagements/:engagement/people"),
      (client, "GET /engagements/:engagement/keys"),
      (client, "GET /engagements/:engagement/campaigns/:campaign/branches"),
      (client, "GET /engagements/:engagement/campaigns/:campaign/replay"),
      (client, "GET /engagements/:engagement/campaigns/:campaign/advice"),
      (client, "GET /engagements/:engagement/campaigns/:campaign/strategies/*"),
      (
        run.worker,
        "/* except /engagements/:engagement/campaigns/:campaign/batches /join /login /healthz",
      ),
    ],
    leavers: [(spare, audit.auditor.new_request("DELETE", spare_path, ""))],
  }
}

test "each route keeps customers apart" with scenarios {
  set_time_limit(5m)

  // Accounts belong to no engagement, so an auditor may add any member by name.
  access_test.run(with_server, set_up_customer, [
    :shared_input("POST /engagements/:engagement/people", "name"),
  ])
}

test "no sequence of requests breaks a rule" (seed: request_search.Seed) with scenarios {
  request_search.run(with_server, seed, set_up_customer)
}
