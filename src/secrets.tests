// Each test plays a scene twice, with a secret that differs, and fails if an outsider is sent
// anything different. They find every route by themselves, including the writes and the others that
// privacy.stet leaves out. Each id and word of a scene is tried in each place of each path, so keep
// those few. Each number in a reply is a word too, so choose figures that repeat.
import server/scenarios { as_user }
import server/two_worlds
import ./campaigns { leave_room }
import ./scenes { Audit, post_join, renew_password, sign_up, start_audit, with_server }

with scenarios

test "a client can't tell branch names, inputs, strategies or which are retired" {
  set_time_limit(10m)
  two_worlds.run(with_server, worlds => {
    run = start_audit("ann").add_run(stop_at_one_in: 2)
    cy = renew_password(run.audit.add_person("cy", "client").0)
    leave_room(:usual, reach: 2)

    // The effort and the hit counts agree. The branches' names sort in another order, and there are
    // other numbers of strategies and inputs. Only the first world has an input that's left out,
    // and a strategy that's retired.
    _ = worlds.secretly_either(
      owner: run.audit.auditor,
      outsiders: [cy],
      () => {
        _ = run.post("a", 2, `{"a":2,"b":1}`, "a", `{"a":["a","b"]}`, cpu_ms: 2)
        _ = run.post("b", 2, `{"a":2}`, "b", `{"b":["a"]}`, cpu_ms: 2)
        run.set_retired("a", true)
      },
      () => {
        _ = run.post("b", 2, `{"c":2,"a":1}`, "b", cpu_ms: 2)
        run.post("c", 2, `{"c":2}`, "b", cpu_ms: 2)
      },
    )

    // Only the first world has this strategy.
    _ = cy.get("{run.path}/strategies/curve?name=a")
  })
}

test "a stranger can't tell that an engagement exists, or what it holds" {
  set_time_limit(10m)
  two_worlds.run(with_server, worlds => {
    joined = post_join("ann")
    (ann, bo) = (as_user("ann").with_login(joined), renew_password(sign_up("bo")))
    secret = worlds.secretly(owner: ann, outsiders: [bo], () => {
      created = ann.post("/engagements", `{"name":"a"}`)
      audit = Audit { auditor: ann, path: "/engagements/{created.text_at("id")}" }
      run = audit.add_run()
      expect run.post("a", 1, `{"a":1}`, "a", `{"a":["a"]}`).status() == 201
      created
    })

    // The test can't make up this request by itself.
    _ = bo.delete("/engagements/{secret.text_at("id")}/people/{joined.text_at("id")}")
  })
}
