import json
import tasks
import server/scenarios { Reply, TestClient, anonymous, as_user, kill, start }
import ./scenes { Run, credentials, post_join, post_login, password_of, with_run }

with scenarios

const old_password = password_of("ann")
const new_password = "another long password"

fn session(reply: Reply) -> TestClient { as_user("ann").with_login(reply) }

fn change(caller: TestClient, current: Str = old_password, new: Str = new_password) -> Reply {
  caller.post("/password", json.object().put("password", current).put("new_password", new).finish())
}

fn replay_status(run: Run, caller: TestClient) -> Int { caller.get("{run.path}/replay").status() }

test "a new password ends the old one and every session, but no role or worker key" {
  with_run(run => {
    earlier = [run.audit.auditor, session(post_login("ann", old_password))]
    expect change(earlier[0], current: "a wrong password").status() == 403
    expect change(earlier[0], new: "short").status() == 400
    expect change(run.worker).status() == 401 and change(anonymous()).status() == 401
    expect earlier.all(caller => replay_status(run, caller) == 200)
    expect post_login("ann", new_password).status() == 401

    changed = change(earlier[0])
    expect changed.status() == 200
    for round in 0..2 {
      expect earlier.all(caller => replay_status(run, caller) == 401)
      expect replay_status(run, session(changed)) == 200
      expect post_login("ann", old_password).status() == 401
        and post_login("ann", new_password).status() == 200
      expect run.post_find("{round}").status() == 201
      kill()
      start([])
    }
  })
}

test "a new password has the limits that it has on joining" {
  new = each(
    "",
    "7 chars",
    "8 chars!",
    "password",
    "é".repeat(7),
    "ab ".repeat(1_365) + "a",
    "ab ".repeat(1_365) + "é",
    "with a \0 in it",
  )
  with_run(run => {
    joined = post_join("bo", password: new)
    expect change(run.audit.auditor, new: new).status() == joined.status()
    expect (post_login("ann", old_password).status() == 200) == (joined.status() == 400)
  })
}

test "a change needs both passwords" {
  body = each(`{"password":"ann password"}`, `{"new_password":"another long password"}`)
  with_run(run => {
    expect run.audit.auditor.post("/password", body).status() == 400
    expect replay_status(run, run.audit.auditor) == 200
  })
}

test "giving the same password again ends every session, and that password still logs in" {
  with_run(run => {
    changed = change(run.audit.auditor, new: old_password)
    expect changed.status() == 200 and replay_status(run, session(changed)) == 200
    expect replay_status(run, run.audit.auditor) == 401
    expect post_login("ann", old_password).status() == 200
  })
}

test "a repeat of an earlier login or change gets no session" {
  with_run(run => {
    body = credentials("ann")
    thief = anonymous().with_header("idempotency-key", "login")
    stolen = session(thief.post("/login", body)).with_header("idempotency-key", "change")
    expect change(stolen, new: "the thief's password").status() == 200
    expect change(session(post_login("ann", "the thief's password")), "the thief's password")
        .status()
      == 200

    expect thief.post("/login", body).status() == 401
    expect change(stolen, new: "the thief's password").status() == 401
    expect replay_status(run, stolen) == 401
  })
}

test "whatever fails, a thief who races an acknowledged change is left with no way in" {
  with_run(run => {
    stolen = session(post_login("ann", old_password))
    replies = simulate(() => tasks.map_index(3, i => match i {
      0 => change(run.audit.auditor)
      1 => change(stolen, new: "the thief's password")
      else => post_login("ann", old_password)
    }))

    working = [new_password, "the thief's password", old_password].map(
      password => post_login("ann", password).status() == 200
    )
    expect working.count(works => works) == 1
    for i in 0..2 {
      if replies[i].end is not :status(200) { continue }
      expect working[i] and replay_status(run, session(replies[i])) == 200
      expect replay_status(run, stolen) == 401 and replay_status(run, run.audit.auditor) == 401
      if replies[2].end is :status(200) { expect replay_status(run, session(replies[2])) == 401 }
    }
  })
}
