import server/scenarios { anonymous, checkpoint, count_writes_containing, run_command, start }
import ./main
import ./scenes { credentials, post_join, post_login, start_run }

with scenarios

const code = "sixteen-bytes-ok"

fn with_code(scene: fn()) {
  scenarios.run(main.main, settings: ["JOIN_CODE={code}"], scene)
}

test "with a join code set, a stranger can't sign up" {
  with_code(() => { expect post_join("bob").status() == 403 })
}

// Some of the code, with other text around it.
type Kept = Size where it <= code.size
data Guess { before: Text, kept: Kept, after: Text }

test "a guess at the join code makes an account only if it's exact" (guess: Guess) {
  sent = guess.before + code[..guess.kept] + guess.after
  with_code(() => {
    statuses = (post_join("bob", code: sent).status(), post_login("bob", code: sent).status())
    expect statuses == if sent == code { (200, 200) } else { (403, 401) }
  })
}

test "setting a join code keeps out only those who have no account and no code" {
  scenarios.run(main.main, () => {
    run = start_run("ann")
    expect post_join("cy", code: "any code").status() == 200
    expect anonymous().post("/join", "name=flo&password=flo+password", :form).status() == 200

    start(["JOIN_CODE={code}"])
    expect post_login("ann").status() == 200
    expect run.get("/progress").status() == 200 and run.post_find("a").status() == 201

    refusal = post_join("bob")
    expect refusal.status() == 403
    for name in ["ann", "bob"] {
      guesses: List<Text?> = [
        none,
        "",
        "Sixteen-bytes-ok",
        "sixteen-bytes-o",
        "{code} ",
        "{code}\0",
      ]
      for guess in guesses {
        reply = post_join(name, code: guess)
        expect reply.status() == 403 and reply.body == refusal.body
      }
    }

    expect post_login("bob").status() == 401
    expect anonymous().with_login(post_join("bob", code: code)).get("/engagements").status() == 200
    expect post_join("ann", code: code).status() == 409
    expect anonymous().post("/join", "name=di&password=di+password&code={code}", :form).status()
      == 200
    expect anonymous().post("/join", `{"name":"ed"}`).status() == 400
  })
}

test "the join code is never in a reply, the log or the saved data" {
  scenarios.run(main.main, autostart: false, () => {
    since = checkpoint()
    start(["JOIN_CODE={code}"])
    form = "name=roberta&password=a+long+password&code={code}"
    retrying = anonymous().with_header("idempotency-key", "first-try")
    replies = [
      retrying.post("/join", form, :form),
      retrying.post("/join", form, :form),
      post_join("roberta", code: code),
      post_join("", code: code),
      post_join("bob", code: "{code}!"),
      anonymous().post("/join?code={code}", credentials("bob")),
      anonymous().post("/join", "\{\"code\":\"{code}\","),
    ]

    start([])
    expect not replies.any(reply => reply.contains(code))
    expect since.places_reached(code).is_empty() and not since.output().contains(code)
    expect count_writes_containing(code) == 0

    // These show that the searches can find something.
    expect since.places_reached("/join").has(:log) and count_writes_containing("roberta") > 0
  })
}

test "the server doesn't start with a join code of under 16 bytes" {
  scenarios.run(main.main, autostart: false, () => {
    ended = run_command("JOIN_CODE={each("", "sixteen-bytes-o")}")
    expect ended.exit_code == 2
    expect ended.stderr.contains("JOIN_CODE: must have at least 16 bytes")
    expect not ended.stderr.contains("sixteen")
  })
}

test "a join code's length is counted in bytes" {
  scenarios.run(main.main, settings: ["JOIN_CODE=éééééééé"], () => {
    expect post_join("bob", code: "éééééééé").status() == 200
  })
}
