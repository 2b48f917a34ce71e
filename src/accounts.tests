import json
import server/scenarios { Reply, anonymous }
import ./main

with scenarios

const code = "sixteen-bytes-ok"

fn with_code(scene: fn()) {
  scenarios.run(main.main, settings: ["JOIN_CODE={code}"], scene)
}

// Posts a name and its password, and any code.
fn post(path: Str, name: Str, sent: Str? = none) -> Reply {
  var body = json.object().put("name", name).put("password", "{name} password")
  if sent is some(text) { body = body.put("code", text) }
  anonymous().post(path, body.finish())
}

test "with a join code set, a stranger can't sign up" {
  with_code(() => { expect post("/join", "bob").status() == 403 })
}

// Some of the code, with other text around it.
type Kept = Size where it <= code.size
data Guess { before: Text, kept: Kept, after: Text }

test "a guess at the join code makes an account only if it's exact" (guess: Guess) {
  sent = guess.before + code[..guess.kept] + guess.after
  with_code(() => {
    statuses = (post("/join", "bob", sent).status(), post("/login", "bob", sent).status())
    expect statuses == if sent == code { (200, 200) } else { (403, 401) }
  })
}
