// The routes for the keys that workers post with. Each key belongs to one engagement.
import json { Json }
import server/account
import server/api_keys
import server/http { Request, Response, SignedIn }
import server/members
import server/verbs { Verbs }
import ./access
import ./state { database }

pub fn add_routes(edit router: http.Router<Text>) {
  router.with(members.slow, group => group.write("POST /engagements/:engagement/keys", create))
  router.read("GET /engagements/:engagement/keys", list)
  router.write("DELETE /engagements/:engagement/keys/:key", revoke)
}

// A key outlasts the session, so ten minutes after logging in this takes the password again.
fn create(caller: SignedIn<Text>, request: Request, engagement: Str) -> Response {
  // This comes first too, or a refusal could tell a stranger that the engagement exists.
  _ = access.auditor(database.state(), caller.id, engagement)
  api_keys.create(
    request,
    caller,
    account.password_if_sent(request),
    account.text_in(request, "label"),
    database,
    password_grace: 10m,
    (state, tx, key) => {
      _ = access.auditor(state, tx.user_id, engagement)
      http.json_of(201, key)
    },
    rights: :team(engagement),
  )
}

data Keys is Json { items: List<api_keys.Key> }

fn list(caller: SignedIn<Text>, engagement: Str) -> Keys {
  auditor = access.auditor(database.state(), caller.id, engagement)
  Keys { items: api_keys.list(database.members(), :team(auditor.engagement)) }
}

fn revoke(caller: SignedIn<Text>, request: Request, engagement: Str, key: Str) -> Response {
  database.write(request, caller, (state, tx) => {
    auditor = access.auditor(state, tx.user_id, engagement)
    api_keys.revoke(edit tx, :team(auditor.engagement), key)
    http.empty(204)
  })
}
