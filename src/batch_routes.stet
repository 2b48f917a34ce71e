// The route that workers post to.
import server/http { Request, Response, SignedIn }
import server/verbs { Verbs }
import ./access
import ./batch { Batch }
import ./state { database }

pub fn add_routes(edit router: http.Router<Text>) {
  options = http.Options { caller_kinds: ["team_key"], max_body: 8 << 20, cpu: 2s }
  router.with(options, group => {
    group.write("POST /engagements/:engagement/campaigns/:campaign/batches", post)
  })
}

fn post(
  caller: SignedIn<Text>,
  request: Request,
  engagement: Str,
  campaign: Str,
  batch: Batch,
) -> Response {
  digest = request.compute(() => batch.digest())
  database.write(request, caller, (state, tx) => {
    worker = access.worker(tx.members, caller, engagement)
    outcome = state.campaigns.record(worker, campaign, batch, digest, tx.now)
    http.json_of(if outcome is :merged(_) { 201 } else { 200 }, outcome)
  })
}
