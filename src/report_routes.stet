// The routes that report on what a campaign has found.
import server/http { Request, SignedIn }
import server/verbs { Verbs }
import ./access
import ./progress { Progress }
import ./state { database }

pub fn add_routes(edit router: http.Router<Text>) {
  router.read("GET /engagements/:engagement/campaigns/:campaign/progress", show_progress)
}

fn show_progress(
  caller: SignedIn<Text>,
  request: Request,
  engagement: Str,
  campaign: Str,
) -> Progress {
  database.read(request, state => {
    reader = access.reader(state, caller.id, engagement)
    Progress(state.campaigns.get(reader, campaign), state.campaigns.coverage(reader, campaign))
  })
}
