// The routes that start and correct campaigns, list what they hold and retire their strategies.
import json { Json }
import server/http { Created, Reply, Request, Response, SignedIn }
import server/verbs { Verbs }
import ./access
import ./campaign { Campaign, Settings }
import ./paging { Wanted }
import ./replies { CampaignView }
import ./state { database }

pub fn add_routes(edit router: http.Router<Text>) {
  router.write("POST /engagements/:engagement/campaigns", create)
  router.read("GET /engagements/:engagement/campaigns", list)
  router.read("GET /engagements/:engagement/campaigns/:campaign", show)
  router.write("PATCH /engagements/:engagement/campaigns/:campaign", correct)
  router.read("GET /engagements/:engagement/campaigns/:campaign/branches", list_branches)

  // Its reply is the advice, which reads all of the campaign's branches.
  router.with(http.Options { cpu: 2s }, group => {
    group.write("POST /engagements/:engagement/campaigns/:campaign/retirements", set_retired)
  })
}

fn create(caller: SignedIn<Text>, request: Request, engagement: Str, new: Settings) -> Response {
  database.write(request, caller, (state, tx) => {
    auditor = access.auditor(state, tx.user_id, engagement)
    id = tx.new_id()
    row = Campaign { name: new.name, build: new.build, stop_at_one_in: new.stop_at_one_in }
    state.campaigns.add(auditor, id, row)
    Created(CampaignView(id, row)).respond()
  })
}

fn list(caller: SignedIn<Text>, request: Request, engagement: Str, wanted: Wanted) -> Response {
  replies.send(caller, request, engagement, :campaigns(wanted))
}

fn show(caller: SignedIn<Text>, request: Request, engagement: Str, campaign: Str) -> Response {
  replies.send(caller, request, engagement, :report(campaign, :settings))
}

fn correct(
  caller: SignedIn<Text>,
  request: Request,
  engagement: Str,
  campaign: Str,
  correction: http.Patch<Settings>,
) -> Response {
  database.write(request, caller, (state, tx) => {
    auditor = access.auditor(state, tx.user_id, engagement)
    corrected = correction.applied_to(state.campaigns.settings(auditor, campaign))
    state.campaigns.correct(auditor, campaign, corrected)
    replies.reply_to(state, tx.user_id, engagement, :report(campaign, :settings))
  })
}

fn list_branches(
  caller: SignedIn<Text>,
  request: Request,
  engagement: Str,
  campaign: Str,
  wanted: Wanted,
) -> Response {
  replies.send(caller, request, engagement, :branches(campaign, wanted))
}

data Retirement is Json { strategy: Text, retired: Bool }

fn set_retired(
  caller: SignedIn<Text>,
  request: Request,
  engagement: Str,
  campaign: Str,
  body: http.Later<Retirement>,
) -> Response {
  database.write(request, caller, (state, tx) => {
    auditor = access.auditor(state, tx.user_id, engagement)
    asked = body.read()
    state.campaigns.set_retired(auditor, campaign, asked.strategy, asked.retired)
    replies.reply_to(state, tx.user_id, engagement, :report(campaign, :advice))
  })
}
