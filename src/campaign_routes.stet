// The routes that start campaigns and list what they hold.
import json { Json }
import server/http { Created, Reply, Request, Response, SignedIn }
import server/verbs { Verbs }
import ./access
import ./batch { Label }
import ./campaign { Campaign, Odds }
import ./engagement { Title }
import ./paging { Page, Wanted }
import ./state { database }

pub fn add_routes(edit router: http.Router<Text>) {
  router.write("POST /engagements/:engagement/campaigns", create)
  router.read("GET /engagements/:engagement/campaigns", list)
  router.read("GET /engagements/:engagement/campaigns/:campaign", show)
  router.read("GET /engagements/:engagement/campaigns/:campaign/branches", list_branches)
}

data NewCampaign is Json { name: Title, build: Label, stop_at_one_in: Odds = 1_000_000 }
data CampaignView is Json { id: Text, name: Text, build: Text, stop_at_one_in: Int }

fn view(id: Str, row: Campaign) -> CampaignView {
  CampaignView { id, name: row.name, build: row.build, stop_at_one_in: row.stop_at_one_in }
}

fn create(caller: SignedIn<Text>, request: Request, engagement: Str, new: NewCampaign) -> Response {
  database.write(request, caller, (state, tx) => {
    auditor = access.auditor(state, tx.user_id, engagement)
    id = tx.new_id()
    row = Campaign { name: new.name, build: new.build, stop_at_one_in: new.stop_at_one_in }
    state.campaigns.add(auditor, id, row)
    Created(view(id, row)).respond()
  })
}

fn list(
  caller: SignedIn<Text>,
  request: Request,
  engagement: Str,
  wanted: Wanted,
) -> Page<CampaignView> {
  database.read(request, state => {
    reader = access.reader(state, caller.id, engagement)
    state.campaigns.list(reader, wanted, (id, row) => view(id, row))
  })
}

fn show(caller: SignedIn<Text>, request: Request, engagement: Str, campaign: Str) -> CampaignView {
  database.read(request, state => {
    reader = access.reader(state, caller.id, engagement)
    view(campaign, state.campaigns.get(reader, campaign))
  })
}

data BranchView is Json { name: Text, hits: Int }

fn list_branches(
  caller: SignedIn<Text>,
  request: Request,
  engagement: Str,
  campaign: Str,
  wanted: Wanted,
) -> Page<BranchView> {
  database.read(request, state => {
    auditor = access.auditor(state, caller.id, engagement)
    state.campaigns.list_branches(auditor, campaign, wanted, (name, row) => BranchView {
      name,
      hits: row.overall.hits,
    })
  })
}
