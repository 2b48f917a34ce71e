// The routes that report on what a campaign has found.
import error
import server/http { Request, SignedIn }
import server/verbs { Verbs }
import ./access
import ./comparison { Comparison }
import ./curve { Curve }
import ./progress { Progress }
import ./replay_set { ReplaySet }
import ./state { database }

pub fn add_routes(edit router: http.Router<Text>) {
  router.read("GET /engagements/:engagement/campaigns/:campaign/progress", show_progress)
  router.read("GET /engagements/:engagement/campaigns/:campaign/curve", show_curve)
  router.read("GET /engagements/:engagement/campaigns/:campaign/replay", show_replay_set)
  router.read("GET /engagements/:engagement/campaigns/:campaign/strategies", compare_strategies)
  router.read(
    "GET /engagements/:engagement/campaigns/:campaign/strategies/:strategy*/curve",
    show_strategy_curve,
  )
}

fn show_progress(
  caller: SignedIn<Text>,
  request: Request,
  engagement: Str,
  campaign: Str,
) -> Progress {
  database.read(request, state => {
    reader = access.reader(state, caller.id, engagement)
    Progress(state.campaigns.get(reader, campaign), state.campaigns.coverage(reader, campaign))
  })
}

fn show_curve(caller: SignedIn<Text>, request: Request, engagement: Str, campaign: Str) -> Curve {
  database.read(request, state => {
    reader = access.reader(state, caller.id, engagement)
    spent = state.campaigns.get(reader, campaign).effort
    Curve(state.campaigns.coverage(reader, campaign).map(row => row.overall.found_at), spent)
  })
}

// The curve that one strategy would have had by itself.
fn show_strategy_curve(
  caller: SignedIn<Text>,
  request: Request,
  engagement: Str,
  campaign: Str,
  strategy: http.WithSlashes,
) -> Curve {
  database.read(request, state => {
    reader = access.auditor(state, caller.id, engagement).as_reader()
    row = state.campaigns.get(reader, campaign)
    at = error.found(row.find_strategy(strategy.text))
    branches = state.campaigns.coverage(reader, campaign)
    Curve(
      branches.filter_map(branch => branch.sighting_by(at)?.found_at),
      row.strategies[at].effort,
    )
  })
}

fn compare_strategies(
  caller: SignedIn<Text>,
  request: Request,
  engagement: Str,
  campaign: Str,
) -> Comparison {
  database.read(request, state => {
    reader = access.auditor(state, caller.id, engagement).as_reader()
    Comparison(state.campaigns.get(reader, campaign), state.campaigns.coverage(reader, campaign))
  })
}

fn show_replay_set(
  caller: SignedIn<Text>,
  request: Request,
  engagement: Str,
  campaign: Str,
) -> ReplaySet {
  database.read(request, state => {
    ReplaySet(state.campaigns, access.auditor(state, caller.id, engagement), campaign)
  })
}
