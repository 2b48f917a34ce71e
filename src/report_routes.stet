// The routes that report on what a campaign has found.
import server/http { Request, Response, SignedIn }
import server/verbs { Verbs }
import ./comparison { AskedEffort }
import ./replies

pub fn add_routes(edit router: http.Router<Text>) {
  router.read("GET /engagements/:engagement/campaigns/:campaign/progress", show_progress)
  router.read("GET /engagements/:engagement/campaigns/:campaign/curve", show_curve)
  router.read("GET /engagements/:engagement/campaigns/:campaign/replay", show_replay_set)
  router.read("GET /engagements/:engagement/campaigns/:campaign/advice", show_advice)
  router.read("GET /engagements/:engagement/campaigns/:campaign/strategies", compare_strategies)
  router.read(
    "GET /engagements/:engagement/campaigns/:campaign/strategies/curve",
    show_strategy_curve,
  )
  router.read(
    "GET /engagements/:engagement/campaigns/:campaign/strategies/:strategy*/curve",
    show_strategy_curve_by_path,
  )
}

fn show_progress(
  caller: SignedIn<Text>,
  request: Request,
  engagement: Str,
  campaign: Str,
) -> Response {
  replies.send(caller, request, engagement, :report(campaign, :progress))
}

fn show_curve(
  caller: SignedIn<Text>,
  request: Request,
  engagement: Str,
  campaign: Str,
) -> Response {
  replies.send(caller, request, engagement, :report(campaign, :curve))
}

// A query can hold any name, while a path can't hold one such as "./fuzz.sh".
data Named is http.Query { name: Text }

fn show_strategy_curve(
  caller: SignedIn<Text>,
  request: Request,
  engagement: Str,
  campaign: Str,
  strategy: Named,
) -> Response {
  replies.send(caller, request, engagement, :report(campaign, :strategy_curve(strategy.name)))
}

fn show_strategy_curve_by_path(
  caller: SignedIn<Text>,
  request: Request,
  engagement: Str,
  campaign: Str,
  strategy: http.WithSlashes,
) -> Response {
  replies.send(caller, request, engagement, :report(campaign, :strategy_curve(strategy.text)))
}

fn compare_strategies(
  caller: SignedIn<Text>,
  request: Request,
  engagement: Str,
  campaign: Str,
  asked: AskedEffort,
) -> Response {
  replies.send(caller, request, engagement, :report(campaign, :strategies(asked)))
}

fn show_advice(
  caller: SignedIn<Text>,
  request: Request,
  engagement: Str,
  campaign: Str,
) -> Response {
  replies.send(caller, request, engagement, :report(campaign, :advice))
}

fn show_replay_set(
  caller: SignedIn<Text>,
  request: Request,
  engagement: Str,
  campaign: Str,
) -> Response {
  replies.send(caller, request, engagement, :report(campaign, :replay))
}
