// The reply to each GET about campaigns, as a function of the stored data and of who asks.
// privacy.stet proves what these don't depend on, and package.stet lets no handler report on those
// tables in another way. So make a new report a case of `Report`.
import error
import json { Json }
import server/http { Request, Response, SignedIn }
import ./access
import ./advice { Advice }
import ./campaign { Campaign }
import ./comparison { AskedEffort, Comparison }
import ./curve { Curve }
import ./paging { Wanted }
import ./progress { Progress }
import ./replay_set { ReplaySet }
import ./state { database, State }

pub type Report =
  | settings
  | progress
  | curve
  | strategy_curve(name: Text)
  | strategies(AskedEffort)
  | advice
  | replay

pub type Get =
  | campaigns(Wanted)
  | branches(campaign: Text, wanted: Wanted)
  | report(campaign: Text, report: Report)

pub data CampaignView { id: Text, name: Text, build: Text, stop_at_one_in: Int }
pub CampaignView is Json

pub fn CampaignView.new(id: Str, row: Campaign) -> CampaignView {
  CampaignView { id, name: row.name, build: row.build, stop_at_one_in: row.stop_at_one_in }
}

data BranchView is Json { name: Text, hits: Int }

pub fn send(caller: SignedIn<Text>, request: Request, engagement: Str, get: Get) -> Response {
  database.read(request, state => reply_to(state, caller.id, engagement, get))
}

pub fn reply_to(state: State, member: Str, engagement: Str, get: Get) -> Response {
  match get {
    :campaigns(wanted) => {
      reader = access.reader(state, member, engagement)
      http.json_of(200, state.campaigns.list(reader, wanted, (id, row) => CampaignView(id, row)))
    }
    :branches(campaign, wanted) => {
      auditor = access.auditor(state, member, engagement)
      page = state.campaigns.list_branches(auditor, campaign, wanted, (name, row) => BranchView {
        name,
        hits: row.overall.hits,
      })

      http.json_of(200, page)
    }
    :report(campaign, report) => report_on(state, member, engagement, campaign, report)
  }
}

fn report_on(
  state: State,
  member: Str,
  engagement: Str,
  campaign: Str,
  report: Report,
) -> Response {
  tables = state.campaigns
  reader = access.reader(state, member, engagement)
  match report {
    :settings => http.json_of(200, CampaignView(campaign, tables.get(reader, campaign)))
    :progress =>
      http.json_of(200, Progress(tables.get(reader, campaign), tables.coverage(reader, campaign)))
    :curve => {
      spent = tables.get(reader, campaign).effort
      found_at = tables.coverage(reader, campaign).map(row => row.overall.found_at)
      http.json_of(200, Curve(found_at, spent))
    }
    // The curve that one strategy would have had by itself.
    :strategy_curve(name) => {
      _ = access.auditor(state, member, engagement)
      row = tables.get(reader, campaign)
      at = error.found(row.find_strategy(name))
      found_at =
        tables.coverage(reader, campaign).filter_map(branch => branch.sighting_by(at)?.found_at)
      http.json_of(200, Curve(found_at, row.strategies[at].effort))
    }
    :strategies(asked) => {
      _ = access.auditor(state, member, engagement)
      row = tables.get(reader, campaign)
      http.json_of(200, Comparison(row, tables.coverage(reader, campaign), asked))
    }
    :advice => {
      _ = access.auditor(state, member, engagement)
      http.json_of(200, Advice(tables.get(reader, campaign), tables.coverage(reader, campaign)))
    }
    :replay =>
      http.json_of(200, ReplaySet(tables, access.auditor(state, member, engagement), campaign))
  }
}
