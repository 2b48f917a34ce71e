// Proves what the replies in replies.stet don't depend on. Nothing calls this code. A refusal
// counts as a reply, but the time that a reply takes doesn't.
import error
import server/http { Response }
import ./access { role_of }
import ./branch { Branch }
import ./campaigns { Campaigns }
import ./curve
import ./estimate
import ./paging { Wanted }
import ./replies { Get, Report }
import ./state { State }
import ./tally { Tally }

type Answer = replied(Response) | refused(error.Error)

fn answer_of(state: State, member: Str, engagement: Str, get: Get) -> Answer fails nothing {
  :replied(replies.reply_to(state, member, engagement, get) catch refusal {
    return :refused(refusal)
  })
}

// A report depends only on its own campaign's rows, and on the role of whoever asks. So nothing of
// another build or another engagement is in it.
pub fn a_report_reads_only_its_campaign(
  a: State,
  b: State,
  member: Text,
  engagement: Text,
  campaign: Text,
  report: Report,
) -> ProofOnly<Bool> fails nothing {
  proved require role_of(a, member, engagement) == role_of(b, member, engagement)
  proved require have_same_rows(a.campaigns, b.campaigns, (engagement, campaign))
  claim result

  first = answer_of(a, member, engagement, :report(campaign, report))
  second = answer_of(b, member, engagement, :report(campaign, report))
  proof_only(identical(first, second))
}

spec fn have_same_rows(a: Campaigns, b: Campaigns, key: (Text, Text)) -> Bool {
  identical(a.campaign_at(key), b.campaign_at(key))
    and identical(a.branches_at(key), b.branches_at(key))
    and identical(a.inputs_at(key), b.inputs_at(key))
    and a.left_out_at(key) == b.left_out_at(key)
}

// Someone who isn't on an engagement gets the same refusal whatever it holds, and whether or not it
// exists.
pub fn a_stranger_learns_nothing(
  state: State,
  member: Text,
  engagement: Text,
  get: Get,
) -> ProofOnly<Bool> fails nothing {
  proved require role_of(state, member, engagement) is none
  claim result

  answer = answer_of(state, member, engagement, get)
  not_found = Answer.refused(error.not_found())
  proof_only(identical(answer, not_found))
}

// A client can't tell two campaigns apart by their branches' names, their inputs, their batches'
// ids or their strategies.
pub fn a_client_learns_only_progress(
  a: State,
  b: State,
  member: Text,
  engagement: Text,
  campaign: Text,
  report: Report,
) -> ProofOnly<Bool> fails nothing {
  proved require role_of(a, member, engagement) is some(:client)
  proved require role_of(b, member, engagement) is some(:client)
  proved require have_same_progress(a.campaigns, b.campaigns, (engagement, campaign))
  claim result

  proof order_is_ignored(
    a.campaigns.branches_at((engagement, campaign)),
    b.campaigns.branches_at((engagement, campaign)),
  )
  first = answer_of(a, member, engagement, :report(campaign, report))
  second = answer_of(b, member, engagement, :report(campaign, report))
  prove if report is :progress { identical(first, second) } by {
    tally_in_any_order(
      a.campaigns.branches_at((engagement, campaign)),
      b.campaigns.branches_at((engagement, campaign)),
    )
  }

  prove if report is :curve { identical(first, second) } by {
    curve.has_one_order(
      a.campaigns.branches_at((engagement, campaign)).map(row => row.overall.found_at),
      b.campaigns.branches_at((engagement, campaign)).map(row => row.overall.found_at),
    )
  }

  prove if report is :strategies(_) | :advice | :replay | :strategy_curve(_) {
    identical(first, second)
  }

  proof_only(identical(first, second))
}

// They have the same settings, totals and tally, and their branches, in some order, have the same
// hits and were found at the same efforts.
spec fn have_same_progress(a: Campaigns, b: Campaigns, key: (Text, Text)) -> Bool {
  a.campaign_at(key) is some(first)
    and b.campaign_at(key) is some(second)
    and first.name == second.name
    and first.build == second.build
    and first.stop_at_one_in == second.stop_at_one_in
    and first.effort == second.effort
    and first.tally == second.tally
    and first.last_active_at == second.last_active_at
    and are_seen_alike(a.branches_at(key), b.branches_at(key))
}

spec fn are_seen_alike(a: [Branch], b: [Branch]) -> Bool {
  is_permutation(a.map(row => row.overall), b.map(row => row.overall))
}

proof fn order_is_ignored(a: [Branch], b: [Branch]) {
  require are_seen_alike(a, b)
  claim a.size == b.size
  claim a.count(row => row.overall.hits == 1) == b.count(row => row.overall.hits == 1)
  claim is_permutation(a.map(row => row.overall.found_at), b.map(row => row.overall.found_at))
  claim is_permutation(a.map(row => row.overall.hits), b.map(row => row.overall.hits))
  claim is_permutation(
    a.map(row => row.overall.found_at.executions),
    b.map(row => row.overall.found_at.executions),
  )

  (first, second) = (a.map(row => row.overall), b.map(row => row.overall))
  prove first.count(seen => seen.hits == 1) == second.count(seen => seen.hits == 1)
  permutation_map(first, second, seen => seen.found_at)
  prove first.map(seen => seen.found_at) == a.map(row => row.overall.found_at)
  permutation_map(first, second, seen => seen.hits)
  prove first.map(seen => seen.hits) == a.map(row => row.overall.hits)
  permutation_map(first, second, seen => seen.found_at.executions)
  prove first.map(seen => seen.found_at.executions) == a.map(row => row.overall.found_at.executions)
}

proof fn tally_in_any_order(a: [Branch], b: [Branch]) {
  require are_seen_alike(a, b), a.size <= Size.max_items(), b.size <= Size.max_items()
  claim estimate.confirmed_executions(a.map(row => row.overall.hits))
    == estimate.confirmed_executions(b.map(row => row.overall.hits))
  claim Tally.of_campaign(a) == Tally.of_campaign(b)

  order_is_ignored(a, b)

  // A tally comes from the most hits and the latest find, and neither depends on the order.
  estimate.confirms_in_any_order(a.map(row => row.overall.hits), b.map(row => row.overall.hits))
  prove a.map(row => row.overall.found_at.executions).max()
    == b.map(row => row.overall.found_at.executions).max()
}

// A client is refused the list of branches, in the same words whatever is stored.
pub fn a_client_gets_no_branches(
  a: State,
  b: State,
  member: Text,
  engagement: Text,
  campaign: Text,
  wanted: Wanted,
) -> ProofOnly<Bool> fails nothing {
  proved require role_of(a, member, engagement) is some(:client)
  proved require role_of(b, member, engagement) is some(:client)
  claim result

  first = answer_of(a, member, engagement, :branches(campaign, wanted))
  second = answer_of(b, member, engagement, :branches(campaign, wanted))
  proof_only(first is :refused(_) and identical(first, second))
}

// An auditor gets every report on a campaign, and a client gets just these three.
pub fn gets_report(
  state: State,
  member: Text,
  engagement: Text,
  campaign: Text,
  report: Report,
) -> Bool fails nothing {
  claim if state.campaigns.campaign_at((engagement, campaign)) is some(row)
      and role_of(state, member, engagement) is some(role) {
    result == match report {
      :settings | :progress | :curve => true
      :strategies(_) | :advice | :replay => role is :auditor
      :strategy_curve(name) =>
        role is :auditor and row.strategies.any(strategy => strategy.name == name)
    }
  }

  answer_of(state, member, engagement, :report(campaign, report)) is :replied(_)
}
