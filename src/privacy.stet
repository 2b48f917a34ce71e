// Proves what the replies in replies.stet don't depend on. Nothing calls this code. A refusal
// counts as a reply, but the time that a reply takes doesn't.
import error
import server/http { Response }
import ./access { role_of }
import ./campaigns { Campaigns }
import ./replies { Get, Report }
import ./state { State }

type Outcome = replied(Response) | refused(error.Error)

fn outcome_of(state: State, member: Str, engagement: Str, get: Get) -> Outcome fails nothing {
  :replied(replies.reply_to(state, member, engagement, get) catch refusal {
    return :refused(refusal)
  })
}

// A report depends only on its own campaign's rows, and on the role of whoever asks. So nothing of
// another build or another engagement is in it.
pub fn a_report_reads_only_its_campaign(
  a: State,
  b: State,
  member: Text,
  engagement: Text,
  campaign: Text,
  report: Report,
) -> ProofOnly<Bool> fails nothing {
  proved require role_of(a, member, engagement) == role_of(b, member, engagement)
  proved require have_same_rows(a.campaigns, b.campaigns, (engagement, campaign))
  claim result by { cases report }

  first = outcome_of(a, member, engagement, :report(campaign, report))
  second = outcome_of(b, member, engagement, :report(campaign, report))
  proof_only(identical(first, second))
}

spec fn have_same_rows(a: Campaigns, b: Campaigns, key: (Text, Text)) -> Bool {
  identical(a.campaign_at(key), b.campaign_at(key))
    and identical(a.branches_at(key), b.branches_at(key))
    and identical(a.inputs_at(key), b.inputs_at(key))
}

// Someone who isn't on an engagement gets the same refusal whatever it holds, and whether or not it
// exists.
pub fn a_stranger_learns_nothing(
  state: State,
  member: Text,
  engagement: Text,
  get: Get,
) -> ProofOnly<Bool> fails nothing {
  proved require role_of(state, member, engagement) is none
  claim result

  outcome = outcome_of(state, member, engagement, get)
  not_found = Outcome.refused(error.not_found())
  proof_only(identical(outcome, not_found))
}

// An auditor gets every report on a campaign, and a client gets just these three.
pub fn gets_report(
  state: State,
  member: Text,
  engagement: Text,
  campaign: Text,
  report: Report,
) -> Bool fails nothing {
  claim if state.campaigns.campaign_at((engagement, campaign)) is some(row)
      and role_of(state, member, engagement) is some(role) {
    result == match report {
      :settings | :progress | :curve => true
      :strategies | :replay => role is :auditor
      :strategy_curve(name) =>
        role is :auditor and row.strategies.any(strategy => strategy.name == name)
    }
  }

  outcome_of(state, member, engagement, :report(campaign, report)) is :replied(_)
}
