// The stored data, and the rules that every change to it has to pass.
import server/saved_state { Tx }
import server/store
import ./campaigns { Campaigns }
import ./engagement { Engagement }

pub data EngagementIndexes { creator: store.Index<Text>, person: store.Index<Text> }

pub EngagementIndexes is store.Indexes<Text, Engagement> {
  fn add_keys(edit self, _id: Text, row: Engagement) {
    @creator.add(row.creator)
    for member, _ in row.people { @person.add(member) }
  }
}

pub type State {
  pub engagements: store.Table<Text, Engagement, store.InMemory, EngagementIndexes> = store.Table(),
  pub campaigns: Campaigns = Campaigns(),
}

pub State is store.Tables

pub const database = saved_state.Database<State>.new()

pub fn State.is_auditor(self, member: Str, engagement: Str) -> Bool {
  @engagements.get(engagement) is some(row) and row.is_auditor(member)
}

pub proof fn new_state_is_valid() { claim State {}.campaigns.is_valid() }

pub State is saved_state.Stored {
  keeps_members = true

  fn rules(before: State, after: State, edit tx: Tx) {
    // A new table won't compile until it's listed here.
    State { engagements: _, campaigns: _ } = after
    guard_engagements(before, after, edit tx)
    campaigns.guard_quotas(before.campaigns, after.campaigns, edit tx)

    kept_starters = tx.keeps_rule(
      "only an engagement's auditors start its campaigns",
      after.campaigns.are_started_in(before.campaigns, id => before.is_auditor(tx.user_id, id)),
    )
    proved require kept_starters

    kept_correctors = tx.keeps_rule(
      "only an engagement's auditors change its campaigns' settings",
      after.campaigns.are_corrected_in(before.campaigns, id => before.is_auditor(tx.user_id, id)),
    )
    proved require kept_correctors

    kept_retirers = tx.keeps_rule(
      "only an engagement's auditors retire its strategies",
      after.campaigns.are_retired_in(before.campaigns, id => before.is_auditor(tx.user_id, id)),
    )
    proved require kept_retirers

    kept_builds = tx.keeps_rule(
      "a campaign that has coverage keeps its build",
      after.campaigns.keeps_builds(before.campaigns),
    )
    proved require kept_builds

    kept_batches = tx.keeps_rule(
      "a merged batch is never forgotten",
      after.campaigns.keeps_batches(before.campaigns),
    )
    proved require kept_batches

    kept_receipts = tx.keeps_rule(
      "whether a merged batch's inputs were left out never changes",
      after.campaigns.keeps_receipts(before.campaigns),
    )
    proved require kept_receipts

    kept_inputs =
      tx.keeps_rule("a saved input never changes", after.campaigns.keeps_inputs(before.campaigns))
    proved require kept_inputs

    // Only tests skip this, since package.stet lets no route do so.
    if not tx.skips_proof {
      proved require if before.campaigns.is_valid() { after.campaigns.is_valid() }
      proved require after.campaigns.keeps_numbers(before.campaigns)
    }
  }
}

fn guard_engagements(before: State, after: State, edit tx: Tx) {
  (was, now) = (before.engagements, after.engagements)
  by_auditor = now.all_changes(was, (_, old_row, new_row) => {
    existing = old_row else return new_row?.creator == tx.user_id
    var without_user = copy existing
    _ = without_user.people.swap_remove(tx.user_id)
    existing.is_auditor(tx.user_id) or new_row == some(without_user)
  })

  kept_by_auditor =
    tx.keeps_rule("only its auditors change an engagement, though anyone may leave", by_auditor)
  proved require kept_by_auditor

  tx.guard_rule(
    "an engagement always has an auditor",
    now.all_new_values(was, row => row.has_auditor(), has_one => has_one),
    message: "An engagement can't lose its last auditor.",
  )

  tx.guard_rule(
    "an engagement has at most 200 people",
    now.all_new_values(was, row => row.people.size, size => size <= 200),
    message: "The engagement has too many people.",
  )

  tx.guard_rule(
    "a member creates at most 1,000 engagements",
    now.all_new_values(was, row => row.creator, id => now.count_by(it => it.creator, id) <= 1_000),
    message: "You have created too many engagements.",
  )
}
