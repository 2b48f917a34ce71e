// The stored data, and the rules that every change to it has to pass.
import server/saved_state { Tx }
import server/store
import ./engagement { Engagement }

pub data EngagementIndexes { creator: store.Index<Text> }

pub EngagementIndexes is store.Indexes<Text, Engagement> {
  fn add_keys(edit self, _id: Text, row: Engagement) { @creator.add(row.creator) }
}

pub type State {
  pub engagements: store.Table<Text, Engagement, store.InMemory, EngagementIndexes> = store.Table(),
}

pub State is store.Tables

pub const database = saved_state.Database<State>.new()

pub State is saved_state.Stored {
  keeps_members = true

  fn rules(before: State, after: State, edit tx: Tx) {
    // A new table won't compile until it's listed here.
    State { engagements } = after

    within_quota = engagements.all_new_values(
      before.engagements,
      row => row.creator,
      creator => engagements.count_by(it => it.creator, creator) <= 1_000,
    )

    tx.guard_rule(
      "a member creates at most 1,000 engagements",
      within_quota,
      message: "You have created too many engagements.",
    )
  }
}
