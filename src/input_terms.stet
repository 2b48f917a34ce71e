// The terms in which claims speak of inputs, by the names of their branches. numbering.stet
// restates them in the branches' numbers. Nothing here runs.
part of campaigns

spec fn Campaigns.input_at(self, key: CampaignKey, input: Text) -> Reach? {
  @inputs.row((key.0, key.1, input))
}

// Whether the campaign has saved an input with this id, which reaches the branch with this name.
pub spec fn Campaigns.reaches(self, key: (Text, Text), input: Text, branch: Text) -> Bool {
  @input_at(key, input) is some(reach) and has_branch(reach, @branches, key, branch)
}

spec fn has_branch(
  reach: Reach,
  branches: store.Table<RowKey, Branch>,
  key: CampaignKey,
  name: Text,
) -> Bool {
  number_of(branches, (key.0, key.1, name)) is some(number) and reach.has(number)
}

// Whether a saved input reaches the branches with these names, and no others.
spec fn has_just(
  reach: Reach,
  branches: store.Table<RowKey, Branch>,
  key: CampaignKey,
  names: [Label],
) -> Bool {
  every branch: Text {
    has_branch(reach, branches, key, branch) == any name in names { name == branch }
  }
}

// Whether the batch has this input, and it lists no branches, lists one that the batch didn't hit,
// or has the id of one that was saved with other branches.
spec fn is_faulty(input: Label, batch: Batch, before: Campaigns, key: CampaignKey) -> Bool {
  listed = batch.inputs.get(input) else return false
  listed.is_empty()
    or (any name in listed { (batch.hits.get(name) else 0) == 0 })
    or (before.input_at(key, input) is some(reach)
      and not has_just(reach, before.branches, key, listed))
}

spec fn has_new_branch(
  listed: [Label],
  branches: store.Table<RowKey, Branch>,
  key: CampaignKey,
) -> Bool {
  any name in listed { branches.row((key.0, key.1, name)) is none }
}

// Whether each of the batch's inputs that it has added reaches a branch that was new.
spec fn has_saved_only_finds(
  after: Campaigns,
  before: Campaigns,
  key: CampaignKey,
  batch: Batch,
) -> Bool {
  every input, listed in batch.inputs {
    identical(after.input_at(key, input), before.input_at(key, input))
      or has_new_branch(listed, before.branches, key)
  }
}

spec fn usage_in(
  inputs: store.Table<RowKey, Reach>,
  saved_reach: Int,
  key: CampaignKey,
) -> SpecUsage {
  SpecUsage { inputs: inputs.count_in(:under(key)), reach: saved_reach }
}

spec fn Campaigns.usage_at(self, key: CampaignKey) -> SpecUsage {
  usage_in(@inputs, @campaigns.row(key)?.saved_reach else 0, key)
}
