// The tables of campaigns and their results, which are private to this module. Each function that a
// route calls takes a right from access.stet, and reaches only the rows of that right's engagement.
// `count_batches` and the store's rules in campaign_rules.stet take none, and see every engagement.
part campaign_rules
part input_terms
part merging
part numbering
part own_rows
part recording
part saving_inputs
part tallying
part validity

import error
import json { Json }
import server/saved_state { Tx }
import server/store
import ./access { Auditor, Reader, Worker }
import ./batch { Batch, Count, Digest, Label, is_idle }
import ./branch { Branch, Spent }
import ./campaign { Campaign, Settings, Strategy }
import ./paging { Page, Wanted }
import ./replay { BranchNumber, Reach }
import ./room { SpecUsage, Usage }
import ./tally { Tally }

const max_branches = 50_000
const max_batches = 1_000_000
const max_strategies = 16

// The engagement's id and the campaign's.
type CampaignKey = (Text, Text)

// A campaign's key, and the label of one of its branches, batches or inputs.
type RowKey = (Text, Text, Text)

pub type Campaigns {
  campaigns: store.Table<CampaignKey, Campaign> = store.Table(),
  branches: store.Table<RowKey, Branch> = store.Table(),
  batches: store.Table<RowKey, Digest> = store.Table(),  // those that have been merged
  inputs: store.Table<RowKey, Reach> = store.Table(),
  left_out: store.Table<RowKey, ()> = store.Table(),  // the batches with an unsaved input
}

pub Campaigns is store.Tables

pub fn Campaigns.new() -> Campaigns { Campaigns {} }

pub fn Campaigns.add(edit self, auditor: Auditor, id: Str, take new: Campaign) {
  @campaigns.insert((auditor.engagement, id), new)
}

pub fn Campaigns.settings(self, auditor: Auditor, id: Str) -> Settings {
  error.found(@campaigns.get((auditor.engagement, id))).settings()
}

pub fn Campaigns.correct(edit self, auditor: Auditor, id: Str, settings: Settings) {
  spec target = (auditor.engagement, id)
  claim succeeds
    == (old @campaigns.row(target) is some(before)
      and (settings.build == before.build or (old @branches).count_in(:under(target)) == 0))

  // The campaign gets all three settings or none of them, and nothing else changes.
  claim if fails { identical(self, old self) }
  claim identical(self, Campaigns { ..old self, campaigns: @campaigns })
  claim @campaigns.differs_only_at(old @campaigns, target)
  claim if succeeds {
    old @campaigns.row(target) is some(before)
      and @campaigns.row(target) == some(Campaign {
        ..before,
        name: settings.name,
        build: settings.build,
        stop_at_one_in: settings.stop_at_one_in,
      })
  }

  // No branch that was hit under one build is ever shown under another.
  claim every branch: Text {
    if @branches.row((auditor.engagement, id, branch)) is not none {
      @campaigns.row(target)?.build == (old @campaigns).row(target)?.build
    }
  }

  claim if (old self).is_valid() { @is_valid() }

  key: CampaignKey = (auditor.engagement, id)
  row = error.found(@campaigns.get(key))
  Settings { name, build, stop_at_one_in } = settings

  // Batches of the new build would be merged with the old one's coverage.
  if build != row.build and @has_coverage(key) {
    fail error.conflict(
      "This campaign already has coverage of its build, so start a new one for another.",
      code: "has_coverage",
    )
  }

  @campaigns.put(key, Campaign { ..row, name, build, stop_at_one_in })
}

fn Campaigns.has_coverage(self, key: CampaignKey) -> Bool { @branches.count_under(key) > 0 }

pub fn Campaigns.set_retired(
  edit self,
  auditor: Auditor,
  id: Str,
  strategy: Str,
  is_retired: Bool,
) {
  spec target = (auditor.engagement, id)
  claim succeeds
    == (old @campaigns.row(target) is some(before)
      and before.strategies.any(each => each.name == strategy))

  // Nothing changes but whether that strategy is retired.
  claim identical(self, Campaigns { ..old self, campaigns: @campaigns })
  claim @campaigns.differs_only_at(old @campaigns, target)
  claim if succeeds {
    old @campaigns.row(target) is some(before)
      and @campaigns.row(target) is some(after)
      and after == Campaign { ..before, strategies: after.strategies }
      and after.strategies.size == before.strategies.size
      and every position, was in before.strategies {
        after.strategies[position]
          == if position == before.position_of(strategy) {
            Strategy { ..was, is_retired }
          } else {
            was
          }
      }
  }

  claim if (old self).is_valid() { @is_valid() }

  key: CampaignKey = (auditor.engagement, id)
  var row = error.found(@campaigns.get(key))
  at = error.found(row.find_strategy(strategy))
  row.strategies[at].is_retired = is_retired
  @campaigns.put(key, row)
}

pub fn Campaigns.list<T: Owned>(
  self,
  reader: Reader,
  wanted: Wanted,
  view: fn(Text, Campaign) -> T,
) -> Page<T> {
  claim every item in result.items {
    any key: CampaignKey {
      key.0 == reader.engagement
        and @campaigns.row(key) is some(row)
        and identical(item, view(key.1, row))
    }
  }

  rows = @campaigns.all().under(reader.engagement)
  Page(rows.page(wanted.from, wanted.limit, ((_, id), row) => some(view(id, row))))
}

pub spec fn Campaigns.campaign_at(self, key: (Text, Text)) -> Campaign? { @campaigns.row(key) }

pub fn Campaigns.get(self, reader: Reader, id: Str) -> Campaign {
  error.found(@campaigns.get((reader.engagement, id)))
}

// The campaign's branches, in the order of their names.
pub spec fn Campaigns.branches_at(self, key: (Text, Text)) -> [Branch] {
  rows_under(@branches, key).map(entry => entry.1)
}

// The ids and branches of the campaign's saved inputs, in the order of their ids.
pub spec fn Campaigns.inputs_at(self, key: (Text, Text)) -> [(Text, Reach)] {
  rows_under(@inputs, key).map(entry => (entry.0.2, entry.1))
}

// Returns the campaign's branches, without their names.
pub fn Campaigns.coverage(self, reader: Reader, id: Str) -> List<Branch> {
  claim identical(result, @branches_at((reader.engagement, id)))
  claim if @is_valid() {
    every branch in result { branch.adds_up() }
  }

  values_under(@branches, (reader.engagement, id))
}

pub spec fn Campaigns.number_at(self, key: (Text, Text), branch: Text) -> BranchNumber? {
  number_of(@branches, (key.0, key.1, branch))
}

// Returns each saved input's id and branches, in the order of their ids.
pub fn Campaigns.saved_inputs(self, auditor: Auditor, id: Str) -> List<(Text, Reach)> {
  claim identical(result, @inputs_at((auditor.engagement, id)))
  claim every saved in result {
    @inputs.row((auditor.engagement, id, saved.0)) == some(saved.1)
  }

  claim every input: Text {
    @inputs.row((auditor.engagement, id, input)) is none or any saved in result { saved.0 == input }
  }

  // Each of their numbers stands for a branch.
  claim if @is_valid() {
    every saved in result {
      every number in saved.1 {
        any branch: Text { @number_at((auditor.engagement, id), branch) == number }
      }
    }
  }

  rows = @inputs.all().under((auditor.engagement, id)).to_list()
  proof are_rows_under(rows, @inputs, (auditor.engagement, id))
  var inputs = List<(Text, Reach)>()
  for ((_, _, input), reach) in take rows { inputs.push((input, reach)) }
  inputs
}

pub spec fn Campaigns.left_out_at(self, key: (Text, Text)) -> Int {
  @left_out.count_in(:under(key))
}

// Returns how many of the campaign's batches had at least one input left out.
pub fn Campaigns.count_left_out(self, auditor: Auditor, id: Str) -> Int {
  claim result == @left_out_at((auditor.engagement, id))

  @left_out.count_under((auditor.engagement, id))
}

pub fn Campaigns.list_branches<T: Owned>(
  self,
  auditor: Auditor,
  id: Str,
  wanted: Wanted,
  view: fn(Text, Branch) -> T,
) -> Page<T> {
  claim if succeeds {
    every item in result.items {
      any key: RowKey {
        key.0 == auditor.engagement
          and key.1 == id
          and @branches.row(key) is some(row)
          and identical(item, view(key.2, row))
      }
    }
  }

  if not @campaigns.has((auditor.engagement, id)) { fail error.not_found() }
  rows = @branches.all().under((auditor.engagement, id))
  Page(rows.page(wanted.from, wanted.limit, ((_, _, name), row) => some(view(name, row))))
}

// Returns how many batches have been merged, in all engagements, so this mustn't reach a reply.
pub fn Campaigns.count_batches(self) -> Size { @batches.size() }
