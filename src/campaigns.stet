// The tables of campaigns and their results. They're private to this module, whose functions take
// a right from access.stet and reach only the rows of that right's engagement.
import error
import server/saved_state { Tx }
import server/store
import ./access { Auditor, Reader }
import ./campaign { Campaign }
import ./paging { Page, Wanted }

// Each key begins with the engagement's id and the campaign's.
pub type Campaigns { campaigns: store.Table<(Text, Text), Campaign> = store.Table() }
pub Campaigns is store.Tables

pub fn Campaigns.new() -> Campaigns { Campaigns {} }

pub fn Campaigns.add(edit self, auditor: Auditor, id: Str, take new: Campaign) {
  @campaigns.insert((auditor.engagement, id), new)
}

pub fn Campaigns.list<T: Owned>(
  self,
  reader: Reader,
  wanted: Wanted,
  view: fn(Text, Campaign) -> T,
) -> Page<T> {
  rows = @campaigns.all().under(reader.engagement)
  Page(rows.page(wanted.from, wanted.limit, ((_, id), row) => some(view(id, row))))
}

pub fn Campaigns.get(self, reader: Reader, id: Str) -> Campaign {
  error.found(@campaigns.get((reader.engagement, id)))
}

// This is part of `State.rules`.
pub fn guard_rules(before: Campaigns, after: Campaigns, edit tx: Tx) {
  // A new table won't compile until it's listed here.
  Campaigns { campaigns } = after

  same_build = campaigns.all_changes(before.campaigns, (_, old_row, new_row) => {
    old_row is none or new_row?.build == old_row?.build
  })

  tx.guard_rule("a campaign keeps its build", same_build)

  tx.guard_rule(
    "an engagement has at most 1,000 campaigns",
    campaigns.all_changes(before.campaigns, ((id, _), _, _) => campaigns.count_under(id) <= 1_000),
    message: "The engagement has too many campaigns.",
  )
}
