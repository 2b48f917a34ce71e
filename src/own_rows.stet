// Says which of a table's rows are one campaign's, and proves that a walk finds just those.
part of campaigns

// One campaign's rows, with their keys and in order.
spec fn rows_under<V: Copy + Owned>(
  table: store.Table<RowKey, V>,
  key: CampaignKey,
) -> [(RowKey, V)] {
  table.entries().filter(entry => entry.0.0 == key.0 and entry.0.1 == key.1)
}

// Whether every other campaign's rows are as they were.
spec fn differs_only_under<V: Copy + Owned>(
  after: store.Table<RowKey, V>,
  before: store.Table<RowKey, V>,
  campaign: CampaignKey,
) -> Bool {
  every key: RowKey {
    (key.0, key.1) == campaign or identical(after.row(key), before.row(key))
  }
}

// Whether these are some of the campaign's rows, in order.
spec fn are_some_under<V: Copy + Owned>(
  rows: [(RowKey, V)],
  table: store.Table<RowKey, V>,
  key: CampaignKey,
) -> Bool {
  rows.strictly_sorted((a, b) => a.0 < b.0) and every row in rows {
    row.0.0 == key.0 and row.0.1 == key.1 and identical(table.row(row.0), some(row.1))
  }
}

proof fn are_rows_under<V: Copy + Owned>(
  rows: [(RowKey, V)],
  table: store.Table<RowKey, V>,
  key: CampaignKey,
) {
  require are_some_under(rows, table, key)
  require every name: Text {
    table.row((key.0, key.1, name)) is none or any row in rows { row.0.2 == name }
  }

  claim identical(rows, rows_under(table, key))

  prove table.entries().strictly_sorted((a, b) => a.0 < b.0)
  prove rows_under(table, key).strictly_sorted((a, b) => a.0 < b.0)

  same_members_sorted(rows, rows_under(table, key), (a, b) => a.0 < b.0)
}

// This is the walk's `values()`, as a loop that a proof can follow.
fn values_under(table: store.Table<RowKey, Branch>, key: CampaignKey) -> List<Branch> {
  claim identical(result, rows_under(table, key).map(entry => entry.1))
  claim every name: Text {
    if table.row((key.0, key.1, name)) is some(row) { result.has(row) }
  }

  claim every row in result {
    any name: Text { table.row((key.0, key.1, name)) == some(row) }
  }

  var values = List<Branch>()
  spec var seen: [(RowKey, Branch)] = []
  for row in table.all().under(key) {
    invariant identical(values, seen.map(entry => entry.1))
    invariant are_some_under(seen, table, key)
    invariant every entry in seen {
      every later: RowKey { not _rest.rows_left().has(later) or entry.0 < later }
    }

    invariant every name: Text {
      table.row((key.0, key.1, name)) is none
        or _rest.rows_left().has((key.0, key.1, name))
        or any entry in seen { entry.0.2 == name }
    }

    value = row.value()
    spec seen = seen + [(row.key(), value)]
    values.push(value)
  }

  proof are_rows_under(seen, table, key)
  values
}
