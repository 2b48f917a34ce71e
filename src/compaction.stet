// Keeps the data folder in proportion to the data. A batch saves the whole row of each branch that
// it hit, and while changes are over about a megabyte each, the store only drops the stale copies
// once a minute.
import io
import settings
import ./state { database }

const min_limit_bytes = 32_000_000

// A compaction rewrites all of the data, so the folder may grow this much from one to the next.
const max_growth = 4

// Compacts the store if its folder is past the limit, at startup and after batches, until shutdown.
pub fn run() {
  folder = (settings.path("DATA") catch _ { panic("the store was opened there") }) else "data"

  var limit = min_limit_bytes
  loop {
    merged = database.state().campaigns.count_batches()
    if size_of(folder) > limit {
      database.erase_removed_data()
      limit = max(min_limit_bytes, max_growth * size_of(folder))
    }

    next_batch = database.watch(state => state.campaigns.count_batches() > merged)
    if not next_batch.key.wait_until(() => next_batch.is_due()) { return }
  }
}

fn size_of(folder: Path) -> Int {
  files = io.list(folder) catch e { fail e.error() }
  files.sum(file => file.stat.size)
}
