// Has a fleet post to one campaign of a new server, and watches the size of the data folder.
import exec
import io
import json { Json }
import tasks
import ./built_server { Batch, Run, data_folder, start, start_run }

// Each worker posts one batch in each round, which hits all of the branches.
pub data Fleet {
  workers: Size,
  strategies: Size,
  branches: Size,
  rounds: Size,
  pace: Duration = 0s,
}

data Progress is Json { executions: Int, confirmed_executions: Int }

const max_folder_bytes = 200_000_000
const executions_per_batch = 1_000

// Returns the largest size that the folder had after one of this worker's batches.
fn work(run: Run, fleet: Fleet, worker: Size) -> Int {
  names = List.filled_by(fleet.branches, line => "contracts/Vault.sol:{line}")
  hits = Map.of(names, name => (copy name, executions_per_batch))
  var largest = 0, due = Clock.monotonic()
  for round in 0..fleet.rounds {
    batch = Batch {
      id: "{worker}/{round}",
      strategy: "strategy-{(round * fleet.workers + worker) % fleet.strategies}",
      executions: executions_per_batch,
      hits: copy hits,
    }

    _ = run.worker.post_json<json.RawJson>(
      "/engagements/{run.engagement}/campaigns/{run.campaign}/batches",
      json.encode(batch),
    )
    largest = max(largest, io.list(data_folder).sum(file => file.stat.size))
    due += fleet.pace
    _ = tasks.sleep(max(due - Clock.monotonic(), 0s))
  }

  largest
}

// Panics if the folder reaches 200 MB, or if after a kill a batch isn't counted just once.
pub fn Fleet.check(self) {
  var server = start()
  run = start_run()
  largest = tasks.map_index(@workers, worker => work(run, self, worker)).max() else 0
  Log.line("{@workers} workers, {@strategies} strategies, {@branches} branches: {largest} bytes")

  _ = exec.stop(server, :kill, 0s)
  server = start()
  progress = run.auditor.get_json<Progress>(
    "/engagements/{run.engagement}/campaigns/{run.campaign}/progress"
  )
  _ = exec.stop(server, :kill, 0s)
  io.remove_tree(data_folder)

  posted = @workers * @rounds * executions_per_batch
  if progress != Progress { executions: posted, confirmed_executions: posted } {
    panic("a batch is lost, or counted twice")
  }

  if largest >= max_folder_bytes { panic("the data folder is too large") }
}
