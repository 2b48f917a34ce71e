// However batches come to rewrite a few megabytes of rows, the data folder stays small. These
// fleets don't pause, so each writes as much in seconds as a real one does in a minute.
import ./fleet { Fleet }

fn main() {
  Fleet { workers: 8, strategies: 8, branches: 5_000, rounds: 20 }.check()
  Fleet { workers: 1, strategies: 16, branches: 5_000, rounds: 100 }.check()
  Fleet { workers: 1, strategies: 1, branches: 25_000, rounds: 50 }.check()
  Fleet { workers: 8, strategies: 1, branches: 2_000, rounds: 100 }.check()
}
