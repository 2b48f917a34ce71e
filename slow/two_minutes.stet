// Eight workers with a strategy each post 5,000 branches once a second, for two minutes. To run it:
//     stet build
//     PROGRAM=tmp/main PORT=8099 URL=http://127.0.0.1:8099 stet run slow/two_minutes.stet
import /test/fleet { Fleet }

fn main() {
  Fleet { workers: 8, strategies: 8, branches: 5_000, rounds: 120, pace: 1s }.check()
}
