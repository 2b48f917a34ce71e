// What a campaign knows about one branch of its build.
import ./batch { Count, Effort }
import ./replay { BranchNumber }

// `found_at` is the effort that had been spent by the end of the first batch that hit the branch.
pub data Sighting { hits: Count, found_at: Effort }

// `by_strategy` has the strategies that hit the branch, by their positions in the campaign, and the
// first of them found it. Each one's `found_at` is in its own effort. Saved inputs refer to the
// branch by its `number`.
pub data Branch {
  number: BranchNumber,
  overall: Sighting,
  by_strategy: List<(Size, Sighting)> = [],
}

// The effort spent so far, by the whole campaign and by the strategy at position `strategy`.
pub data Spent { overall: Effort, strategy: Size, by_strategy: Effort }

pub fn Branch.new(number: BranchNumber, spent: Spent) -> Branch {
  Branch { number, overall: Sighting { hits: 0, found_at: spent.overall } }
}

pub fn Branch.is_seen_once(self) -> Bool { @overall.hits == 1 }

pub fn Branch.is_exclusive_to(self, strategy: Size) -> Bool {
  @by_strategy.size == 1 and @by_strategy[0].0 == strategy
}

pub fn Branch.is_seen_once_by(self, strategy: Size) -> Bool {
  claim if @adds_up() { result == (@overall.hits == 1 and @hits_by(strategy) == 1) }

  @is_seen_once() and @is_exclusive_to(strategy)
}

// Returns none if that strategy has never hit the branch.
pub fn Branch.sighting_by(self, strategy: Size) -> Sighting? {
  claim if @adds_up() {
    if result is some(seen) {
      seen.hits > 0 and seen.hits == @hits_by(strategy)
    } else {
      @hits_by(strategy) == 0
    }
  }

  (_, sighting) = try @by_strategy.first_where(((each_strategy, _)) => each_strategy == strategy)
  sighting
}

// Returns none unless that strategy was the first to hit the branch.
pub fn Branch.find_by(self, strategy: Size) -> Sighting? {
  (finder, sighting) = try @by_strategy.first()
  if finder == strategy { sighting } else { none }
}

pub spec fn Branch.hits_by(self, strategy: Int) -> Int {
  @by_strategy.sum(entry => if entry.0 == strategy { entry.1.hits } else { 0 })
}

// Whether each strategy is listed once and has hit it, and their hits add up to the campaign's.
pub spec fn Branch.adds_up(self) -> Bool {
  @overall.hits == @by_strategy.sum(entry => entry.1.hits)
    and every entry in @by_strategy { entry.1.hits > 0 and entry.1.hits == @hits_by(entry.0) }
}

pub fn Branch.add_hits(edit self, hits: Count, spent: Spent) {
  claim @overall.hits == old @overall.hits + hits and @overall.found_at == old @overall.found_at
  claim every strategy: Size {
    @hits_by(strategy)
      == (old self).hits_by(strategy) + if strategy == spent.strategy { hits } else { 0 }
  }

  claim if (old self).adds_up() and hits > 0 { @adds_up() }

  @overall.hits += hits
  match @by_strategy.find_where(((strategy, _)) => strategy == spent.strategy) {
    some(at) => @by_strategy[at].1.hits += hits
    none => @by_strategy.push((spent.strategy, Sighting { hits, found_at: spent.by_strategy }))
  }
}
