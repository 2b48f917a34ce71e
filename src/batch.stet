// What a worker posts, and how much of it counts as effort.
import json { Json }
import sha256

// A build, a strategy, a batch, a branch or an input, as workers name it. Two are the same only if
// they're spelled the same.
pub type Label = Text where 1 <= it.size <= 200

pub type Count = Int where it >= 0

// A campaign's million batches then add up to a number that any reader of JSON keeps exact.
pub type BatchCount = Int where 0 <= it <= 1_000_000_000

pub data Effort { executions: Count = 0, cpu_ms: Count = 0 }

pub fn Effort.plus(self, more: Effort) -> Effort {
  Effort { executions: @executions + more.executions, cpu_ms: @cpu_ms + more.cpu_ms }
}

// A batch is merged in one change, which other writers wait for, and which the store stops after
// about a second. These sizes keep the largest well under that.
pub type Hits = Map<Label, Count> where it.size <= 25_000, "may have at most 25,000 branches"
pub type Inputs = Map<Label, List<Label>> where it.size <= 10_000, "may have at most 10,000 inputs"

// All that a worker has done since its last batch. `hits` has a count for each branch, and
// `inputs` has all the branches that each saved input reaches. An input may be faulty, which is no
// reason to refuse its batch.
pub data Batch {
  id: Label,
  build: Label,
  strategy: Label,
  executions: BatchCount,
  cpu_ms: BatchCount,
  hits: Hits,
  inputs: Inputs = Map(),
}

pub Batch is Json

// A worker is idle if it ran nothing, or if what it ran reached no code.
pub spec fn is_idle(batch: Batch) -> Bool {
  batch.executions == 0 or every _, count in batch.hits { count == 0 }
}

// Returns how many executions reached a branch that has this hit count. A count above the batch's
// executions comes from a loop, and mustn't make a branch that one input found look well known.
pub fn Batch.counted_hits(self, count: Count) -> BatchCount { min(count, @executions) }

// Returns the effort to credit, or none if the worker was idle. An execution that hit no branch
// says nothing about what's left to find, so no more of them count than there are hits.
pub fn Batch.counted_effort(self) -> Effort? {
  claim (result is none) == is_idle(self)
  claim if result is some(effort) {
    effort.executions == min(@executions, @hits.values().sum()) and effort.cpu_ms == @cpu_ms
  }

  var executions: BatchCount = 0
  for _, count in @hits {
    executions = min(executions + @counted_hits(count), @executions)
  }

  if executions == 0 { none } else { Effort { executions, cpu_ms: @cpu_ms } }
}

pub type Digest = [u8; 32]

// Tells a retry from another batch that has the same id. The order of the JSON makes no difference.
pub fn Batch.digest(self) -> Digest {
  hits = @hits.map((branch, count) => (copy branch, count)).sorted()
  inputs = @inputs.map((input, reached) => (copy input, reached.sorted())).sorted()
  sha256.sha256(json.encode((@build, @strategy, @executions, @cpu_ms, hits, inputs)))
}
