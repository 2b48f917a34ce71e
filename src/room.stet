// How much room a campaign has for saved inputs.
import ./batch { Batch, Count, Label }
import ./replay { Reach }

// Any input may take the usual room. One that reaches a branch new to the campaign may take it past
// that, as far as the room for finds. Every saved input counts against both.
pub table Room | max_inputs: Int | max_reach: Int {
  usual        | 100_000         | 5_000_000
  for_finds    | 110_000         | 6_000_000
}

// How many inputs a campaign has saved, and how many branches they list between them.
pub data Usage { inputs: Count, reach: Count }

pub fn Usage.is_within(self, room: Room) -> Bool {
  claim result == SpecUsage { inputs: @inputs, reach: @reach }.is_within(room)

  @inputs <= room.max_inputs and @reach <= room.max_reach
}

pub fn Usage.plus(self, new: Map<Label, Reach>) -> Usage {
  Usage { inputs: @inputs + new.size, reach: @reach + new.values().sum(reach => reach.size) }
}

// The claims judge `Usage` by this, whose numbers have no limit.
pub spec data SpecUsage { inputs: Int, reach: Int }

pub spec fn SpecUsage.is_within(self, room: Room) -> Bool {
  @inputs <= room.max_inputs and @reach <= room.max_reach
}

pub spec fn SpecUsage.plus(self, new: Map<Label, Reach>) -> SpecUsage {
  SpecUsage { inputs: @inputs + new.size, reach: @reach + new.values().sum(reach => reach.size) }
}

// Whether there's room for all that the batch lists. This counts an input that's faulty or already
// saved, and a branch that's listed twice, which take no room.
pub spec fn SpecUsage.would_fit(self, batch: Batch, room: Room) -> Bool {
  listed = batch.inputs.values().sum(names => names.size)
  SpecUsage { inputs: @inputs + batch.inputs.size, reach: @reach + listed }.is_within(room)
}
