// The replay set as an auditor gets it. replay.stet knows inputs by their positions and branches by
// their numbers, and the claims here say the same of the ids and names that workers sent.
import json { Json }
import ./access { Auditor }
import ./campaigns { Campaigns }
import ./replay

pub data ReplayInput { id: Text, branches: Int }

// `branches_without_input` were hit, but by no input that was saved, so no replay reaches them.
pub data ReplaySet {
  build: Text,
  saved_inputs: Int,
  branches: Int,
  branches_without_input: Int,
  batches_with_unsaved_inputs: Int,
  inputs: List<ReplayInput>,
}

pub ReplaySet is Json

pub fn ReplaySet.new(tables: Campaigns, auditor: Auditor, campaign: Str) -> ReplaySet {
  spec key = (auditor.engagement, campaign)
  claim succeeds == (tables.campaign_at(key) is not none)
  claim if succeeds { tables.campaign_at(key)?.build == result.build }

  // Some member reaches each branch that any saved input does.
  claim if succeeds {
    every input: Text {
      every branch: Text {
        if tables.reaches(key, input, branch) {
          any member in result.inputs { tables.reaches(key, member.id, branch) }
        }
      }
    }
  }

  // Each member is a saved input that reaches a branch that no other member does.
  claim if succeeds and tables.is_valid() {
    every k in 0..result.inputs.size {
      any branch: Text {
        every j, member in result.inputs { tables.reaches(key, member.id, branch) == (j == k) }
      }
    }
  }

  build = tables.get(auditor.as_reader(), campaign).build
  saved = tables.saved_inputs(auditor, campaign)
  members = replay.select(saved.map(((_, reach)) => copy reach))

  covered = count_covered(saved, members)
  inputs = members.map(at => ReplayInput { id: saved[at].0, branches: saved[at].1.size })
  prove every branch: Text {
    if tables.number_at(key, branch) is some(number) {
      every j, member in inputs {
        tables.reaches(key, member.id, branch) == saved[members[j]].1.has(number)
      }
    }
  }

  prove every k in 0..members.size {
    any number in saved[members[k]].1 {
      every j in 0..members.size { saved[members[j]].1.has(number) == (j == k) }
    }
  }

  prove if tables.is_valid() {
    every k in 0..members.size {
      any branch: Text {
        tables.number_at(key, branch) is some(number)
          and every j in 0..members.size { saved[members[j]].1.has(number) == (j == k) }
      }
    }
  }

  ReplaySet {
    build,
    saved_inputs: saved.size,
    branches: covered,
    branches_without_input: tables.coverage(auditor.as_reader(), campaign).size - covered,
    batches_with_unsaved_inputs: tables.count_left_out(auditor, campaign),
    inputs,
  }
}

fn count_covered(saved: [(Text, replay.Reach)], members: [Size]) -> Size {
  var covered = Set<replay.BranchNumber>()
  for at in members { covered.extend(saved[at].1) }
  covered.size
}
