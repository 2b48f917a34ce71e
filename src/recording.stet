// Merges a worker's batch into the tables.
part of campaigns

// `inputs_saved` is false if any of the batch's inputs was left out. `faulty_inputs` is none unless
// the batch has just been merged, and had some.
pub data Receipt { inputs_saved: Bool, faulty_inputs: List<Label>? = none }

spec fn Receipt.reports(self, input: Label) -> Bool {
  @faulty_inputs is some(faulty) and faulty.has(input)
}

pub type Outcome = merged(Receipt) | duplicate(Receipt) | idle
pub Outcome is Json { tag = :member("outcome") }

// Merges a batch into a campaign. `digest` is the batch's. If this fails, the change that it's in
// has to be dropped.
pub fn Campaigns.record(
  edit self,
  worker: Worker,
  id: Str,
  batch: Batch,
  digest: Digest,
  now: Moment,
) -> Outcome {
  spec target = (worker.engagement, id)
  spec this_batch = (worker.engagement, id, batch.id)
  spec was_valid = (old self).is_valid()
  spec is_same_build = old @campaigns.row(target) is some(found) and found.build == batch.build
  spec is_repeat = (old @batches).row(this_batch) is not none
  spec is_new_work = is_same_build and not is_idle(batch) and not is_repeat
  spec credited = min(batch.executions, batch.hits.values().sum())

  claim if was_valid and succeeds { @is_valid() }
  claim @keeps_numbers(old self)

  // Coverage goes only to a campaign of the batch's build, and no other campaign's changes.
  claim if not is_same_build { fails and identical(self, old self) }
  claim @campaigns.differs_only_at(old @campaigns, target)
  claim differs_only_under(@branches, old @branches, target)
  claim differs_only_under(@inputs, old @inputs, target)
  claim @left_out.differs_only_at(old @left_out, this_batch)

  // An idle batch changes nothing, and nor does one whose id has been merged.
  claim if is_idle(batch) or is_repeat { identical(self, old self) }

  // Every other batch of the right build is merged, whatever its inputs are, and its id is kept.
  claim is_new_work == (succeeds and result is :merged(_))
  claim if is_new_work { @batches.row(this_batch) is not none }

  // The campaign gains no more executions than the batch has hits to show for.
  claim if is_new_work {
    executions_of(self, target) == executions_of(old self, target) + credited
  }

  // Each of its hits is counted once.
  claim if is_new_work { has_added_hits(@branches, old @branches, target, batch) }

  // The batch's strategy gains the same effort and hits, and no other strategy gains any.
  claim if is_new_work {
    old @campaigns.row(target) is some(before)
      and @campaigns.row(target) is some(after)
      and after.has_gained(before, batch.strategy, credited, batch.cpu_ms)
      and has_added_hits_by(
        @branches,
        old @branches,
        target,
        batch,
        before.position_of(batch.strategy),
      )
  }

  // Only a find starts their quiet runs again, and puts the strategy back in use.
  claim if was_valid and is_new_work {
    old @campaigns.row(target) is some(before)
      and @campaigns.row(target) is some(after)
      and has_tallied(
        after,
        before,
        before.position_of(batch.strategy),
        is_find(batch, old @branches, target),
      )
  }

  // The worker is told whether any of the batch's inputs was left out, and so is a retry.
  claim if was_valid and succeeds and result is :merged(receipt) | :duplicate(receipt) {
    receipt.inputs_saved == (@left_out.row(this_batch) is none)
  }

  // Just the faulty inputs are reported, and `inputs_saved` is true only if all are saved.
  claim if was_valid and succeeds and result is :merged(receipt) {
    every input: Label {
      receipt.reports(input) == is_faulty(input, batch, old self, target)
    }
  }

  claim if was_valid and succeeds and result is :merged(receipt) {
    receipt.inputs_saved == every input, _ in batch.inputs {
      not receipt.reports(input) and @input_at(target, input) is not none
    }
  }

  // A faulty input is left out. Any other that's saved has just the branches that it listed.
  claim if was_valid and is_new_work {
    every input, listed in batch.inputs {
      if is_faulty(input, batch, old self, target) {
        identical(@input_at(target, input), (old self).input_at(target, input))
      } else {
        if @input_at(target, input) is some(reach) { has_just(reach, @branches, target, listed) }
      }
    }
  }

  // One that isn't faulty is left out only if there wasn't room for all that the batch listed, and
  // then only the inputs of its finds are saved. Those have more room, and are all saved or none.
  claim if was_valid and is_new_work {
    used = (old self).usage_at(target)
    every input, listed in batch.inputs {
      if not is_faulty(input, batch, old self, target) and @input_at(target, input) is none {
        not used.would_fit(batch, :usual)
          and has_saved_only_finds(self, old self, target, batch)
          and if has_new_branch(listed, old @branches, target) {
            identical(@inputs, old @inputs) and not used.would_fit(batch, :for_finds)
          }
      }
    }
  }

  // No other input takes a campaign past the usual limits.
  claim if was_valid and succeeds {
    has_saved_only_finds(self, old self, target, batch) or @usage_at(target).is_within(:usual)
  }

  // An input that the batch doesn't list reaches what it did before.
  claim if was_valid and succeeds {
    every input: Label {
      every branch: Text {
        batch.inputs.has(input)
          or @reaches(target, input, branch) == (old self).reaches(target, input, branch)
      }
    }
  }

  key: CampaignKey = (worker.engagement, id)
  var row = error.found(@campaigns.get(key))
  if batch.build != row.build {
    fail error.conflict("This campaign is for another build.", code: "wrong_build")
  }

  // Counting a retry would turn the branches seen once into branches seen twice, and the campaign
  // would look exhausted. So a batch's id is kept for good, unlike an idempotency key.
  batch_key: RowKey = (key.0, key.1, batch.id)
  if @batches.get(batch_key) is some(earlier) {
    if earlier == digest {
      return :duplicate(Receipt { inputs_saved: not @left_out.has(batch_key) })
    }

    fail error.conflict("Another batch has that id.", code: "batch_conflict")
  }

  effort = batch.counted_effort() else return :idle
  spent = row.add_effort(batch.strategy, effort, now)

  // Adding effort changes no tally or retirement, even for a strategy that's new.
  prove old @campaigns.row(key) is some(before)
    and row.tally == before.tally
    and tally_of(row, spent.strategy) == tally_of(before, spent.strategy)
    and row.strategies[spent.strategy].is_retired
      == (before.strategies.get(spent.strategy)?.is_retired else false)

  prove if was_valid { has_true_tallies(row, @branches, key) }
  first_new = @branches.count_under(key)  // Branches are numbered in the order that they're found.
  numbers = merge_and_tally(edit @branches, edit row, key, batch, spent)
  proof {
    if was_valid {
      keep_their_meaning(@inputs, @branches, old @branches)
      all_numbers_mean_names(numbers, @branches, key)
    }
  }

  // The batches that have new inputs are those that found something. So they're merged even if
  // their inputs are faulty or don't fit, or the rest would make the campaign look exhausted.
  receipt = save_inputs(edit @inputs, edit row.saved_reach, key, batch, numbers, first_new)
  prove if was_valid { are_readable(@inputs, @branches) }
  if not receipt.inputs_saved { @left_out.insert(batch_key, ()) }
  prove if was_valid { has_true_tallies(row, @branches, key) }
  @campaigns.put(key, row)
  proof {
    if was_valid {
      others_stay_tallied(@campaigns, old @campaigns, @branches, old @branches, key)
    }
  }

  @batches.insert(batch_key, digest)
  :merged(receipt)
}

spec fn executions_of(tables: Campaigns, key: CampaignKey) -> Int {
  tables.campaigns.row(key)?.effort.executions else 0
}
