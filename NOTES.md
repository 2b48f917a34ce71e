# Notes

## Open questions
- **Should `POST /password` refuse a `new_password` that's the current one?** The ticket gives it only the limits that it has on joining, so it's accepted, and ends the earlier sessions. The password hasn't changed then, so it still works, and rule 19 doesn't protect someone who re-enters one that has leaked.

## Rules that must always hold
1. Replaying the replay set reaches every branch that any saved input reaches.
2. No input can be taken out of the replay set without losing a branch.
3. Coverage from different builds is never merged.
4. Idle workers never make a campaign look exhausted.
5. A batch counts exactly once, however often it's sent, and one that was acknowledged is never lost.
6. Nobody sees or changes an engagement that they aren't on, and a client can only read its progress.
7. No reply to a client depends on branch names, inputs, strategies or which of them are retired, and no reply to a stranger depends on the engagement, even through a count, an order or a refusal.
8. Following `next` gives each of a member's engagements, and each of an engagement's campaigns, exactly once.
9. Inputs that are faulty or don't fit never change a campaign's effort, coverage, chance, verdict or advice.
10. With a join code set, nobody gets an account without it.
11. The join code is never in a reply, the log or the saved data.
12. The advice is never `stop` until the campaign, and each strategy that isn't retired, has had three times `stop_at_one_in` executions that reached code since its last find. Idle workers and retries never bring that nearer.
13. `more_executions` is 0 exactly when the verdict beside it is `exhausted`.
14. Only an engagement's auditors can change its campaigns' settings.
15. A correction takes effect whole or not at all, and one that was acknowledged is never lost.
16. A correction never changes any campaign's effort, hits or saved inputs.
17. A saved input never changes.
18. A campaign's build can't be corrected once it has merged a batch.
19. Once a change of password is acknowledged, neither the old password nor any earlier session works.

## Other rules
- Any member may create engagements. An auditor adds a member by name, without their consent, and they may leave unless they're its last auditor. Any name that can join can be added, in either role, and its case is ignored.
- A client sees a campaign's settings, progress and overall discovery curve, but not branch names, input IDs or strategies, which may point at a finding that hasn't been reported yet.
- An engagement can't lose its last auditor.
- When someone stops being an auditor, the worker keys that they made for that engagement are revoked.
- When someone is made a client of any engagement, or is removed from one, a repeat of any of their earlier writes under its `idempotency-key` gets 409 `already_done` and not the first reply. The write isn't done again.
- A batch whose `faulty_inputs` run to megabytes gets 409 `already_done` if it's repeated under its `idempotency-key`. Without that header it gets `duplicate`.
- A worker key can post to any campaign of its engagement, and can read nothing. A person's session can't post batches.
- Builds, strategies, branches and ids are compared exactly, so "V1" and "v1" are different builds.
- Effort counts only if it produced coverage. A batch with no hits is idle, whatever time or executions it reports, and a batch is credited with no more executions than it has hits. A worker that is busy but stuck on the same few branches isn't idle.
- The estimate counts only as many executions as the most-hit branch has hits. If workers report no branch that every execution reaches, and their executions spread evenly over 20 functions, the chance is 20 times too high and `exhausted` comes 20 times later.
- A hit count is the number of executions that reached a branch, and not of passes through it. A count above the batch's executions is taken as "every execution".
- Workers leave reruns of saved inputs out of their batches.
- The verdict in progress pools all of a campaign's strategies. Each campaign has its own threshold, which by default is one new branch in a million executions.
- An idle batch's id isn't kept, and may be used again.
- An input that was left out isn't remembered. A later batch may offer it again, even with other branches, but a retry of its own batch never saves it.
- Only the batch that first hits a branch gets the further room for that branch's inputs. If it has no input for it, or that one is left out, a later batch's has only the usual room.
- An input whose id, or one of whose branches, isn't a text of 1 to 200 bytes is malformed and not just faulty, so its batch gets 400.
- A branch with a hit count of 0 wasn't hit, so an input that lists it is faulty, even if it's already saved.
- Equal effort is the executions and the CPU time that the auditor asks for. A half that isn't given is the least that any strategy has had, and a strategy that has had less than was asked for shows null.
- A branch counts as found at the end of the batch that first hit it, so a strategy that posts very large batches looks slower at equal effort.
- The replay set prefers the input that adds the most branches, and in a tie the one whose id sorts first.
- An exhausted campaign still takes batches, and goes back to discovering with any find.
- Quiet runs go by the order in which batches arrive. A batch that arrives after a find counts as quiet, even if it ran before it.
- A branch that's new to a strategy, but that another has already hit, isn't a find. It doesn't end that strategy's quiet run or its retirement.
- Strategies can be retired and put back, and the name and threshold corrected, even in a campaign that takes no more batches.
- A client or a stranger who sends a retirement or a correction gets their 403 or 404 even if its fields are wrong. So does an auditor who corrects a campaign that their engagement doesn't have.
- Nothing records a campaign's earlier settings, and nobody is told of a correction. If two set the same field, the later one wins.
- A batch that is itself too large is refused, however much room its campaign has, and its worker sends it again without its inputs.
- The batch that takes a campaign past 50,000 branches is merged, and is its last.
- A member may create 1,000 engagements. Each may have 200 people, 100 keys and 1,000 campaigns.
- Eight workers who have a strategy each, and post the same 5,000 branches once a second, keep a new server's data folder under 200 MB.
- Accounts, engagements, campaigns and results can't be deleted.
