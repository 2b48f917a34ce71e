# Notes

## Open questions
- **Who may sign up, and how much may one account store?** Anyone may, and the quotas allow each account a million campaigns. So a stranger can fill the server's memory, which took 10 seconds with 512 MB. Everyone's batches then get 507, and nothing can be deleted. The alternatives are invitations, or a storage quota for each account. Until then, keep the server where only trusted people can reach it.
- **What is an idle worker?** The spec doesn't say. Here, effort counts only if it produced coverage. A batch with no hits is idle, whatever time or executions it reports, and a batch is credited with no more executions than it has hits. A worker that is busy but stuck on the same few branches isn't idle, and its effort counts.
- **Is it worth a late verdict never to count an idle execution?** Hit counts don't show whether two branches were hit by the same executions, so a batch can hide executions that reached nothing. The estimate therefore counts only as many executions as the most-hit branch has hits. That's exact if workers report a branch that every execution reaches. If they don't, and their executions spread evenly over 20 functions, the chance is 20 times too high and `exhausted` comes 20 times later. The alternative is for each batch to say how many of its executions reached code.
- **Does a hit count mean executions or passes?** The estimate needs the number of executions that reached a branch. A count above the batch's executions can only come from a loop, and is taken as "every execution". Smaller loop counts can't be told apart, and make the estimate too hopeful, so workers should count a branch once for each execution.
- **When is a campaign exhausted?** The spec gives no threshold. Each campaign has its own, which by default is one new branch in a million executions.
- **Should running a saved input again count?** The server can't tell that from a random execution. So a worker that reloads its corpus or runs the replay set, and reports those hits, turns the branches seen once into branches seen twice, and can exhaust a campaign with a few executions. The alternative is a kind of batch that saves inputs and adds nothing to the estimate.
- **What should a campaign do when it has no room for inputs?** The limit is reached by 2,500 inputs of 2,000 branches each. After that it refuses the batches that have new inputs. If workers send those again without them, the estimate is right, but the replay set stops growing. If they don't, the campaign looks exhausted, and its auditors get no warning. The alternatives are a higher limit, or merging the hits and telling the worker that the inputs weren't saved.
- **Should a campaign be exhausted while one strategy is still finding things?** The verdict pools all of them, so 100 executions that found 50 branches are outweighed by 100 million that found none. Only auditors can see that, in the comparison. The alternative is to wait for every strategy.
- **What is equal effort?** Here it's the least that any strategy has had, and a branch counts at the end of its batch. So one short trial of a strategy shows 0 branches for every strategy whose first batch was larger. The alternative is to let the auditor choose the effort.
- **Should someone have to agree to be added?** They don't. A stranger can make a member the auditor of an engagement and then leave it, and as its last auditor that member can't leave without adding another. The alternative is an invitation that they accept.
- **What may a client see?** Progress and the overall discovery curve, but not branch names, input IDs or strategies, which may point at a finding that hasn't been reported yet.

## Rules that must always hold
1. Replaying the replay set reaches every branch that any saved input reaches.
2. No input can be taken out of the replay set without losing a branch.
3. Coverage from different builds is never merged.
4. Idle workers never make a campaign look exhausted.
5. A batch counts exactly once, however often it's sent, and one that was acknowledged is never lost.
6. Nobody sees or changes an engagement that they aren't on, and a client can only read its progress.
7. No reply to a client depends on branch names, inputs or strategies, and no reply to a stranger depends on the engagement, even through a count, an order or a refusal.

## Other rules
- Anyone may sign up and create engagements. An auditor adds a member by name, without their consent, and they may leave unless they're its last auditor. Names aren't verified, so confirm one with its owner before adding it.
- An engagement can't lose its last auditor.
- When someone stops being an auditor, the worker keys that they made for that engagement are revoked.
- When someone is made a client of any engagement, or is removed from one, a repeat of any of their earlier writes under its `idempotency-key` gets 409 `already_done` and not the first reply. The write isn't done again.
- A worker key can post to any campaign of its engagement, and can read nothing. A person's session can't post batches.
- Builds, strategies, branches and ids are compared exactly, so "V1" and "v1" are different builds.
- An idle batch's id isn't kept, and may be used again.
- A branch counts as found at the end of the batch that first hit it, so a strategy that posts very large batches looks slower at equal effort.
- The replay set prefers the input that adds the most branches, and in a tie the one whose id sorts first.
- An exhausted campaign still takes batches, and goes back to discovering if they find enough.
- A member may create 1,000 engagements. Each may have 200 people, 100 keys and 1,000 campaigns.
- Accounts, engagements, campaigns and results can't be deleted.
