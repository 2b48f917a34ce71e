# Notes

## Open questions
- **What is an idle worker?** The spec doesn't say. Here, effort counts only if it produced coverage. A batch with no hits is idle, whatever time or executions it reports, and a batch is credited with no more executions than it has hits. A worker that is busy but stuck on the same few branches isn't idle, and its effort counts.
- **Is it worth a late verdict never to count an idle execution?** Hit counts don't show whether two branches were hit by the same executions, so a batch can hide executions that reached nothing. The estimate therefore counts only as many executions as the most-hit branch has hits. That's exact if workers report a branch that every execution reaches. If they don't, and their executions spread evenly over 20 functions, the chance is 20 times too high and `exhausted` comes 20 times later. The alternative is for each batch to say how many of its executions reached code.
- **Does a hit count mean executions or passes?** The estimate needs the number of executions that reached a branch. A count above the batch's executions can only come from a loop, and is taken as "every execution". Smaller loop counts can't be told apart, and make the estimate too hopeful, so workers should count a branch once for each execution.
- **When is a campaign exhausted?** The spec gives no threshold. Each campaign has its own, which by default is one new branch in a million executions.
- **What may a client see?** Progress and the overall discovery curve, but not branch names, input IDs or strategies, which may point at a finding that hasn't been reported yet.

## Rules that must always hold
1. Replaying the replay set reaches every branch that any saved input reaches.
2. No input can be taken out of the replay set without losing a branch.
3. Coverage from different builds is never merged.
4. Idle workers never make a campaign look exhausted.
5. A batch counts exactly once, however often it's sent, and one that was acknowledged is never lost.
6. Nobody sees or changes an engagement that they aren't on, and a client can only read its progress.
7. No reply to a client depends on branch names, inputs or strategies, and no reply to a stranger depends on the engagement, even through a count, an order or a refusal.

## Other rules
- Anyone may sign up and create engagements. An auditor adds a member by name, without their consent, and they may leave. Names aren't verified, so confirm one with its owner before adding it.
- An engagement can't lose its last auditor.
- When someone stops being an auditor, the worker keys that they made for that engagement are revoked.
- A worker key can post to any campaign of its engagement, and can read nothing. A person's session can't post batches.
- Builds, strategies, branches and ids are compared exactly, so "V1" and "v1" are different builds.
- An idle batch's id isn't kept, and may be used again.
- A branch counts as found at the end of the batch that first hit it, so a strategy that posts very large batches looks slower at equal effort.
- The replay set prefers the input that adds the most branches, and in a tie the one whose id sorts first.
- An exhausted campaign still takes batches, and goes back to discovering if they find enough.
- A member may create 1,000 engagements. Each may have 200 people, 100 keys and 1,000 campaigns.
- Accounts, engagements, campaigns and results can't be deleted.
