# Notes

## Rules that must always hold
1. The replay set reaches every branch that any saved input reaches, and no input can be taken out of it without losing a branch.
2. Coverage from different builds is never merged, so a campaign's build can't be corrected once it has merged a batch.
3. Idle workers never make a campaign look exhausted, or bring the advice to stop any nearer.
4. The advice is never `stop` until the campaign, and each strategy that isn't retired, has had three times `stop_at_one_in` executions that reached code since its last find.
5. `more_executions` is 0 exactly when the verdict beside it is `exhausted`.
6. A batch counts exactly once, however often it's sent, and one that was acknowledged is never lost.
7. Inputs that are faulty or don't fit never change a campaign's effort, coverage, chance, verdict or advice.
8. A saved input never changes.
9. A correction takes effect whole or not at all, and never changes any campaign's effort, hits or saved inputs. One that was acknowledged is never lost.
10. Nobody sees or changes an engagement that they aren't on. A client can only read its progress, and only its auditors can change its campaigns' settings.
11. No reply to a client depends on branch names, inputs, strategies or which of them are retired, since those may point at a finding that hasn't been reported yet. No reply to a stranger depends on the engagement. Both hold even of a count, an order or a refusal.
12. Following `next` gives each of a member's engagements, and each of an engagement's campaigns, exactly once.
13. With a join code set, nobody gets an account without it. The code is never in a reply, the log or the saved data.
14. Once a change of password is acknowledged, no earlier session works, and nor does any password but the new one.

## Other rules

### People and keys
- An auditor adds a member without their consent. Any name that can join can be added, in either role, and its case is ignored.
- An engagement's last auditor can't leave or become a client.
- When someone stops being an auditor, the worker keys that they made for that engagement are revoked.
- When someone is made a client of any engagement, or is removed from one, a repeat of any of their earlier writes under its `idempotency-key` gets 409 `already_done` and not the first reply. The write isn't done again.
- A worker key can post to any campaign of its engagement, and can read nothing. A person's session can't post batches.
- A member may create 1,000 engagements. Each may have 200 people, 100 keys and 1,000 campaigns.
- Accounts, engagements, campaigns and results can't be deleted.

### Batches and inputs
- Builds, strategies, branches and ids are compared exactly, so "V1" and "v1" are different builds.
- A worker that is busy but stuck on the same few branches isn't idle.
- An idle batch's id isn't kept, and may be used again.
- An exhausted campaign still takes batches, and goes back to discovering with any find.
- An input that was left out isn't remembered. A later batch may offer it again, even with other branches, but a retry of its own batch never saves it.
- An input whose id, or one of whose branches, isn't a text of 1 to 200 bytes is malformed and not just faulty, so its batch gets 400.
- A branch with a hit count of 0 wasn't hit, so an input that lists it is faulty, even if it's already saved.
- A batch whose `faulty_inputs` run to megabytes gets 409 `already_done` if it's repeated under its `idempotency-key`. Without that header it gets `duplicate`.
- Eight workers who have a strategy each, and post the same 5,000 branches once a second, keep a new server's data folder under 200 MB.

### Reports
- A branch counts as found at the end of the batch that first hit it, so a strategy that posts very large batches looks slower at equal effort.
- The replay set prefers the input that adds the most branches, and in a tie the one whose id sorts first.

### Retirements and corrections
- Strategies can be retired and put back, and the name and threshold corrected, even in a campaign that takes no more batches.
- A client or a stranger who sends a retirement or a correction gets their 403 or 404 even if its fields are wrong. So does an auditor who corrects a campaign that their engagement doesn't have.
- Nothing records a campaign's earlier settings, and nobody is told of a correction. If two set the same field, the later one wins.
