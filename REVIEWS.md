# Reviews

## 2027-01-08, of ba0b7dc
**No bug found.** Tried on the built server:
- Progress, advice, curves, equal effort and the replay set against a separate model, in 150 campaigns. The release from before the advice began them, and 6,000 random batches, retirements and corrections followed, with retries and kills.
- Corrections at each limit, with odd JSON, and from a client, a stranger, a worker, a removed auditor and another engagement. In 300 races between two corrections and batches of two builds, no builds were mixed and no field was lost.
- Odd names for branches, strategies, batches and inputs, paging through them and across a restart, odd join codes, and repeats under an `idempotency-key`.
- 16 workers sending each batch twice, through four kills: each counted once. A journal cut short, a second server on the same data, and the old release on new data each refuse to start.
- The limits: a million batches, 50,000 finds, 16 strategies on 50,000 branches of 200 bytes, and eight 8 MB batches at once. One batch took at most 1.5 s, and a report under 0.5 s, even with 32 workers posting.

### For the owner to decide
Each was seen, and follows from README.md or NOTES.md, but could hurt a user. The worst is first. `stop_at_one_in` is 100 throughout.

1. **A refused find leaves no trace, so the advice can be `stop`.** After a first batch, one that hits a new branch gets `input_conflict` or `batch_conflict`, and isn't sent again. 300 quiet executions then give `exhausted` and `stop`. A 17th strategy's find is lost the same way, and retiring 15 of the others makes no room for it. Only the worker is told. Should the reports count refused batches?
2. **Ordinary inputs can be too large for a batch, and the replay set doesn't count that loss.** 200 inputs, each reaching 2,000 branches named like `contracts/Vault.sol:1234`, get 413. Sent again without them, as README.md says, the batch gets `inputs_saved` true. The replay set is empty, with `batches_with_unsaved_inputs` 0, and only `branches_without_input` shows it. Should inputs be accepted apart from a batch?
3. **Repeated inputs can crowd out one that matters.** 2,500 inputs with the same 2,000 branches fill a campaign. The only input for a new branch is then left out, though the replay set has one member. The reply and the replay set do say so. Should such an input always be saved?
4. **A faulty worker can exhaust a campaign.** One that hits only the entry branch, as when every call reverts, gets `stop`. So do two batches of 1,000 executions that each report 1,000 passes through one loop, though 999 of the executions may have been idle. Rerunning 50 saved inputs took a chance from 0.038 to 0, and the verdict to `exhausted`.
5. **A client can read `exhausted` while the advice is `keep_running`,** if a strategy has barely run. Lowering the threshold can also turn the verdict to `exhausted`, and nothing shows the client that it was lowered.
6. **A stranger who has an account can pester a member.** They can leave that member as the last auditor of an engagement named like a real one, or add them as a client, which turns their repeats into 409 `already_done`. "аnn", with a Cyrillic "а", can join beside "ann", and be added by mistake.
7. **One member can fill the memory, and nothing can be deleted.** With `STET_MEMORY=512M`, 214 batches of 5 MB took 33 s, and the next got 503. Another engagement's tiny batch still got through then.
8. **A short trial spoils the default comparison.** After a trial of 5 executions, a strategy that found 2 branches in one batch of 1,000 shows 0 at equal effort, and the trial shows 1.
9. **A build can't be corrected once a batch is merged,** even if the workers had the same typo. That's the open question in NOTES.md. Refusing it is what keeps builds apart, as SPEC.md asks.

Also noticed, and in neither file: a `from` that's been cut short gives the first page again, with 200, and a misspelled query such as `?execution=5` is ignored.

## 2027-01-08, of d908ed4
**One bug found.** This review looked where the one above didn't.

### Bug: a member whose name is an email address can't be added to any engagement
Input, with or without `JOIN_CODE`:
1. `POST /join` with `{"name": "carol@client.example", "password": "a long password"}` gives 200 and a token. She can log in too.
2. An auditor sends `POST E/people` with `{"name": "carol@client.example", "role": "client"}`.

**The right answer** is 200, after which she can read `C/progress`. README.md says that this route "gives the member `name` the `role`", NOTES.md says that an auditor adds a member by name and that names aren't verified, and SPEC.md has clients read their progress. Neither joining nor any of those files rules out such a name.

**The program** gives 400 `unknown_member`, "No member has that name.", and she gets 404 from `C/progress`. It's the same for the role "auditor" and after a restart. Her id isn't accepted in place of her name, and joining again gets 409 `taken`, so her only way in is a second account under another name.

`bob@firm` and `eve+audit@firm.co.uk` fail too, while `@bob`, `dan.smith`, `Dan Smith` and `山田` work. Someone with such a name can still create an engagement. `GET E/people` then lists them, but changing their role gets the same 400.

### Also tried on the built server, with no bug
- Batches with repeated JSON keys, odd numbers, bad UTF-8, two documents in one body, gzip, a chunked body and one cut short. Two different batches under one `idempotency-key`.
- The densest batches that fit in 8 MiB, and a replay set of 49,900 members from 100,000 inputs, read by 100 callers at once. The widest batches, retirements and advice at once, on one core.
- The quotas on people, keys, campaigns and engagements, each passed by callers at once, and paging through the full lists.
- 300 races in which two auditors demote each other while making keys: one auditor was always left, and only that one's key worked. A key revoked during an upload merged nothing.
- Writes that fail for lack of room and then recover, a linked data folder, one swapped while in use, copies of it taken under load, a flipped byte, and 300 workers on one key through a kill. No acknowledged batch was lost or counted twice, and the damaged data was refused at startup.

### More for the owner to decide
The worst is first. `stop_at_one_in` is 100.

1. **The order in which batches arrive can decide the advice.** After a first batch, four batches of 100 executions are posted, and one has a new branch. If that one arrives first, the advice is `stop`, and if last, `keep_running` with a quiet run of 0. So a fleet whose workers report together can be told to stop before any of them has run anything since the find. Should a batch count as quiet only if it began after the find?
2. **A few workers can take gigabytes of disk for 2 MB of data.** Eight workers, each with its own strategy and posting 5,000 branches once a second, took the data folder to 1 GB. It shrank only after a minute. With no pause between batches it reached 6 GB, and a restart after a kill took 18 s, or 32 s with 300 workers. One worker with no pause stayed at 11 MB. Nothing was lost, but README.md doesn't say how much disk to allow.
3. **One faulty input refuses its whole batch.** An input that lists no branches, or one that the batch didn't hit, gets 400 with no word of which input it was. README.md's advice to send a batch again without its inputs doesn't name this case, so a find can be dropped as in the first gap of the review above.
4. **A password can't be changed or reset.** There's no route for it, so a client's leaked password works until an auditor removes them. If a sole auditor forgets theirs and their session ends, nobody can read the replay set or revoke the keys.
