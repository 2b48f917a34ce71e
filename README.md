# Fuzzing Campaign Progress

This is an HTTP service for auditors who fuzz smart contracts, and have to decide when to stop. Their workers post batches of coverage. The service merges them, draws discovery curves, estimates whether more running will find anything new, and says when to stop and what to run next. It also compares strategies, and picks a small set of inputs to replay. Clients can read the progress of their own audit.

An *engagement* is one audit, with its auditors, clients and worker keys. It has *campaigns*, each of which is all the fuzzing of one build, by any number of strategies.

## Trying it

Build the server and start it. It listens on 127.0.0.1:8080, and saves its data in data/.

    stet build
    tmp/main

Then run this in another shell, which needs curl and python3. Ann joins, starts an engagement and a campaign, and makes a key for her workers. A worker posts one batch, and Ann reads the reports.

```sh
api=http://127.0.0.1:8080
field() { python3 -c "import json, sys; print(json.load(sys.stdin)['$1'])"; }
token=$(curl -s $api/join --json '{"name": "ann", "password": "a long password"}' | field token)
ann() { curl -s -H "Authorization: Bearer $token" "$@"; echo; }

audit=$api/engagements/$(ann $api/engagements --json '{"name": "Vault audit"}' | field id)
campaign=$audit/campaigns/$(ann $audit/campaigns --json '{"name": "Vault", "build": "9f2c1e"}' | field id)
key=$(ann $audit/keys --json '{"label": "fleet"}' | field key)

curl -s $campaign/batches -H "Authorization: Bearer $key" --json '{
  "id": "worker-1/1", "build": "9f2c1e", "strategy": "random", "executions": 1000, "cpu_ms": 250,
  "hits": {"Vault:12": 1000, "Vault:40": 37, "Vault:88": 1},
  "inputs": {"in-a": ["Vault:12", "Vault:40"], "in-b": ["Vault:12", "Vault:40", "Vault:88"]}
}'; echo

ann $campaign/progress  # 3 branches, 1 seen once, a chance of 0.001, "discovering"
ann $campaign/advice    # "keep_running", with "random" to run next
ann $campaign/replay    # just in-b
```

Ann can only join once, so choose another name to run it again. Read [Hosting it](#hosting-it) before you let anyone else reach the server.

## The three main rules

SPEC.md gives three rules. [The last section](#whats-proved-and-whats-only-tested) says what their proofs take on trust, and how the other rules are checked.

| Rule | Proved | Only tested |
|-|-|-|
| The replay set covers every branch reached by any saved input, and no member can be removed without losing one. | Its members are saved inputs. Together they reach every branch that any saved input does, and each reaches one that no other member does. | The choice is greedy, and the reply's counts are right. The set needn't be the smallest possible. |
| Coverage from different builds is never merged. | A batch that names another build is refused and changes nothing. No batch changes another campaign's coverage, and no route changes the build of a campaign that has any. | When a first batch races a correction of the build, just one of them wins, even through a crash. |
| Idle workers never make a campaign look exhausted. | A batch with no executions or no hits changes nothing. Any other is credited with no more executions than it has hits. | Idle executions within a busy batch never lower a chance, lengthen a quiet run or bring on `exhausted` or `stop`. |

## Routes

E stands for `/engagements/ID`, and C for `E/campaigns/ID`. A client may use the routes marked "client", and an auditor may too. Someone who isn't on the engagement gets 404.

| Route | Who | What |
|-|-|-|
| `POST /join`, `POST /login` | anyone | Takes `name` and `password`, and returns a `token`. Joining also takes the `code`, if one is set |
| `POST /logout` | member | Ends the session |
| `POST /password` | member | Takes the current `password` and a `new_password`, ends all of the caller's sessions, and returns a new `token` |
| `POST /engagements` | member | Takes `name`. The caller becomes its auditor |
| `GET /engagements` | member | The caller's engagements and roles |
| `GET E/people`, `POST E/people` | auditor | Lists people, or gives the member `name` the `role` "auditor" or "client" |
| `DELETE E/people/ID` | auditor, or that person | Removes someone |
| `GET E/keys`, `POST E/keys`, `DELETE E/keys/ID` | auditor | Worker keys. A new one takes a `label`, and from ten minutes after login the `password`. It's shown once |
| `POST E/campaigns` | auditor | Takes `name`, `build` and `stop_at_one_in`, which defaults to 1,000,000 |
| `GET E/campaigns`, `GET C` | client | Campaigns and their settings |
| `PATCH C` | auditor | Takes any of `name`, `build` and `stop_at_one_in`, and returns the settings |
| `POST C/batches` | worker key | Merges a batch |
| `GET C/progress` | client | Effort, branches, the chance of new coverage, a verdict and a forecast of what's left |
| `GET C/advice` | auditor | Whether to stop, which strategy to run next, and each strategy's verdict and forecast |
| `POST C/retirements` | auditor | Takes `strategy`, and `retired` as true or false, and returns the advice |
| `GET C/curve` | client | Branches found against executions and CPU time |
| `GET C/branches` | auditor | Each branch's merged hits |
| `GET C/strategies` | auditor | Each strategy's coverage in all, at equal effort and that no other has, and its chance of finding something new to the campaign |
| `GET C/strategies/curve?name=NAME` | auditor | One strategy's curve. `C/strategies/NAME/curve` gives it too, unless the name is one that a path can't hold, such as `./fuzz.sh` |
| `GET C/replay` | auditor | The replay set, how many branches no saved input reaches, and how many batches had an input left out |
| `GET /healthz` | anyone | Whether the server is up |

**Names aren't verified, and an email address is no more verified than any other name.** Anyone who can join can take "carol@client.example", so confirm with its owner that an account is theirs before adding it.

The lists of engagements, campaigns and branches take `limit`, up to 1,000, and `from`, which is the previous page's `next`. An error is `{"error": CODE, "message": …}`.

## Passwords

`POST /password` gives 403 for a wrong `password`, and 400 for a `new_password` that joining wouldn't accept. Neither changes anything. A change keeps the member's roles and the worker keys that they made, so after a leak, look at `E/keys` and `E/people` for any that someone else added.

A `new_password` that's the current one is accepted. It ends the earlier sessions, but that password still logs in, so choose a different one after a leak.

**A forgotten password can't be reset, so give each engagement two auditors.** The other can then add a new account for whoever is locked out.

## Corrections

`PATCH C` corrects a campaign's settings, within the limits that they have when it's made. A field that's left out keeps its value, and a null or an unknown field gets 400. A correction that's refused changes nothing.

Verdicts, forecasts and the advice go by a new `stop_at_one_in` at once, as if the campaign had been made with it. Its results, quiet runs, retirements and `last_active_at` stay as they are.

**The build can only be changed until the first batch is merged.** After that, another build gets 409 `has_coverage`, since its batches would be merged with the old build's coverage. Start a new campaign for it. Batches that were idle or got `wrong_build` don't count, and naming the build that the campaign already has is harmless.

## Batches

A batch has what a worker did since its last one, and not running totals. `hits` says how many executions reached each branch, so count a branch once for each execution, however often a loop passes it. Leave out reruns of saved inputs, such as reloading a corpus. The server can't check either of those, and both mistakes make rare branches look well known, which can bring on a false `exhausted`.

A hit count above the batch's `executions` is taken to mean every execution, and a batch is credited with no more executions than it has hits.

`inputs` is optional, and gives all the branches that each saved input reaches. Ids have to be unique across the campaign's workers. If a reply is lost, send the same batch again.

An input is *faulty* if it lists no branches, lists one that its batch didn't hit, or has the id of one that was saved with other branches. It's left out and takes no room, and the rest of its batch is handled as usual. A `merged` reply lists the ids of any such inputs, sorted, in `faulty_inputs`.

| Reply | Meaning |
|-|-|
| 201 `merged` | It's counted and on disk |
| 200 `duplicate` | It had already been merged |
| 200 `idle` | It had no executions or no hits, so nothing changed |
| 409 `wrong_build` | The campaign is for another build |
| 409 `batch_conflict` | A different batch has that id |

A batch that's refused changes nothing. One may have 8 MiB, 25,000 branches, 10,000 inputs, and a billion each of executions and CPU milliseconds. A name or an id has 1 to 200 bytes. A campaign holds 16 strategies and a million batches. Past those, a batch gets 409 `conflict`. The batch that takes a campaign past 50,000 branches is its last, and every new one after it gets that 409 too.

A campaign also holds 100,000 inputs, which list 5 million branches between them. If a batch's new inputs don't all fit, its effort and hits are merged as usual, and only the inputs that reach a branch which it's the first to hit are saved. Those may take the campaign up to 110,000 inputs and 6 million branches, and if they don't all fit within that, none is saved. The usual limits count every saved input, and a later batch's are saved if they fit.

Each `merged` or `duplicate` reply has `inputs_saved`, which is false if any of that batch's inputs was left out, for any reason. `C/replay` counts those batches in `batches_with_unsaved_inputs`.

If a batch's inputs make it malformed or too large, send it again without them. Those are the batches that found something, so dropping them makes the campaign look exhausted.

## The estimate

If n executions have hit f branches exactly once, `chance_of_new` is f / n, or 1 if that's more. This is the Good-Turing estimate of the chance that the next execution reaches a new branch. **The chance runs low for guided fuzzers,** which mutate each discovery, so that a new branch is seldom seen just once.

n is `confirmed_executions`, the hits of the most-hit branch, since any executions beyond those may have been idle. So have workers report a branch that every execution reaches, such as the contract's entry. Without one, n is less than `executions`, the chance is too high and `exhausted` comes late. If the executions spread evenly over 20 functions, for example, the chance is 20 times too high.

A *find* is a merged batch that hits a branch new to the campaign, and `quiet_executions` is how much n has grown since the end of the last one. The `verdict` is `not_started` while n is 0. It's `exhausted` when (f + 1) / n is at most 1 / `stop_at_one_in` and `quiet_executions` is at least three times `stop_at_one_in`, and otherwise `discovering`.

Quiet runs go by the order in which batches arrive, so work that was done alongside a find counts as quiet if it's posted after it. **Keep one round of the whole fleet's batches well below `stop_at_one_in` executions,** or the advice can be `stop` before the workers have run much since the find.

`more_executions` is the fewest further confirmed executions that would make it exhausted, and `more_cpu_ms` is how long that many would take at the pace so far. **A forecast assumes no more finds,** and no change in f. Each is capped at 10^15, and is null until a batch has been merged.

The verdict in `C/progress` pools all of the campaign's strategies. The estimate assumes that testing goes on as before, with the same mix of strategies. A little-used strategy may still be finding things in an exhausted campaign, so look at `C/advice` before stopping. It says nothing about code that these strategies can't reach.

## Advice

`C/advice` gives each strategy a verdict and a forecast by the same rules, from its own figures in `C/strategies` and its own last find. Reaching a branch that another strategy has already hit isn't a find, and one that has made no find has been quiet throughout. `advice` is `stop` when the campaign is exhausted, and so is every strategy that isn't retired, and otherwise `keep_running`. `run_next` is the strategy with the fewest quiet executions, of those that are neither exhausted nor retired. A tie goes to the first listed, and it's null if there is none.

The advice says whether more fuzzing is worthwhile, and not whether the campaign has room for it. A campaign that takes no more batches can stay `keep_running` for good, and the work then goes on in a new campaign.

Retire an abandoned trial so that it doesn't hold up the advice. Its batches, old and new, still count in every report and limit, and a new find of its own puts it back in use.

## Equal effort

`C/strategies` counts the branches that each strategy had found by `common_effort`, which by default is the fewest executions and the least CPU time that any of them has had. A short trial makes that too small to be useful, so the query may give `executions`, `cpu_ms` or both, as in `?executions=1000000`. Each is a whole number from 1 to 10^15, and replaces its own half. A strategy that has had less shows null in `branches_at_common_executions` or `branches_at_common_cpu_ms`.

## Hosting it

`HOST` and `PORT` say where the server listens, `DATA` is the folder for its data, and `HOSTS` lists the names that it answers to once it's deployed.

**Set `JOIN_CODE` wherever strangers can reach the server.** Without it anyone may join, and any member can fill the server's memory, which stops every audit. With it, `POST /join` needs exactly that text in its field `code`, and otherwise gets 403 `wrong_code`. The server doesn't start if it's set and has fewer than 16 bytes. Guesses aren't limited, so make it random, as with `openssl rand -hex 16`. Setting or changing it leaves existing accounts, sessions and keys working.

**Give the data folder 500 MB of disk, or twelve times the size of the data if that's more.** A batch saves each branch that it hit again, with every strategy's count. The server drops the stale copies once the folder passes 32 MB and four times its size after it last did so. Eight workers that had a strategy each, and posted 5,000 branches once a second, kept it under 60 MB, though they wrote over 10 MB a second. With 25,000 branches, 16 strategies and no pause, it reached 330 MB. To write less, post less often.

**Take a backup before you upgrade from a release that had no advice.** Those releases won't open the data once this one has merged a batch or retired a strategy. They also didn't save the confirmed executions at each find. For a find that one of them merged, that count is taken to be the smaller of `executions` at that find and `confirmed_executions` at the upgrade, which can only make the quiet run shorter.

## What's proved, and what's only tested

`stet prove --thorough` checks the proofs, and `stet test --thorough --scripts` runs the tests. All of the proofs, including those of [the three main rules](#the-three-main-rules), have these gaps:
- They cover calls that return, and trust the store's tables to work as documented.
- A sentence that says "no route" is proved of every route. Any other is proved of the code that works out the answer. Signing the caller in, reading their request, handing that code the right campaign and figures, and sending its answer are only tested.
- Several rules need the saved data to be consistent, as src/validity.stet sets out. A new store is proved to be, and every route to keep it so, but data that's read from disk isn't checked.

### Merging batches

**Proved**
- A batch counts at most once. No route forgets a merged batch's id, and a later batch with that id changes nothing.
- A new batch of the right build that isn't idle is merged, whatever inputs it has, unless it runs into the limit on branches, batches or strategies.
- Merging adds each hit count, capped at the batch's executions, to the campaign and to the batch's strategy alone. It adds the same effort to both, and none to another strategy.
- A merged batch adds the same effort and hits, and is a find or not, whatever becomes of its inputs.

**Only tested**
- A retry is told apart from another batch with its id.
- An acknowledged batch survives crashes, disk faults and simultaneous retries.

### Saving inputs

**Proved**
- An input is saved with just the branches that it listed, and no route changes what a saved input reaches.
- A `merged` reply's `faulty_inputs` has exactly the batch's faulty inputs, and none of those is saved.
- `inputs_saved` is true exactly when the batch has no faulty input and all of its inputs are saved. A retry gets the same.
- No route takes a campaign past the higher limits on inputs, and a campaign's limits on inputs refuse no batch.
- Only an input that reaches a branch new to the campaign is saved past the usual limits.
- An input that isn't faulty is left out only if there isn't room for all that its batch listed, and the batch then saves only inputs that reach a new branch. One of those is left out only if the higher limits haven't room for all that the batch listed, and then none is saved.

**Only tested**
- `faulty_inputs` is sorted, and is absent when there are none.
- The inputs that reach a new branch are saved when just they would fit.
- The limits are the four numbers in "Batches", and the saved inputs' branches are counted rightly.
- A faulty input, a repeated input and a repeated branch take no room.

### The estimate and the advice

**Proved**
- The chance of new coverage follows the formula in "The estimate", lies between 0 and 1, and is 0 only if no branch has been seen once. A strategy's comes from its own hits, and from the branches whose only hit is its own.
- Taking `quiet_executions` to be right, a campaign or a strategy is `exhausted` exactly when "The estimate" says, and the advice and `run_next` follow "Advice". So the advice is never `stop` until the campaign, and each strategy that isn't retired, has `quiet_executions` of at least three times `stop_at_one_in`.
- A find saves where the next quiet run starts, for the campaign and for its strategy, and no other batch moves a start that's been saved.
- `more_executions` is 0 exactly when the verdict beside it is `exhausted`.
- A forecast is the fewest executions that would do, and their time rounded up, or else the cap.

**Only tested**
- `quiet_executions` is counted from the start that was saved.
- The start for a find from before the upgrade is worked out as "Hosting it" says.

### Other reports

**Proved**
- A campaign's reports depend only on its own data and the caller's role.
- A page of branches has only that campaign's, and a page of campaigns only that engagement's.
- `common_effort` is the effort that was asked for, and a strategy shows null exactly when it has had less.

**Only tested**
- Following `next` gives every branch, campaign or engagement exactly once.
- The curves have the right points.
- The default effort, the counts of branches and the rest of the comparison of strategies are right.

### Retirements and corrections

**Proved**
- No route lets anyone but the engagement's auditors retire a strategy or change a campaign's settings.
- Retiring a strategy, or putting it back, changes nothing else.
- A merged batch puts its own strategy back in use exactly when it's a find, and leaves the others as they were.
- A correction takes effect whole or not at all, and changes nothing else, such as effort, hits or saved inputs.
- An auditor's valid correction is refused only if there's no such campaign, or if it would change the build of one that has coverage.

**Only tested**
- Only an auditor can put a strategy back by hand.
- A field that's left out of a correction keeps its value, and a full campaign can still be corrected.
- An acknowledged correction survives crashes, disk faults and simultaneous requests.

### Access and privacy

**Proved**
- No route signs anyone up without passing the check of the join code, which accepts exactly that code.
- Exactly an engagement's people may read it, its auditors manage it, and its keys post to it.
- No route lets anyone but an auditor change an engagement's people or start a campaign, though anyone may leave.
- An auditor gets each of a campaign's reports, and a client gets just its settings, progress and overall curve.
- A signed-in stranger gets the same 404 from any well-formed GET under `E/campaigns`, whether or not the engagement exists.
- What a client gets from a GET under `C`, even a refusal, doesn't depend on the branch names, inputs, batch ids, strategies or retirements that are saved. It depends only on the settings, the total effort, the confirmed executions now and at the last find, `last_active_at`, and each branch's hits and the effort at which it was found.

**Checked on every write, and not proved**
- An engagement keeps an auditor.
- The limits on branches, batches, strategies, campaigns, people and engagements hold.

**Only tested**
- `JOIN_CODE` and the request's `code` are read rightly, and the code stays out of replies, the log and the saved data.
- The routes for keys and batches, and the list of people, check the caller's right.
- The other routes, and a client's list of campaigns, hide as much from clients and strangers.
- Issuing and revoking keys, adding a member by name and changing a password work as described.

Nothing covers what a client or a stranger could learn from how long a reply takes.

### The broadest tests

- src/model.tests compares the reports with a plain model on generated batches, with faulty inputs and any amount of room for the others, and with retirements and corrections after an upgrade.
- src/idle.tests draws single executions, some of them idle, and checks that the idle ones never lower a chance, lengthen a quiet run or bring on `exhausted` or `stop`.
- src/secrets.tests runs the server twice, with secrets that differ, and compares all that a client or a stranger is sent by the routes, byte for byte.
- test/run.stet runs the built server with a campaign at its limits on branches, strategies and inputs.
- test/disk.stet checks that the data folder stays under 200 MB for several fleets. slow/two_minutes.stet does so for eight workers at their real pace, and is run by hand.
