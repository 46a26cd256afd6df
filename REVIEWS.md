# Reviews

## 2027-01-08, at 320ce84
One bug, which is about time. No panic, and no answer that the spec or the documents rule out.

### What was tried
Everything went through a caller that isn't committed, and was checked by separate code.
- About a million drawn sets of good, bad and doomed examples, with and without unseen events, at efforts from 0 to 2^56, and each again shuffled and repeated. The fit, size, bounds, advice and suggestion were compared with every machine of up to 9 states for 1 event, 4 for 2, 3 for 3, and 2 for 4.
- 31,000 larger sets, from rules with up to 15 states and 40 events, each with and without a list. The list never changed a bound or cost more than one state, and no call took over 4 s.
- 50,000 drawn cases each for `explain`, `fits`, `shortest_disagreement` and the conflicts. Events that are empty, or differ only in spaces or in how an accent is spelled.
- Answering the suggestions for rules about files, locks, orders, mail and TCP.
- Logs of up to 200,000 events, long runs, and 100,000 repeats, different events or listed events.

### Bug: one repetitive log and one late mistake take minutes, for a machine of 3 states
**Input.** Two examples, at the default effort, with no list. A program that opens and closes a file in a loop would leave them.
- Good: `open close`, 4,000 times over (8,000 events).
- Doomed: `open close`, 2,000 times over, and then `open open` (4,002 events). That's the log up to its wrong step, as README.md says to give it.

**Right answer.** Three states, in a second or two. With the doomed example `[open open]` added, `learn` finds three states in under 0.01 s, and that machine fits these two examples as well. With the long example called bad and not doomed, it takes 0.06 s.

**What it did.** It returned three states after **267 s**. A quarter of both lengths takes 3.9 s and a half takes 32 s, so each doubling costs eight times as much. Less effort doesn't help: `effort: 0` took 252 s, and returned 2,003 states. At half the rounds, `open read close` takes 22 s, but 0.05 s if the number of reads varies.

The owner has accepted that the effort doesn't limit the greedy pass, and README.md warns that it can be slow. This is still listed as a bug because it's an ordinary log of README.md's own protocol, and takes ten times as long as anything in its table.

### For the owner to decide
README.md or NOTES.md allows each of these, but each could hurt a user.
1. **With every event listed, the questions can still end at a machine that never accepts a valid event.** An order is `create cancel` or `create pay pack ship`. Start from good `[create cancel]`, list all five events, and answer by `explain`. After 22 questions the advice is `:only_fit`, and the machine rejects `create pay pack ship`. A mail rule with 13 events, from good `[connect helo quit]`, ended after 307 questions at a machine that rejects every log with `data`. Each rule needs two more states than the machine has. Should the caller be told which listed events are in no good example?
2. **With no good example, the questions can end almost at once** (NOTES.md's second question). Start from no examples, and list `add`, `cancel`, `create`, `pay` and `ship`. It asks about `[]` (bad) and `[add]` (doomed), and then says `:only_fit` of a machine that rejects everything, with four events never asked about.
3. **A rule that counts is slow.** Good `a` 4,096 times, and doomed `a` 4,097 times, took 114 s. It does need its 4,098 states, but they aren't called smallest. With 1,000 it takes 3 s.
4. **`:unknown` doesn't say whether more effort would help** (NOTES.md's first question). Good `[a]` with the list `b` gives it at once, even at an effort of 2^56. A caller who raises the effort until `is_smallest()` never gets there.
5. **`:only_fit` doesn't say whether the effort ran out,** as the owner chose. A test shows that at a tiny effort. It didn't come up at the default effort in these trials.

## 2027-01-08, a second look, at 6a42ab2
One more bug, which is about time too. No panic, and no answer that the spec or the documents rule out. The code hasn't changed since the review above, so its bug and its questions still stand.

### What was tried
This review looked at piles of long, varied logs, and at using the package from another project. The callers aren't committed. Times were taken with up to four calls running on four cores.
- About 200 piles of up to 50,000 good logs, from rules with up to 2,000 different events. Some had only good logs, a long shared beginning, or one wrong label.
- Answering the suggestions, starting from 100 to 5,000 logs.
- 1,885 drawn sets at ten efforts each, against the package as it was before events could be listed. With no unseen event, the machine, bounds and advice were the same, and the total time was within 2%. With unseen events or without, more effort never gave a larger machine or a weaker bound, and the numbering and the blanks were as NOTES.md says.
- `stet add` and README.md's first program, which prints what it shows. Limits on CPU time and memory by `tasks.isolated`, four calls in `tasks.map`, and a table saved as JSON and read back. Tables and messages with control characters, wide characters and quotes.

### Bug: 1,200 ordinary logs of a rule with 5 states and 305 events take over three minutes
**Input.** A database session is `connect`, then queries and transactions, and then `close`. A transaction is `begin`, then queries and updates, and then `commit` or `rollback`. The queries are `query0` to `query149`, and the updates are `update0` to `update149`. To draw a log, choose each event evenly among those that are allowed, but leave `close` out of the choice until the log has n events. The effort is the default, with no list.
- Good: 1,000 such logs, each with an n from 50 to 100. They average about 420 events.
- Bad: 100 logs with an n of 100, each cut short at a random place.
- Doomed: 100 more that are cut at a random place, each followed by one random event that isn't allowed there.

**Right answer.** A machine that fits, in seconds. Five states would do. With about 2,000 short examples added, which try each event in each state, `learn` takes 1 s over these same logs and returns just the rule. With the doomed logs called bad instead, it takes 2 s.

**What it did.** Three draws took **207 s, 214 s and 237 s**, and returned 85 to 89 states, not called smallest. `effort: 0` took 217 s. A tenth of the logs takes 5 s, and three tenths take 35 s. Adding only the 765 short doomed examples, one for each wrong step, didn't help: 257 s.

It doesn't need doomed examples. A drawn rule with 5 live states and 300 events, from 1,000 good logs and 1,000 bad ones of up to about 1,000 events, took 151 s at effort 0, for 55 states.

README.md warns of slowness with hundreds of states or tens of thousands of different events, and these have neither. Unlike in the bug above, no log is repetitive, so try a fix on both.

### For the owner to decide
README.md allows both of these, but they happen at the default effort, and could hurt a user.
1. **`:only_fit` can end the questions at a wrong machine that's one state short.** That's question 5 above, which hadn't been seen at the default effort. Should the caller be told that the effort ran out?
   - Give only 1,000 good logs, each `login`, then 100 events drawn from `op0` to `op299`, and then `logout`. List all 302 events. In 1.2 s the advice is `:only_fit`, of one state that **accepts every sequence of those events**, and nothing is ever asked. Yet "it ends with `logout`" fits, with two states. It does ask with 100 logs, or with ten times the effort, which takes 2.3 s.
   - A mail rule with 8 states and 10 events, from 100 good, 20 bad and 100 doomed logs of up to about 200 events, ended after 25 questions at `:only_fit`. The machine has 7 states, and wrongly accepts the empty log. Ten times the effort finds a rival.
2. **More logs can mean no question at all.** With 10,000 of those `login` logs, the advice is `:none_found`, again with one state that accepts everything. Ten times the effort makes that `:only_fit`. The loop in demo/main.stet would stop on either, and print "It's the smallest". Should the default effort grow with the examples?
