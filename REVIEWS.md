# Reviews

## 2027-01-08, at 320ce84
One bug, which is about time. No panic, and no answer that the spec or the documents rule out.

### What was tried
Everything went through a caller that isn't committed, and was checked by separate code.
- About a million drawn sets of good, bad and doomed examples, with and without unseen events, at efforts from 0 to 2^56, and each again shuffled and repeated. The fit, size, bounds, advice and suggestion were compared with every machine of up to 9 states for 1 event, 4 for 2, 3 for 3, and 2 for 4.
- 31,000 larger sets, from rules with up to 15 states and 40 events, each with and without a list. The list never changed a bound or cost more than one state, and no call took over 4 s.
- 50,000 drawn cases each for `explain`, `fits`, `shortest_disagreement` and the conflicts. Events that are empty, or differ only in spaces or in how an accent is spelled.
- Answering the suggestions for rules about files, locks, orders, mail and TCP.
- Logs of up to 200,000 events, long runs, and 100,000 repeats, different events or listed events.

### Bug: one repetitive log and one late mistake take minutes, for a machine of 3 states
**Input.** Two examples, at the default effort, with no list. A program that opens and closes a file in a loop would leave them.
- Good: `open close`, 4,000 times over (8,000 events).
- Doomed: `open close`, 2,000 times over, and then `open open` (4,002 events). That's the log up to its wrong step, as README.md says to give it.

**Right answer.** Three states, in a second or two. With the doomed example `[open open]` added, `learn` finds three states in under 0.01 s, and that machine fits these two examples as well. With the long example called bad and not doomed, it takes 0.06 s.

**What it did.** It returned three states after **267 s**. A quarter of both lengths takes 3.9 s and a half takes 32 s, so each doubling costs eight times as much. Less effort doesn't help: `effort: 0` took 252 s, and returned 2,003 states. At half the rounds, `open read close` takes 22 s, but 0.05 s if the number of reads varies.

The owner has accepted that the effort doesn't limit the greedy pass, and README.md warns that it can be slow. This is still listed as a bug because it's an ordinary log of README.md's own protocol, and takes ten times as long as anything in its table.

### For the owner to decide
README.md or NOTES.md allows each of these, but each could hurt a user.
1. **With every event listed, the questions can still end at a machine that never accepts a valid event.** An order is `create cancel` or `create pay pack ship`. Start from good `[create cancel]`, list all five events, and answer by `explain`. After 22 questions the advice is `:only_fit`, and the machine rejects `create pay pack ship`. A mail rule with 13 events, from good `[connect helo quit]`, ended after 307 questions at a machine that rejects every log with `data`. Each rule needs two more states than the machine has. Should the caller be told which listed events are in no good example?
2. **With no good example, the questions can end almost at once** (NOTES.md's second question). Start from no examples, and list `add`, `cancel`, `create`, `pay` and `ship`. It asks about `[]` (bad) and `[add]` (doomed), and then says `:only_fit` of a machine that rejects everything, with four events never asked about.
3. **A rule that counts is slow.** Good `a` 4,096 times, and doomed `a` 4,097 times, took 114 s. It does need its 4,098 states, but they aren't called smallest. With 1,000 it takes 3 s.
4. **`:unknown` doesn't say whether more effort would help** (NOTES.md's first question). Good `[a]` with the list `b` gives it at once, even at an effort of 2^56. A caller who raises the effort until `is_smallest()` never gets there.
5. **`:only_fit` doesn't say whether the effort ran out,** as the owner chose. A test shows that at a tiny effort. It didn't come up at the default effort in these trials.
