# machines
This package is for when you have sequences of events that you know to be valid or invalid, but no written rule. It searches for a small finite automaton, called a **machine**, that accepts the good examples and rejects the bad ones. A machine is only as right as its examples make it, so the package also suggests the sequence that you should label next.

It arranges the examples in a tree of shared prefixes and merges states, backing up whenever a merge would confuse the two kinds.

## Learning a rule
You call `learn`, label the sequence that it suggests, and call it again, until there's nothing left to try. This program learns how a file may be used, starting from one valid log. To run it, make a project with `stet new files tool empty`, and in that folder add the package with `stet add PATH/TO/THIS/FOLDER local/machines`. Then save the program as src/main.stet, and type `stet run`.

```stet
import local/machines { Sequence }

const events: List<Text> = ["open", "read", "close"]
const max_effort = 100 * machines.default_effort

type Answer = valid | unfinished | wrong_at(Size)

// These two stand in for you. You can judge a sequence or find a log, but have no written rule.
fn judge(sequence: [Text]) -> Answer {
  var is_open = false
  for at, event in sequence {
    if is_open == (event == "open") { return :wrong_at(at) }
    is_open = event != "close"
  }

  if is_open { :unfinished } else { :valid }
}

fn find_valid_log(event: Str) -> Sequence? {
  log: Sequence = ["open", "read", "close"]
  if log.has(event) { log } else { none }
}

fn main() {
  var good: List<Sequence> = [["open", "close"]], bad = List<Sequence>(), doomed = List<Sequence>()
  var effort = machines.default_effort
  loop {
    learned = machines.learn(good, bad, effort, doomed, events)
    if learned.advice is :ask(suggestion) {
      sequence = suggestion.sequence
      answer = judge(sequence)
      Console.print("{sequence} is {answer}")
      match answer {
        :valid => good.push(sequence)
        :unfinished => bad.push(sequence)
        :wrong_at(at) => doomed.push(sequence[..=at])
      }
    } else if learned.events_without_good_example.filter_map(find_valid_log) is [log, ..] {
      good.push(log)
    } else if learned.more_effort_could_help and effort < max_effort {
      effort *= 10
    } else {
      Console.print("{learned.machine}")
      Console.print("smallest: {learned.is_smallest()}")
      Console.print("more effort could help: {learned.more_effort_could_help}")
      return
    }
  }
}
```
```text
["read"] is wrong_at(0)
["close", "close"] is wrong_at(0)
["open", "open"] is wrong_at(1)
["open", "read"] is unfinished
[] is valid
["open"] is unfinished
["open", "read", "close"] is valid
["open", "close", "close"] is wrong_at(2)
["open", "close", "open", "close"] is valid
["open", "close", "read"] is wrong_at(2)
["open", "read", "read", "close"] is valid
["open", "read", "open", "close"] is wrong_at(2)
state  verdict  close  open  read
0      accept   1      2     1
1      reject   1      1     1
2      reject   0      1     2
smallest: true
more effort could help: false
```
The table has a row for each state and a column for each event. State 0 is the start, and state 2 is an open file. State 1 is a **dead end**, from which nothing is accepted.

### Start with your logs and a list of events
Give at least one good example, and list every event that your protocol has, even those too rare to be in your logs. Give that list on every call. Without it the suggestions use only the examples' events, so the questions can end without ever asking about a rare one, and the machine rejects the valid logs that have it.

### Answer each suggestion
A suggestion is a sequence on which your machine disagrees with a **rival**, which is another machine that your examples allow. Give it one of three labels.
- It's **good** if it's valid.
- It's **doomed** if it has a step that nothing could make up for. Give its events up to and including that step. A doomed example is bad, and so is every sequence that begins with it.
- It's just **bad** if it's invalid, but could still be finished.

In most protocols a wrong step is final, so doomed examples save most of the questions. A rule with 5 states and 5 events takes 27, where good and bad answers alone take about 430.

### Know when to stop
No suggestion doesn't mean that the machine is right. When the questions end, check two things, and go on asking after either.
1. **Supply a valid log for each of `events_without_good_example`,** since the machine may never accept those events. Say that an order is either `create cancel` or `create pay pack ship`. If you start from the first alone, the questions end at a machine that rejects the second, even with every event listed. Accepting it takes two more states, and no question looks so far ahead. An event that's never valid stays on the list, so have `find_valid_log` return none for it.
2. **Raise the effort while `more_effort_could_help`.** The advice is `:only_fit` even if the search for a larger rival just gave up. For example, 10,000 long logs that are all good can end the questions at one state that accepts everything. Ruling everything out can take too long, so choose a limit, and if you reach it, treat the machine as a guess.

You're done when the advice is `:only_fit` and more effort can't help. Any other rule that your examples allow then needs at least two more states, and a real rule that large can still be missed.

Ruling out the rivals with one more state can take hundreds of questions, above all without doomed examples. To stop before those, stop when `suggestion.rival.states.size > learned.machine.states.size`.

## Reference
### What `learn` takes
The call is `learn(good, bad, effort, doomed, events)`. The last three can be left out, or passed by name, as in `learn(good, bad, doomed: doomed)`.

A machine **fits** if it accepts every good example, and rejects every bad one and everything that begins with a doomed one. So if the empty sequence is doomed, nothing is accepted. A bad or doomed example that begins with another doomed one adds nothing but its events.

Each state has one transition for every event that's in the examples or listed, so a dead end counts as a state. Where this page compares your machine with others that fit, it means those with a column for each event in the examples.

The order and repeats of `events` don't matter, and listing an event that an example has changes nothing. A listed event that's in no good, bad or doomed example is **unseen**.
- The machine sends an unseen event to a dead end, since nobody has said that it's valid anywhere. But listing labels nothing, so a rival may accept it, and a suggestion may have it.
- If none of the smallest machines that were found has a dead end, one is added as an extra state. Then `is_smallest()` is false, since a smaller machine fits, though it accepts unseen events. So to decide whether to raise the effort, go by `more_effort_could_help`.

### What `learn` returns
| Name | What it is |
|-|-|
| `machine` | This is the transition table. `states[s].next[e]` is where `events[e]` leads from state `s`, and `states[s].is_accepting` is that state's verdict. |
| `minimality` | If it's `:meets_bound` or `:smaller_ruled_out`, then `is_smallest()` is true. It's `:unknown` if the effort ran out first, or if a dead end was added for unseen events. |
| `separate_prefixes` | These prefixes can never share a state, since some ending makes one of each two good, and the other bad or doomed. `lower_bound()` is their number. |
| `fewest_possible` | This is the lower bound, raised past each size that the search ruled out. |
| `advice` | It's `:ask(suggestion)` if a rival was found. It's `:only_fit` if the machine is smallest, no other of its size fits, and no larger rival was found. It's `:none_found` if the effort ran out before another of its size was found or ruled out. |
| `more_effort_could_help` | If it's false, no greater effort gives a smaller machine, calls it smallest where it wasn't, or finds a rival where there was none. With enough effort it's false, even if a dead end was added. True only means that a search gave up. |
| `events_without_good_example` | These are the machine's events that are in no good example, once each, in the order of the columns. The effort doesn't change them. |

A suggestion has the `rival`, and a shortest `sequence` on which it disagrees with your machine. `accepted_by` and `rejected_by` say how that sequence splits all the machines that were found, yours included.

A rival of the machine's own size comes first. One with one more state is offered only when the machine is smallest and no other of its size fits. A table with a needless state and the same verdicts is no rival.

### When `learn` fails
It fails with `LabeledBothWays` if a good example is also bad, or equals or begins with a doomed one. That has two lists, so a pattern that names only one has to end with `..`.
- `conflicts` has each sequence that's both good and bad, once, in the order of the bad examples. Each has its first index in both lists.
- `doomed_conflicts` has each good `sequence` with a doomed beginning, once, in the order of the good examples. Each has the shortest such beginning as `doomed`, and the first index of both, as `good_index` and `doomed_index`.

### Using a machine
`machine.accepts(sequence)` rejects a sequence with an event that has no column, and `machine.state_after(sequence)` returns none for one. `machine.fits(good, bad, doomed)` checks it against examples. `Machine.new(events, states)` makes a machine from a saved or handwritten table, and `shortest_disagreement(a, b)` compares any two.

Any machine, learned or handwritten, can say why it rejects a log.

```stet
match machine.explain(log) {
  :accepted => Console.print("valid")
  :unfinished(ending) => Console.print("it could end with {ending}")
  :doomed(doom) => Console.print("step {doom.length} should be one of {doom.alternatives}")
}
```
- `ending` is a shortest one that would get the log accepted. Of several, it's the first in the order of the machine's columns.
- `doom.length` is the length of the log's shortest doomed beginning, so `log[..doom.length]` can be given as a doomed example. `doom.alternatives` has the events that could have stood last in that beginning without dooming it, in the order of the columns.
- An unknown event dooms a log. A machine that accepts nothing gives length 0 and no alternatives.

Each call takes one pass over the table and one over the log. For a million events, that's about as long as `accepts` takes.

### Effort
Finding the smallest machine is NP-hard, so `learn(good, bad, effort: n)` limits the search to about `n` steps, each of which visits a node or an edge of the tree. When they run out, you get the smallest machine found so far. The default takes a second or two, if it's all needed. The search for a larger rival gets only what's left over, so it changes nothing but the advice and `more_effort_could_help`.

Two costs come on top of that, whatever the effort:
- One greedy pass always runs, so that there's a machine to return. It has an allowance of 200 million steps, and 1,500 more for each different prefix of the examples. Once that's spent it hurries, and it ends within about three times as many. The machine still fits, but may be far larger than it has to be.
- Choosing a suggestion keeps up to 128 machines in memory. With 1,000 states and 3,000 events, seen or not, that's about 3.5 GB.

So for a hard limit, call `learn` inside `tasks.isolated`, with `limits`. Only steps are counted, so the result never depends on the computer's speed. The search does best with short examples that share prefixes. From long logs alone, it seldom finds the smallest machine.

### How long it takes
These times are at the default effort. `stet build bench/main.stet` builds a program that draws each input and times it. In a **drawn rule**, each transition is chosen evenly among the states, and half of the states accept, rounded down. Half of its logs are good and half are bad, and each length and each event is chosen evenly.

| Examples | Result | Time |
|-|-|-|
| 200 logs of 0 to 14 events, from a drawn rule with 20 states and 2 events | 16 states, the smallest | 0.1 s |
| 200,000 logs of 0 to 10 events, from a drawn rule with 20 states and 10 events | 20 states, the smallest | 1.7 s |
| 100 logs of 50 to 150 events, from a drawn rule with 3 states and 10 events | 14 states | 0.5 s |
| 2,000 logs of 1 to 1,000 events, from a drawn rule with 5 states and 300 events | 51 states | 3.3 s |
| 1,000 good database logs, 100 bad and 100 doomed, as described below | 51 states, where 5 would do | 2.4 s |
| 10,000 good logs, each `login`, 100 events drawn from `op0` to `op299`, and `logout` | 1 state, the only fit. Ten times the effort finds a rival | 0.8 s |
| Good `open close` 4,000 times over. Doomed `open close` 2,000 times over, and then `open open` | 3 states, the smallest | 0.8 s |
| Good `a` 4,096 times, and doomed `a` 4,097 times | 4,098 states, not called smallest | 1.7 s |
| A good log of 16,000 events drawn from 10, and a bad one that differs only in its middle event | 67 states | 1.3 s |
| 100,000 logs of one event each, all different, and half of them good | 2 states, the smallest | 0.7 s |

A database log is `connect`, then queries and transactions, and then `close`. A transaction is `begin`, then queries and updates, and then `commit` or `rollback`. There are 150 different queries and 150 updates. Each event is drawn evenly among those that are allowed, but `close` is left out until the log has n events. A good log has an n from 50 to 100, and averages about 420 events. The others have an n of 100 and are cut at a random place, and a doomed one then has one event that isn't allowed there.

### What's still slow
- **Millions of events in all are slow,** unless the greedy pass finds a small machine early. Its time grows in proportion to them.
- **Examples that follow no small rule are slow,** since they need many thousands of states.
- **A table with millions of cells is slow,** and takes gigabytes too. Besides long lists of events, a hurried pass can make one, from a very long repetitive log with hundreds of different events.

| Examples | Result | Time |
|-|-|-|
| 10,000 good database logs, 1,000 bad and 1,000 doomed | 112 states | 27 s |
| Good `open close` 500,000 times over. Doomed `open close` 250,000 times over, and then `open open` | 3 states, the smallest | 14 s |
| 150,000 logs of 0 to 40 events, from a drawn rule with 100,000 states and 2 events | 10,855 states | 22 s |
| Good `open close open close`, doomed `open close open open`, and a million unseen events | 3 states, the smallest | 5.3 s |
| Good `a` 4,096 times, doomed `a` 4,097 times, and 10,000 unseen events | 4,098 states | 11 s, and 3.8 GB |

## What's proved and what's only tested
### Proved
These hold for any examples, any list of events and any effort, whenever the call returns. Nothing is proved about how long that takes.
- `learn` fails exactly when a sequence is labeled both ways, and both lists of conflicts are just as described above.
- No machine that fits has fewer states than `lower_bound()` or `fewest_possible`.
- `is_smallest()` is true just when the machine has `fewest_possible` states, so then no smaller one fits.
- If the advice is `:only_fit`, or the rival is larger than the machine, the machine is smallest. Every other one of its size that fits then agrees with it on all sequences of its events.
- If the advice is `:only_fit` and more effort can't help, every machine that fits with at most one more state agrees with yours on all sequences of its events.
- If more effort can't help, the advice isn't `:none_found`. And the machine is smallest, or else a listed event is unseen and the machine has just one state more than `fewest_possible`.
- `events_without_good_example` has just the machine's events that are in no good example, in the order of its columns.
- If there's a good example, the advice is never `:only_fit` while a listed event is unseen. A bad or doomed example is enough to make it seen, so the questions can still end at a machine that rejects every log with that event.
- A suggested sequence is a shortest one on which the machine and its rival disagree. It isn't an example already, and doesn't begin with a doomed one.
- The rival has as many states as the machine, or one more.
- The machine and its rival have a column for each event that's in the examples or listed, and for no other.
- `shortest_disagreement` returns a sequence on which the machines disagree, and they agree on every shorter one. It returns none only if they always agree.
- `explain` says `:accepted` just when the machine accepts. An unfinished sequence's ending gets it accepted, and no shorter one does.
- When `explain` gives a doomed beginning, the machine accepts nothing that begins so, and each shorter beginning can be finished. The alternatives are just as described above.
- `accepts`, `state_after` and `fits` follow the table in `states` and `events`. `Machine.new` accepts just the tables that have a state, no repeated event, and a transition to one of the states for each state and event.

### Checked on every call
`learn` tests these itself, and would panic if one failed. It's proved that no answer is returned without them, and the rules above on bounds and advice rest on them.
- The machine and its rival fit.
- The machine accepts no sequence with an event that none of the examples has.
- The examples tell each two of the `separate_prefixes` apart.
- The exhaustive search finds machines of the size that it asked for, and the search for a larger rival finds no smaller one but yours.
- The examples of an only fit with several states have both verdicts.

### Only tested
The proofs say that an answer is true, and would allow one that was always `:unknown` or `:none_found`, or that never had a larger rival, or always said that more effort could help. So the tests check the following.
- `learn` ends without a panic. With enough effort it finds the smallest machine, and a rival of its size or with one more state if there is one. It's compared with trying every table of up to three states, and with a plain search on examples that need up to about a dozen.
- With an unseen event and enough effort, no smaller machine fits and rejects it. With a good example too, there's a rival of the machine's own size. The size is compared with the plain search.
- With enough effort, `more_effort_could_help` is false, and a dead end that was added was then really needed. Results at rising efforts are compared.
- Listing an event changes neither bound, and changes nothing at all if an example has it.
- The searches stop soon after their effort is spent, and reach as small a machine and as high a bound with it as they used to.
- The search for a larger rival offers each table that can differ from the machine, and no others. It's compared with the plain search too.
- The greedy pass takes the merge with the most evidence until it has to hurry, and its steps are in proportion to the examples.
- Long logs take seconds, whether they're repetitive or have hundreds of different events.
- A suggestion is chosen as NOTES.md says, and its `accepted_by` and `rejected_by` are right.
- `explain` ends without a panic, and gives the first of several shortest endings. It's compared with trying every ending.
- The lower bound finds the prefixes that a doomed example separates, and an example that begins with a doomed one adds only its events.
- The order and repeats of the examples don't matter. The table follows NOTES.md in the order of its events and states, and where the examples say nothing.
- A printed table and a failure's message have the right text, and the first program on this page prints what's shown.

## Where things are
To check a change, run `stet prove --thorough`, and then `stet test --thorough --scripts`. NOTES.md has the rules that must always hold.

| File | What it has |
|-|-|
| machines.stet | All that a caller imports |
| machines.tests | The tests of `learn`, in a section for each rule |
| core/automaton.stet, explaining.stet, compare.stet | The transition table, explanations, and the shortest disagreement |
| core/examples.stet, prefix_tree.stet | The examples and their events, and the tree |
| core/conflicts.stet, beginnings.stet | Conflicting labels, and finding a doomed beginning |
| core/merging.stet, drafts.stet, search.stet | Merges that can be undone, the machines that they lead to, and the search through them |
| core/first_pass.stet, frontier_queue.stet | The greedy pass, which gives a machine at any effort |
| core/search_unlike.stet, placement.stet, repeats.stet | Which branches the search for a larger rival can skip |
| core/unseen.stet | The columns and the dead end for unseen events, which are added after the search |
| core/lower_bound.stet | Prefixes that can never merge |
| core/shrinking.stet, growing.stet, suggesting.stet | How the effort is spent on smaller machines and then on larger rivals, and which example is suggested |
| core/choosing.stet | From the drafts to the learned machine and its rival |
| core/solutions.stet | What the claims mean by smallest, and by the only fit |
| core/dead_ends.stet | Why the search needs only one dead end |
| core/*_proof.stet | The lemmas. search_proof.stet begins with why no machine is missed |
| core/plain_search.tests | The plain search that the real one is compared with |
| demo/ | A longer form of the first program on this page |
| test/ | Scripts that try large inputs, and that first program |
| bench/ | The inputs that are timed above |
