# Notes

## What must always hold
1. However little effort I give, the machine accepts every one of my good examples, and rejects every bad one.
2. If I label a sequence both ways, I'm told which, and nothing is built. Otherwise I get a machine. A good example that begins with a doomed one is labeled both ways.
3. No machine that fits my examples has fewer states than the lower bound.
4. A machine is called smallest only if no smaller one fits.
5. A suggested sequence tells apart two machines that both fit my examples, and no shorter sequence tells those two apart.
6. If I'm shown a larger rival, or told `:only_fit`, then my machine is the smallest, and no other of its size fits.
7. A rival has at most one more state than my machine, even if I gave no good example.
8. Neither my machine nor a rival accepts anything that begins with a sequence that I called doomed.
9. If a good example begins with a doomed one, I'm told which, and nothing is built.
10. When a machine explains a sequence as doomed, it accepts nothing with that beginning, and each shorter beginning can still be finished.
11. Each event that I list has a column, in my machine and in its rival.
12. My machine accepts no sequence with an event that none of my examples has.
13. If I'm told that more effort can't help, and that my machine is the only fit, then every machine that fits with at most one more state agrees with mine on all sequences of its events.
14. I'm told just those of my machine's events that are in no good example.

## Other rules
- An event is any text, compared exactly. The empty sequence is an example like any other.
- A doomed example is bad, and so is every sequence that begins with it. A machine fits only if it rejects all of those. The empty sequence may be doomed.
- A bad or doomed example that begins with another doomed one adds nothing but its events.
- A listed event that's in no good, bad or doomed example is unseen. Listing labels nothing, so a machine that accepts an unseen event can fit, and can be a rival. It changes neither the conflicts nor the bounds.
- With an unseen event, the learned machine has a dead end. It's one of the smallest size found, if such a one is found with the effort that's left over. Otherwise a dead end is added as its last state, and its rival has that many states too. Such a machine is never called smallest.
- With a good example and an unseen event, the advice is never `:only_fit`, and the rival is never larger.
- Two prefixes are separate if one ending makes the first a good example, and makes the second a bad one or begin with a doomed one.
- A dead end counts as a state. A machine is deterministic, and each state has a transition for every event in the examples, doomed ones included, and every listed one. "Smallest" is among such machines, though a table that leaves out an example's event can fit with fewer states.
- The caller sets the effort. When it runs out, they get the smallest machine found so far. The first greedy pass has an allowance of its own, which grows with the examples and not with the effort. It hurries once that's spent, and the machine still fits.
- The result depends only on the sets of examples, the set of unseen events and the effort, and not on order or repeats.
- A learned machine's events are sorted, and its states are numbered breadth first along the transitions that the examples take.
- A state that no example ends in rejects. A transition that no example takes goes to a dead end if the machine has one, and otherwise stays where it is.
- Conflicts are listed once each, in the order of the bad examples, with their first index in each list.
- Good examples that begin with a doomed one are listed apart from those, once each, in the order of the good examples. Each has its first index, the shortest doomed example that it begins with, and that one's first index. A sequence can be in both lists.
- A rival of the machine's own size comes first. Once those are ruled out, a rival has exactly one more state, and the same events. A table with a needless state and the same verdicts is no rival.
- The search for a larger rival uses only the effort that's left over, and changes nothing but the advice, and whether more effort could help. With enough effort, it finds one whenever there is one. If it finds none, the advice is `:only_fit`, even if the effort ran out.
- If the result says that more effort can't help, then no greater effort gives a smaller machine, calls it smallest where it wasn't, or finds a rival where there was none. With enough effort it says so, even of a machine with an added dead end. More effort may still change which rival is offered.
- The events that are in no good example are given once each, in the order of the columns, whatever the effort.
- Each rival gives a shortest sequence on which it disagrees with the machine. The example that helps most is the one that splits the machines found most evenly, and then the shortest.
- No suggestion begins with a doomed example.
- A suggestion is chosen among at most 128 machines, however large the table: 16 ways of merging, with 8 ways of filling in the blanks of each. For a larger rival, they're the machine and at most 127 rivals.
- A failure's message quotes its events. A printed table doesn't, so events that differ only in spaces at the end or in control characters can look alike there.
- `Machine.new` refuses a table with no states, a repeated event, or a row that doesn't lead to a state for each event.
- A machine explains a sequence as accepted, unfinished or doomed. An unfinished one gets a shortest ending, and of several, the first in the order of the columns.
- A doomed one gets the length of its shortest doomed beginning, and the events that could have stood last in that without dooming it, in the order of the columns. An unknown event dooms a sequence, and a machine that accepts nothing gives length 0 and no events.
