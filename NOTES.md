# Notes

## Open questions
None.

## What must always hold
1. The machine accepts every one of my good examples, and rejects every bad one.
2. If I label a sequence both ways, I'm told which, and nothing is built. Otherwise I get a machine.
3. No machine that fits my examples has fewer states than the lower bound.
4. A machine is called smallest only if no smaller one fits.
5. A suggested sequence tells apart two machines that both fit my examples, and no shorter sequence tells those two apart.
6. If I'm shown a larger rival, or told `:only_fit`, then my machine is the smallest, and no other of its size fits.
7. A rival has at most one more state than my machine.

## Other rules
- An event is any text, compared exactly. The empty sequence is an example like any other.
- A dead end counts as a state. A machine is deterministic, and each state has a transition for every event in the examples. "Smallest" is among such machines, though a table that leaves out an event can fit with fewer states.
- The caller sets the effort. When it runs out, they get the smallest machine found so far. It doesn't limit the first greedy pass.
- The result depends only on the sets of examples and the effort, and not on their order or repeats.
- A learned machine's events are sorted, and its states are numbered breadth first along the transitions that the examples take.
- A state that no example ends in rejects. A transition that no example takes goes to a dead end if the machine has one, and otherwise stays where it is.
- Conflicts are listed once each, in the order of the bad examples, with their first index in each list.
- A rival of the machine's own size comes first. Once those are ruled out, a rival has exactly one more state, and the same events. A table with a needless state and the same verdicts is no rival.
- The search for a larger rival uses only the effort that's left over, and changes nothing but the advice. With enough effort, it finds one whenever there is one. If it finds none, the advice is `:only_fit`, even if the effort ran out.
- Each rival gives a shortest sequence on which it disagrees with the machine. The example that helps most is the one that splits the machines found most evenly, and then the shortest.
- A suggestion is chosen among at most 128 machines, however large the table: 16 ways of merging, with 8 ways of filling in the blanks of each. For a larger rival, they're the machine and at most 127 rivals.
- A failure's message quotes its events. A printed table doesn't, so events that differ only in spaces at the end or in control characters can look alike there.
- `Machine.new` refuses a table with no states, a repeated event, or a row that doesn't lead to a state for each event.
