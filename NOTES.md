# Notes

## What must always hold
1. However little effort I give, the machine accepts every one of my good examples, and rejects every bad one. Neither it nor a rival accepts anything that begins with a sequence that I called doomed.
2. If a good example is also bad, or equals or begins with a doomed one, I'm told which, and nothing is built. Otherwise I get a machine.
3. No machine that fits my examples has fewer states than the lower bound, or than a machine that's called smallest.
4. A suggested sequence tells apart two machines that both fit my examples, and no shorter sequence tells those two apart.
5. A rival has at most one more state than my machine, even if I gave no good example.
6. If I'm shown a larger rival, or told `:only_fit`, then my machine is the smallest, and no other of its size fits. If I'm told `:only_fit` and that more effort can't help, then every machine that fits with at most one more state agrees with mine on all sequences of its events.
7. When a machine explains a sequence as doomed, it accepts nothing with that beginning, and each shorter beginning can still be finished.
8. Each event that I list has a column, in my machine and in its rival. My machine accepts no sequence with an event that none of my examples has.
9. I'm told just those of my machine's events that are in no good example.

## Other rules
- An event is any text, compared exactly. The empty sequence is an example like any other.
- A sequence can be in both lists of conflicts.
- The result depends only on the sets of examples, the set of unseen events and the effort.
- A learned machine's events are sorted, and its states are numbered breadth first along the transitions that the examples take.
- A state that no example ends in rejects. A transition that no example takes goes to a dead end if the machine has one, and otherwise stays where it is.
- With an unseen event, the effort that's left over goes to finding a machine of the smallest size found that has a dead end. If a dead end has to be added, it's the last state, and the rival has that many states too.
- With a good example and an unseen event, the rival is never larger than the machine.
- The suggestion is the rival's sequence that splits the machines found most evenly, and then the shortest.
- A suggestion is chosen among at most 128 machines, however large the table: 16 ways of merging, with 8 ways of filling in the blanks of each. For a larger rival, they're the machine and at most 127 rivals.
- More effort may change which rival is offered, even when the result says that it can't help.
- A failure's message quotes its events. A printed table doesn't, so events that differ only in spaces at the end or in control characters can look alike there.
