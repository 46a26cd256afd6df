# Notes

## Open questions
- **Does a dead end count as a state?** Here it does. A machine is deterministic, and each state has a transition for every event in the examples. "Smallest" is among such machines. A table that leaves out an event rejects it with no dead end, so it can fit with fewer states than the bound.
- **Which second machine is worth asking about?** A larger one that fits always exists, so only those with as many states as the returned machine count. So the suggestions can end before the real rule is found, and there's none with `:only_fit` or `:none_found` even if the search passed a larger machine that fits. The alternative is to ask about that one.
- **Which example "would help most"?** Each rival machine gives a shortest sequence on which it disagrees with the returned one. Of those, it's the one that splits the machines found most evenly, and then the shortest.
- **How long may the search take?** The problem is NP-hard and the spec gives no limit, so the caller sets the effort. When that runs out, they get the smallest machine found so far.
- **Should the effort limit the first greedy pass too?** Here it doesn't, so two long examples can take minutes at any effort. The alternative is to stop it, and either fail or return the unmerged prefixes as a huge machine.
- **Should a very large table have fewer rivals?** Here it doesn't, so choosing a suggestion can take gigabytes. Fewer would save memory, and give a less useful suggestion.

## What must always hold
1. The machine accepts every one of my good examples, and rejects every bad one.
2. If I label a sequence both ways, I'm told which, and nothing is built. Otherwise I get a machine.
3. No machine that fits my examples has fewer states than the lower bound.
4. A machine is called smallest only if no smaller one fits.
5. A suggested sequence tells apart two machines that both fit, and no shorter sequence tells those two apart.
6. I'm told that there's no other machine of that size only if there is none.

## Other rules
- An event is any text, compared exactly. The empty sequence is an example like any other.
- The result depends only on the sets of examples and the effort, and not on their order or repeats.
- A learned machine's events are sorted, and its states are numbered breadth first along the transitions that the examples take.
- A state that no example ends in rejects. A transition that no example takes goes to a dead end if the machine has one, and otherwise stays where it is.
- Conflicts are listed once each, in the order of the bad examples, with their first index in each list.
- A suggestion is chosen among at most 128 machines: 16 ways of merging, with 8 ways of filling in the blanks of each.
- A failure's message quotes its events. A printed table doesn't, so events that differ only in spaces at the end or in control characters can look alike there.
- `Machine.new` refuses a table with no states, a repeated event, or a row that doesn't lead to a state for each event.
