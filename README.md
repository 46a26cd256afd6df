# machines
Searches for a small finite automaton that accepts your good example sequences and rejects the bad ones, and suggests the example that would help most.
