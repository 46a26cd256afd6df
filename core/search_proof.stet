// Why an exhaustive search misses no machine. A solution puts each node in some state. Either a
// promoted node has that state, and the two can merge, or none has, and there's room to promote it.
// So every choice has a move that suits the solution, and the stack holds it until it's made.

part of search

spec fn Choice.leads_to(self, machine: Machine) -> Bool {
  snapshot = @checkpoint.snapshot
  snapshot.allows(machine) and any move in @moves { move.suits(machine, @node, snapshot) }
}

spec fn Move.suits(self, machine: Machine, node: u32, snapshot: Snapshot) -> Bool {
  match self {
    :merge_into(state) => snapshot.tree.joins(machine, node, state)
    :promote => every state in snapshot.states { not snapshot.tree.joins(machine, node, state) }
  }
}

spec fn Candidate.has_all_merges(self, snapshot: Snapshot) -> Bool {
  are_all_merges(@merges, @node, snapshot.states, snapshot)
}

spec fn are_all_merges(merges: [Merge], node: u32, states: [u32], snapshot: Snapshot) -> Bool {
  every machine: Machine {
    every state in states {
      if snapshot.allows(machine) and snapshot.tree.joins(machine, node, state) {
        any merge in merges { merge.state == state }
      }
    }
  }
}

proof fn some_move_suits(choice: Choice, merges: [Merge], max_states: Size, machine: Machine) {
  spec snapshot = choice.checkpoint.snapshot

  require snapshot.allows(machine), machine.states.size <= max_states
  require are_all_merges(merges, choice.node, snapshot.states, snapshot)
  require every merge in merges { choice.moves.has(:merge_into(merge.state)) }
  require snapshot.states.size >= max_states or choice.moves.has(:promote)

  claim choice.leads_to(machine)

  if Move.promote.suits(machine, choice.node, snapshot) { has_room(snapshot, choice.node, machine) }
}
