// Why a machine that only repeats another's states agrees with it. Each of its states is a promoted
// node's, and stands for the state that the placement gives that node. The two keep in step.

part of merging

// Whether the other machine has made the same choices so far, and has no state to spare.
pub spec fn Snapshot.is_full_for(self, other: Machine, placement: Placement) -> Bool {
  @allows(other) and other.states.size <= @states.size and placement.is_comparable(other, @tree)
}

// Whether the other machine puts the node with no promoted one that the placement keeps it from.
pub spec fn Snapshot.keeps_in_place(self, other: Machine, placement: Placement, node: u32) -> Bool {
  every state in @states {
    if @tree.joins(other, node, state) { placement.at(state) == placement.at(node) }
  }
}

// Whether some promoted node has that state in the other machine, and that place.
spec fn Snapshot.stands_for(
  self,
  other: Machine,
  placement: Placement,
  state: Size?,
  place: Size?,
) -> Bool {
  any node in @states {
    @tree.state_of(other, node) == state and placement.at(node) == place
  }
}

spec fn Snapshot.is_placed(self, other: Machine, placement: Placement, node: u32) -> Bool {
  @stands_for(other, placement, @tree.state_of(other, node), placement.at(node))
}

spec fn Snapshot.are_placed(self, other: Machine, placement: Placement, nodes: [u32]) -> Bool {
  every node in nodes { @is_placed(other, placement, node) }
}

spec fn Snapshot.repeats_verdict(self, other: Machine, placement: Placement, node: u32) -> Bool {
  placement.at(node) is some(place)
    and place < placement.machine.states.size
    and other.is_accepting(@tree.state_of(other, node)) == placement.machine.is_accepting(place)
}

spec fn Snapshot.repeats_step(
  self,
  other: Machine,
  placement: Placement,
  node: u32,
  event: Int,
) -> Bool {
  @tree.events.get(event) is some(name)
    and @stands_for(
      other,
      placement,
      lumped_target(other, @tree.state_of(other, node), name),
      placement.machine.target(placement.at(node), name),
    )
}

spec fn Snapshot.repeats_row(self, other: Machine, placement: Placement, node: u32) -> Bool {
  every event in 0..@tree.events.size { @repeats_step(other, placement, node, event) }
}

// With no state to spare, each one is a promoted node's.
proof fn is_promoted(snapshot: Snapshot, other: Machine, state: Size?) {
  require snapshot.allows(other), other.states.size <= snapshot.states.size
  require state is some(at) and at < other.states.size
  claim any node in snapshot.states { snapshot.tree.state_of(other, node) == state }

  if every node in snapshot.states { snapshot.tree.state_of(other, node) != state } {
    pigeonhole_in_range(
      snapshot.states.map(node => snapshot.tree.state_of(other, node)) + [state],
      each => each else -1,
      0,
      other.states.size,
    )
  }
}

// States with one verdict can't solve a tree that has both, so the machine has just one state.
proof fn one_verdict_repeats(snapshot: Snapshot, other: Machine, placement: Placement) {
  require snapshot.is_full_for(other, placement)
  require every node in snapshot.states {
    snapshot.repeats_verdict(other, placement, node)
      and other.is_accepting(snapshot.tree.state_of(other, node)) == other.is_accepting(0)
  }

  claim every node in snapshot.states { snapshot.repeats_row(other, placement, node) }

  prove every at, _ in snapshot.tree.nodes {
    other.is_accepting(snapshot.tree.state_of(other, at)) == other.is_accepting(0)
  } by {
    is_promoted(snapshot, other, snapshot.tree.state_of(other, at))
  }

  prove placement.machine.states.size == 1
  prove every node in snapshot.states {
    every event in 0..snapshot.tree.events.size {
      snapshot.repeats_step(other, placement, node, event)
    }
  } by {
    is_promoted(
      snapshot,
      other,
      lumped_target(other, snapshot.tree.state_of(other, node), snapshot.tree.events[event]),
    )
  }
}

spec fn Snapshot.repeats_all(self, other: Machine, placement: Placement) -> Bool {
  @is_full_for(other, placement) and every node in @states {
    @repeats_verdict(other, placement, node) and @repeats_row(other, placement, node)
  }
}

proof fn repeats_agree(snapshot: Snapshot, other: Machine, placement: Placement) {
  require snapshot.repeats_all(other, placement)
  claim agrees_with(other, placement.machine)

  prove every sequence: Sequence {
    if is_made_of(sequence, placement.machine.events) {
      other.accepts(sequence) == placement.machine.accepts(sequence)
    }
  } by {
    keep_in_step(snapshot, other, placement, sequence)
    lumping_keeps_verdict(other, other.walk(0, sequence))
  }
}

proof fn keep_in_step(snapshot: Snapshot, other: Machine, placement: Placement, sequence: [Text]) {
  require snapshot.repeats_all(other, placement), is_made_of(sequence, placement.machine.events)
  claim snapshot.stands_for(
    other,
    placement,
    lumped(other, other.walk(0, sequence)),
    placement.machine.walk(0, sequence),
  )

  if sequence.size > 0 {
    before = sequence[..sequence.size - 1]
    keep_in_step(snapshot, other, placement, before)
    lumping_keeps_step(other, other.walk(0, before), sequence[sequence.size - 1])
  }
}
