// What the search for a larger rival adds to an exhaustive one. It skips each branch that can only
// repeat the states of the machine that's already known.

part of search

// Returns the nodes to pick from, or none if the branch can be skipped. Once there's no room for
// another state and those so far only repeat the machine's, a rival has to move a stray node.
fn Search.narrow_to_unlike(
  edit self,
  take frontier: List<u32>,
  placement: Placement,
  plan: Plan,
) -> List<u32>? {
  claim identical(@merger.snapshot(), old @merger.snapshot())
  claim every other: Machine {
    if result is none
        and other.states.size <= plan.max_states
        and placement.is_comparable(other, @tree())
        and @merger.snapshot().allows(other) {
      agrees_with(other, placement.machine)
    }
  }

  if @merger.states.size != plan.max_states { return frontier }
  undecided = @merger.only_repeats(placement) else return frontier
  [try @stray_node(undecided, placement, plan.max_steps)]
}

// A node that can merge into a state that the placement keeps it apart from. If there's none now,
// there won't be one further down this branch. A merge never makes another one possible, and the
// frontier can't grow once each state has all its transitions.
fn Search.stray_node(edit self, frontier: [u32], placement: Placement, max_steps: Int) -> u32? {
  claim identical(@merger.snapshot(), old @merger.snapshot())
  claim every other: Machine {
    if result is none and @merger.snapshot().allows(other) {
      every node in frontier { @merger.snapshot().keeps_in_place(other, placement, node) }
    }
  }

  for node in frontier {
    // Deciding any node keeps the search complete, so it's safe to stop here too.
    if @merger.steps > max_steps { return node }
    merges = @possible_merges(node, @merger.states.size)
    if merges.any(merge => placement.states[merge.state] != placement.states[node]) { return node }
  }

  none
}
