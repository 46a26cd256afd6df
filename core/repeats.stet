// Tells when a search for a larger rival is on a branch that only repeats the machine's states.

part of merging

type Repeat = whole_row | row_with_blanks

// Whether the states so far only repeat those of the placement's machine. Then each merge has
// joined nodes that it joins too, and no blank is left that could change a verdict. If so, it
// returns the frontier, since a rival with no more states has to put one of those nodes somewhere
// else.
pub fn Merger.only_repeats(edit self, placement: Placement) -> List<u32>? {
  claim identical(@snapshot(), (old self).snapshot())
  claim every other: Machine {
    if result is some(frontier)
        and @snapshot().is_full_for(other, placement)
        and every node in frontier { @snapshot().keeps_in_place(other, placement, node) } {
      agrees_with(other, placement.machine)
    }
  }

  spec snapshot = @snapshot()
  label = @nodes[0].label
  var frontier = List<u32>(), has_blank_transition = false, has_both_labels = false
  for at in 0..@states.size {
    invariant has_both_labels or every done in @states[..at] {
      done < @nodes.size
        and @nodes[done].label != :unlabeled
        and not clashes(@nodes[done].label, label)
    }

    invariant every other: Machine {
      if snapshot.is_full_for(other, placement)
          and snapshot.are_placed(other, placement, frontier) {
        every done in @states[..at] {
          snapshot.repeats_verdict(other, placement, done)
            and (has_blank_transition or snapshot.repeats_row(other, placement, done))
        }
      }
    }

    state = @states[at]
    if try @repeat_at(state, placement, edit frontier) == :row_with_blanks {
      has_blank_transition = true
    }

    if clashes(@nodes[state].label, label) { has_both_labels = true }
  }

  // Where every state has the same verdict, it doesn't matter where a transition leads.
  if has_blank_transition and has_both_labels { return none }

  prove every other: Machine {
    if snapshot.is_full_for(other, placement)
        and every node in frontier { snapshot.keeps_in_place(other, placement, node) } {
      agrees_with(other, placement.machine)
    }
  } by {
    prove every node in frontier { snapshot.is_placed(other, placement, node) } by {
      is_promoted(snapshot, other, snapshot.tree.state_of(other, node))
    }

    if has_blank_transition { one_verdict_repeats(snapshot, other, placement) }
    repeats_agree(snapshot, other, placement)
  }

  frontier
}

// Adds the state's undecided nodes to the frontier. Returns none if it doesn't repeat its row.
fn Merger.repeat_at(
  edit self,
  state: u32,
  placement: Placement,
  edit frontier: List<u32>,
) -> Repeat? {
  proved require @states.has(state)
  claim identical(@snapshot(), (old self).snapshot()) and (old frontier).is_prefix_of(frontier)
  claim if result is not none { state < @nodes.size and @nodes[state].label != :unlabeled }
  claim every other: Machine {
    if result is not none
        and @snapshot().is_full_for(other, placement)
        and @snapshot().are_placed(other, placement, frontier) {
      @snapshot().repeats_verdict(other, placement, state)
        and (result == :row_with_blanks or @snapshot().repeats_row(other, placement, state))
    }
  }

  spec snapshot = @snapshot()
  label = @nodes[state].label
  place = placement.states[state]
  row = placement.machine.states[place]
  if label == :unlabeled or row.is_accepting != (label == :good) { return none }
  if label == :doomed {
    // All its transitions lead back to it.
    return if row.next.all(target => target == place) { :whole_row } else { none }
  }

  var is_taken = List.filled(row.next.size, false), edge = @nodes[state].first_edge
  while edge != 0 {
    invariant identical(@snapshot(), snapshot) and (old frontier).is_prefix_of(frontier)
    invariant is_taken.size == row.next.size
    invariant every other: Machine {
      if snapshot.is_full_for(other, placement)
          and snapshot.are_placed(other, placement, frontier) {
        leaves(edge, state, @tree, other) and every event, taken in is_taken {
          if taken { snapshot.repeats_step(other, placement, state, event) }
        }
      }
    }

    node = @nodes[edge]
    target = placement.states[node.target]
    if target != placement.states[edge] or target != row.next[node.event] { return none }
    if not @nodes[node.target].is_state { frontier.push(node.target) }
    is_taken[node.event] = true
    edge = node.next_edge
    @steps += 1
  }

  if is_taken.has(false) { :row_with_blanks } else { :whole_row }
}
