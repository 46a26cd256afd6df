// What the search for a rival needs to know of the chosen machine.

part of choosing

pub spec fn Chosen.is_sound(self, tree: PrefixTree, examples: Examples) -> Bool {
  is_solution(@machine, examples)
    and every draft in @drafts { draft.rows.size == @machine.states.size }
    and if @only_fit is some(own) {
      own.rows.size == @machine.states.size
        and not own.has_blanks()
        and own.describes(@machine, tree.events)
        and if @columns.unseen.is_empty() {
          @machine.events == tree.events
        } else {
          @machine.states.size == 1 and not @machine.accepts([])
        }
    }
}

// With an unseen event, the only fit is a lone dead end.
proof fn lone_dead_end_is_only_fit(
  machine: Machine,
  unseen: Text,
  own: Draft,
  tree: PrefixTree,
  examples: Examples,
) {
  require is_solution(machine, examples), machine.states.size == 1
  require machine.events.has(unseen), is_fatal(unseen, machine), not own.has_blanks()
  require every other: Machine {
    if is_solution(other, examples) and other.states.size <= 1 { own.describes(other, tree.events) }
  }

  claim not machine.accepts([]) and examples.good.is_empty() and is_only_solution(machine, examples)

  // The unseen event can only lead back to the start, so that's dead.
  fatal_event_dooms(machine, [unseen], 0)

  // Another solution with one state can differ only in its verdict, and the draft settles that.
  prove every other: Machine {
    if is_solution(other, examples) and other.states.size == 1 { agrees_with(other, machine) }
  } by {
    lone_states_agree(own, tree.events, machine, other)
  }
}
