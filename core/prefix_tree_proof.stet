// Why every solution solves the tree: each node has its prefix, and each label is an example's.

part of prefix_tree

spec fn PrefixTree.is_drawn_from(self, examples: Examples) -> Bool {
  @prefixes.size == @nodes.size
    and @nodes.size >= 1
    and @prefixes[0].size == 0
    and @prefixes.all(prefix => is_made_of(prefix, @events))
    and every at, node in @nodes {
      (at == 0 or @extends_parent(at))
        and (node.first_child == 0 or @has_parent(node.first_child, at))
        and (node.next_sibling == 0 or @has_parent(node.next_sibling, node.parent))
        and is_labeled(@prefixes[at], node.label, examples)
    }
}

spec fn PrefixTree.extends_parent(self, at: Int) -> Bool {
  @nodes.get(at) is some(node)
    and @events.get(node.event) is some(event)
    and @prefixes.get(node.parent) is some(before)
    and @prefixes.get(at) is some(prefix)
    and prefix == before + [event]
}

spec fn PrefixTree.has_parent(self, at: Int, parent: Int) -> Bool {
  @nodes.get(at) is some(node) and node.parent == parent
}

spec fn is_labeled(sequence: [Text], label: Label, examples: Examples) -> Bool {
  match label {
    :unlabeled => true
    :good => any example in examples.good { example == sequence }
    :bad => any example in examples.bad { example == sequence }
    :doomed => any example in examples.doomed { example == sequence }
  }
}

spec fn Example.sequence(self, examples: Examples) -> [Text] {
  match @label {
    :unlabeled => []
    :good => examples.good.get(@index) else []
    :bad => examples.bad.get(@index) else []
    :doomed => examples.doomed.get(@index) else []
  }
}

spec fn Example.is_from(self, examples: Examples, events: [Text]) -> Bool {
  sequence = @sequence(examples)
  is_labeled(sequence, @label, examples)
    and @events.size == sequence.size
    and every i, number in @events { events.get(number) == sequence[i] }
}

proof fn solves_the_tree(machine: Machine, tree: PrefixTree, examples: Examples) {
  require tree.is_drawn_from(examples), are_the_events(tree.events, examples, [])
  require is_solution(machine, examples)
  claim tree.is_solved_by(machine)

  knows_the_events(machine, tree.events, examples)
  prove every event in tree.events {
    lumped_target(machine, dead_end_of(machine), event) == dead_end_of(machine)
  } by {
    dead_end_is_never_left(machine, event)
  }

  prove every node: u32 {
    tree.state_of(machine, node) is some(state) and state < machine.states.size
  } by {
    has_a_state(machine, tree, node)
  }

  prove every at, node in tree.nodes { at == 0 or tree.arrives_by(machine, at, node.event) } by {
    lumping_keeps_step(
      machine,
      machine.walk(0, tree.prefixes[node.parent]),
      tree.events[node.event],
    )
  }

  prove every at, node in tree.nodes {
    gives_label(machine, tree.state_of(machine, at), node.label)
  } by {
    lumping_keeps_verdict(machine, machine.walk(0, tree.prefixes[at]))
    if node.label == :doomed { stays_dead(machine, machine.walk(0, tree.prefixes[at]), []) }
  }
}

proof fn has_a_state(machine: Machine, tree: PrefixTree, node: Int) {
  require is_made_of(tree.prefixes.get(node) else [], machine.events)
  claim tree.state_of(machine, node) is some(state) and state < machine.states.size

  stays_on_table(machine, tree.prefixes.get(node) else [])
}
