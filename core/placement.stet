// Where the only fit puts each node of the tree. The search for a larger rival uses that to tell
// which branches only repeat the machine.

import ./automaton { Machine }
import ./examples { is_made_of }
import ./prefix_tree { PrefixTree, clashes }

// A smallest machine for the tree, and the state that it's in at each node.
pub data Placement { machine: Machine, states: List<Size> }

pub fn Placement.new(tree: PrefixTree, take machine: Machine) -> Placement {
  require machine.events == tree.events, machine.states.size == 1 or has_both_verdicts(tree)
  claim result.is_for(tree) and identical(result.machine, old machine)

  var states: List<Size> = [0]
  for node in tree.nodes[1..] {
    states.push(machine.states[states[node.parent]].next[node.event])
  }

  Placement { machine, states }
}

pub spec fn Placement.at(self, node: Int) -> Size? { @states.get(node) }

// Whether it was made for that tree, and the other machine knows the tree's events too.
pub spec fn Placement.is_comparable(self, other: Machine, tree: PrefixTree) -> Bool {
  @is_for(tree) and is_made_of(tree.events, other.events)
}

pub spec fn Placement.is_for(self, tree: PrefixTree) -> Bool {
  @machine.events == tree.events
    and @at(0) == 0
    and (@machine.states.size == 1 or has_both_verdicts(tree))
}

pub fn has_both_verdicts(tree: PrefixTree) -> Bool {
  tree.nodes.any(node => node.label == :good) and tree.nodes.any(node => clashes(node.label, :good))
}
