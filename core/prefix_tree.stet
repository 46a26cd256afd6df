// The examples as a tree of shared prefixes.

part prefix_tree_proof

import ./automaton { Machine, Sequence, stays_dead }
import ./dead_ends {
  dead_end_is_never_left, dead_end_of, lumped, lumped_target, lumping_keeps_step,
  lumping_keeps_verdict,
}
import ./examples { Examples, are_the_events, is_made_of }
import ./solutions { is_solution, knows_the_events, stays_on_table }

pub type Label = unlabeled | good | bad | doomed

pub fn clashes(a: Label, b: Label) -> Bool {
  (a == :good) != (b == :good) and a != :unlabeled and b != :unlabeled
}

// A node stands for one prefix, apart from the one that `with_dead_end` adds. Node 0 is the root,
// which is nobody's child, so 0 also marks the end of a list of children. Children are listed from
// the highest event to the lowest. A doomed node has none, since nothing that follows it could say
// more.
pub data Node {
  parent: u32 = 0,
  event: u32 = 0,  // The last event of the prefix.
  first_child: u32 = 0,
  next_sibling: u32 = 0,
  weight: u32 = 0,  // How many different examples start with the prefix.
  label: Label = :unlabeled,
  example: u32 = 0,  // If it has a label, its index in the examples of that kind.
}

// Events and nodes are numbered in sorted order, so the order of the examples can't sway a search.
pub type PrefixTree {
  pub readonly events: List<Text>,
  pub readonly nodes: List<Node>,
  prefixes: ProofOnly<List<Sequence>>,
}

// The state that a machine is in after a node's prefix, counting its dead states as one.
pub spec fn PrefixTree.state_of(self, machine: Machine, node: Int) -> Size? {
  opaque

  lumped(machine, machine.walk(0, @prefixes.get(node) else []))
}

// The state that it's in one event earlier.
pub spec fn PrefixTree.source_of(self, machine: Machine, node: Int) -> Size? {
  opaque

  @state_of(machine, (try @nodes.get(node)).parent)
}

pub spec fn PrefixTree.joins(self, machine: Machine, a: Int, b: Int) -> Bool {
  @state_of(machine, a) == @state_of(machine, b)
}

// Whether the machine has a state for each node, whose transitions and verdict are the node's.
pub spec fn PrefixTree.is_solved_by(self, machine: Machine) -> Bool {
  @state_of(machine, 0) == 0
    and every node: u32 {
      @state_of(machine, node) is some(state) and state < machine.states.size
    }
    and every at, node in @nodes { @is_right_at(machine, at, node) }
    and every event in @events {
      lumped_target(machine, dead_end_of(machine), event) == dead_end_of(machine)
    }
}

pub spec fn PrefixTree.is_right_at(self, machine: Machine, at: Int, node: Node) -> Bool {
  (at == 0 or @arrives_by(machine, at, node.event))
    and (node.first_child == 0 or @source_of(machine, node.first_child) == @state_of(machine, at))
    and (node.next_sibling == 0
      or @source_of(machine, node.next_sibling) == @source_of(machine, at))
    and gives_label(machine, @state_of(machine, at), node.label)
}

pub spec fn PrefixTree.arrives_by(self, machine: Machine, node: Int, event: Int) -> Bool {
  @events.get(event) is some(name)
    and lumped_target(machine, @source_of(machine, node), name) == @state_of(machine, node)
}

pub spec fn gives_label(machine: Machine, state: Size?, label: Label) -> Bool {
  (label == :unlabeled or machine.is_accepting(state) == (label == :good))
    and (label != :doomed or state == dead_end_of(machine))
}

// Whether it has just the examples' events, and each of their solutions solves it.
pub spec fn PrefixTree.is_tree_of(self, examples: Examples) -> Bool {
  are_the_events(@events, examples, []) and every machine: Machine {
    if is_solution(machine, examples) { @is_solved_by(machine) }
  }
}

data Example { events: List<u32>, label: Label, index: u32 }

// No sequence may be labeled both ways.
pub fn PrefixTree.new(examples: Examples) -> PrefixTree {
  claim result.is_tree_of(examples)

  events = examples.sorted_events()
  var numbers = Map<Text, u32>()
  for number, event in events {
    invariant every name, at in numbers { events.get(at) == name }

    numbers[event] = u32(number)
  }

  var in_order = numbered(examples.good, :good, numbers)
    + numbered(examples.bad, :bad, numbers)
    + numbered(examples.doomed, :doomed, numbers)
  prove every example in in_order { example.is_from(examples, events) }
  in_order.sort_with((a, b) => a.events < b.events)

  var tree = PrefixTree { events, nodes: [Node {}], prefixes: proof_only([[]]) }
  for example in in_order { tree.add(example, proof_only(examples)) }

  // A node comes after its parent, so this sums each subtree before it's needed.
  for at in reverse 1..tree.nodes.size {
    node = tree.nodes[at]
    tree.nodes[node.parent].weight += node.weight
  }

  prove every machine: Machine {
    if is_solution(machine, examples) { tree.is_solved_by(machine) }
  } by {
    solves_the_tree(machine, tree, examples)
  }

  tree
}

fn numbered(sequences: [Sequence], label: Label, numbers: Map<Text, u32>) -> List<Example> {
  claim result.size == sequences.size
  claim every index, example in result {
    example.label == label
      and example.index == index
      and example.events.size == sequences[index].size
      and every i, number in example.events { numbers.get(sequences[index][i]) == number }
  }

  List.filled_by(sequences.size, index => {
    Example { events: sequences[index].map(event => numbers[event]), label, index: u32(index) }
  })
}

// Examples arrive in sorted order, so only a node's newest child can continue one, and a doomed
// example comes before any that's longer and begins with it.
fn PrefixTree.add(edit self, example: Example, examples: ProofOnly<Examples>) {
  proved require @is_drawn_from(examples), example.is_from(examples, @events)
  claim @is_drawn_from(examples)

  spec sequence = example.sequence(examples)
  var at: u32 = 0
  for length, event in example.events {
    invariant @is_drawn_from(examples)
    invariant at < @nodes.size and @prefixes[at] == sequence[..length]

    if @nodes[at].label == :doomed { break }
    newest = @nodes[at].first_child
    if newest == 0 or @nodes[newest].event != event {
      @nodes[at].first_child = u32(@nodes.size)
      @nodes.push(Node { parent: at, event, next_sibling: newest })
      @prefixes = proof_only(@prefixes + [sequence[..=length]])
    }

    at = @nodes[at].first_child
  }

  edit end = @nodes[at]
  if clashes(end.label, example.label) { panic("labels are checked before the tree is built") }
  if end.label == :doomed { return }
  end.label = example.label
  end.example = example.index
  end.weight = 1
}

// The first doomed node, which stands for them all. No ending can tell two of them apart.
pub fn PrefixTree.dead_end(self) -> u32? {
  u32(try @nodes.find_where(node => node.label == :doomed))
}

// Adds a doomed node that no prefix leads to, so that a search has to keep a state for a dead end.
pub fn PrefixTree.with_dead_end(take self) -> PrefixTree {
  @nodes.push(Node { label: :doomed })
  self
}

pub fn PrefixTree.prefix(self, node: u32) -> Sequence {
  var events = List<Text>(), at = node
  while at != 0 {
    events.push(@events[@nodes[at].event])
    at = @nodes[at].parent
  }

  events.reverse()
  events
}
