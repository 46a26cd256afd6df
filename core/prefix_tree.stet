// The examples as a tree of shared prefixes.

import ./automaton { Sequence }

pub type Label = unlabeled | good | bad

pub fn clashes(a: Label, b: Label) -> Bool { a != b and a != :unlabeled and b != :unlabeled }

// A node stands for one prefix. Node 0 is the root, which is nobody's child, so 0 also marks the
// end of a list of children. Children are listed from the highest event to the lowest.
pub data Node {
  parent: u32 = 0,
  event: u32 = 0,  // The last event of the prefix.
  first_child: u32 = 0,
  next_sibling: u32 = 0,
  weight: u32 = 0,  // How many different examples start with the prefix.
  label: Label = :unlabeled,
  example: u32 = 0,  // If it has a label, its index in the good or the bad examples.
}

// Events and nodes are numbered in sorted order, so the order of the examples can't sway a search.
pub type PrefixTree { pub readonly events: List<Text>, pub readonly nodes: List<Node> }

data Example { events: List<u32>, label: Label, index: u32 }

// No sequence may be in both lists.
pub fn PrefixTree.new(good: [Sequence], bad: [Sequence]) -> PrefixTree {
  var names = Set<Text>()
  for sequence in good { names.extend(sequence) }
  for sequence in bad { names.extend(sequence) }
  events = names.keys().sorted()

  var numbers = Map<Text, u32>()
  for number, event in events { numbers[event] = u32(number) }
  var examples = numbered(good, :good, numbers) + numbered(bad, :bad, numbers)
  examples.sort_with((a, b) => a.events < b.events)

  var tree = PrefixTree { events, nodes: [Node {}] }
  for example in examples { tree.add(example) }

  // A node comes after its parent, so this sums each subtree before it's needed.
  for at in reverse 1..tree.nodes.size {
    node = tree.nodes[at]
    tree.nodes[node.parent].weight += node.weight
  }

  tree
}

fn numbered(sequences: [Sequence], label: Label, numbers: Map<Text, u32>) -> List<Example> {
  List.filled_by(sequences.size, index => {
    Example { events: sequences[index].map(event => numbers[event]), label, index: u32(index) }
  })
}

// Examples arrive in sorted order, so only a node's newest child can continue one.
fn PrefixTree.add(edit self, example: Example) {
  var at: u32 = 0
  for event in example.events {
    newest = @nodes[at].first_child
    if newest == 0 or @nodes[newest].event != event {
      @nodes[at].first_child = u32(@nodes.size)
      @nodes.push(Node { parent: at, event, next_sibling: newest })
    }

    at = @nodes[at].first_child
  }

  edit end = @nodes[at]
  if clashes(end.label, example.label) { panic("labels are checked before the tree is built") }
  end.label = example.label
  end.example = example.index
  end.weight = 1
}

pub fn PrefixTree.prefix(self, node: u32) -> Sequence {
  var events = List<Text>(), at = node
  while at != 0 {
    events.push(@events[@nodes[at].event])
    at = @nodes[at].parent
  }

  events.reverse()
  events
}
