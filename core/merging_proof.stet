// Why backing up restores a checkpoint exactly, and why a merge that a solution makes succeeds.

part of merging

// The nodes as they were when the log had that size.
spec fn rewound(nodes: [Node], log: [(u32, Node)], size: Int) -> [Node] {
  claim result.size == nodes.size
  decreases log.size

  if log.size <= size or log.size == 0 { return nodes }
  (at, node) = log[log.size - 1]
  rewound(
    if at < nodes.size { nodes.with_item_at(at, node) } else { nodes },
    log[..log.size - 1],
    size,
  )
}

proof fn rewinds_in_two(nodes: [Node], log: [(u32, Node)], middle: Int, size: Int) {
  require 0 <= size <= middle <= log.size
  claim rewound(nodes, log, size) == rewound(rewound(nodes, log, middle), log[..middle], size)
  decreases log.size

  if log.size > middle {
    (at, node) = log[log.size - 1]
    undone = if at < nodes.size { nodes.with_item_at(at, node) } else { nodes }
    rewinds_in_two(undone, log[..log.size - 1], middle, size)
  }
}

// Once a node has been saved, it can change again without another entry.
proof fn saved_is_restored(
  nodes: [Node],
  log: [(u32, Node)],
  size: Int,
  entry: Int,
  changed: Node,
) {
  require 0 <= size <= entry < log.size, log[entry].0 < nodes.size
  claim rewound(nodes.with_item_at(log[entry].0, changed), log, size) == rewound(nodes, log, size)
  decreases log.size

  (at, node) = log[log.size - 1]
  undone = if at < nodes.size { nodes.with_item_at(at, node) } else { nodes }
  if at != log[entry].0 {
    saved_is_restored(undone, log[..log.size - 1], size, entry, changed)
  }
}

pub proof fn follows_itself(snapshot: Snapshot) {
  about snapshot.follows(snapshot)
  claim snapshot.follows(snapshot)
}

pub proof fn follows_in_turn(last: Snapshot, middle: Snapshot, first: Snapshot) {
  require last.follows(middle), middle.follows(first)

  about last.follows(middle), middle.follows(first)
  claim last.follows(first)

  rewinds_in_two(last.nodes, last.undo_log, middle.undo_log.size, first.undo_log.size)
}

// Edges move from list to list, but only between nodes that the machine puts in one state. So each
// node can be judged alone, with no need to know which list it's in.
spec fn are_right(nodes: [Node], tree: PrefixTree, machine: Machine) -> Bool {
  every at, node in nodes { is_right(at, node, tree, machine) }
}

spec fn is_right(at: Int, node: Node, tree: PrefixTree, machine: Machine) -> Bool {
  (at == 0 or tree.arrives_by(machine, at, node.event))
    and tree.joins(machine, node.target, at)
    and leaves(node.first_edge, at, tree, machine)
    and (node.next_edge == 0
      or tree.source_of(machine, node.next_edge) == tree.source_of(machine, at))
    and gives_label(machine, tree.state_of(machine, at), node.label)
}

// Whether the edge starts from that node's state, if it isn't the end of a list.
spec fn leaves(edge: Int, node: Int, tree: PrefixTree, machine: Machine) -> Bool {
  edge == 0 or tree.source_of(machine, edge) == tree.state_of(machine, node)
}

spec fn leads(from: Int, event: Int, to: Int, tree: PrefixTree, machine: Machine) -> Bool {
  tree.events.get(event) is some(name)
    and lumped_target(machine, tree.state_of(machine, from), name) == tree.state_of(machine, to)
}

spec fn are_filed_right(
  far_edges: [MapEntry<(u32, u32), u32>],
  tree: PrefixTree,
  machine: Machine,
) -> Bool {
  every entry in far_edges {
    leaves(entry.value, entry.key.0, tree, machine)
      and tree.arrives_by(machine, entry.value, entry.key.1)
      and entry.value != 0
  }
}

spec fn Lookup.is_right(self, from: u32, event: u32, tree: PrefixTree, machine: Machine) -> Bool {
  match self {
    :leads_to(target) => leads(from, event, target, tree, machine)
    :missing(some(edge)) => edge != 0 and leaves(edge, from, tree, machine)
    :missing(none) => true
  }
}

spec fn are_marked(nodes: [Node], states: [u32]) -> Bool {
  every at, node in nodes {
    if node.is_state {
      any state in states { state == at }
    }
  }
}

spec fn has_same_states(nodes: [Node], before: [Node]) -> Bool {
  nodes.size == before.size and every at, node in nodes { node.is_state == before[at].is_state }
}

spec fn are_dead(a: u32, b: u32, tree: PrefixTree, machine: Machine) -> Bool {
  tree.is_solved_by(machine)
    and tree.joins(machine, a, b)
    and tree.state_of(machine, a) == dead_end_of(machine)
    and not machine.is_accepting(dead_end_of(machine))
}

// Partway through a merge, the machine also joins each pair that's still to merge.
spec fn Merger.is_on_course(self, machine: Machine) -> Bool {
  are_right(@nodes, @tree, machine)
    and are_filed_right(@far_edges.entry_list(), @tree, machine)
    and every pair in @pending { @tree.joins(machine, pair.0, pair.1) }
}

// The root is first, and each node's number is its position.
spec fn is_numbering(numbers: Map<u32, Size>) -> Bool {
  numbers.size >= 1
    and numbers.keys()[0] == 0
    and every node, number in numbers { number < numbers.size and numbers.keys()[number] == node }
}

// `order` has the node that each row was made from.
spec fn is_right_row(row: Row, at: Int, order: [u32], tree: PrefixTree, machine: Machine) -> Bool {
  0 <= at < order.size
    and gives_label(machine, tree.state_of(machine, order[at]), row.label)
    and every event, next in row.next {
      if next is some(target) {
        target < order.size and leads(order[at], event, order[target], tree, machine)
      }
    }
}

proof fn right_rows_describe(draft: Draft, order: [u32], tree: PrefixTree, machine: Machine) {
  require draft.rows.size == order.size, order.size >= 1, order[0] == 0, tree.is_solved_by(machine)
  require every at, row in draft.rows { is_right_row(row, at, order, tree, machine) }
  claim draft.describes(machine, tree.events)

  pairing = Pairing { states: order.map(node => tree.state_of(machine, node)) }
  prove draft.is_paired(machine, tree.events, pairing)
}

// A machine that puts a node in none of the promoted nodes' states has a state to spare.
pub proof fn has_room(snapshot: Snapshot, node: u32, machine: Machine) {
  require snapshot.allows(machine)
  require every state in snapshot.states { not snapshot.tree.joins(machine, node, state) }
  claim snapshot.states.size < machine.states.size

  pigeonhole_in_range(
    snapshot.states + [node],
    each => snapshot.tree.state_of(machine, each) else -1,
    0,
    machine.states.size,
  )
}
