// Merges the nodes of a prefix tree into states, in steps that can be undone.
//
// This is the red-blue method. Some nodes have been promoted to states (red), and the rest hang
// from those in trees. The root of such a tree is on the frontier (blue), and has to be merged into
// a state or promoted itself. When the frontier is empty, the states are a machine.

part merging_proof

import ./drafts { Draft, Row }
import ./prefix_tree { Label, PrefixTree, clashes }

// A node, and the edge that led to it in the tree. An edge has its node's number, and 0 ends a
// list.
data Node {
  first_edge: u32,
  weight: u32,  // How often the examples pass through, counting the nodes merged into this one.
  label: Label,
  is_state: Bool,
  event: u32,
  target: u32,  // This node, until it's merged into a state.
  next_edge: u32,
}

pub type Merger {
  nodes: List<Node>,
  pub readonly states: List<u32>,
  undo_log: List<(u32, Node)> = [],
  pending: List<(u32, u32)> = [],  // Scratch space for `merge`.
  pub readonly work: Int = 0,      // The nodes and edges that have been visited.
  tree: ProofOnly<PrefixTree>,
}

pub type Checkpoint {
  log_size: Size,
  state_count: Size,
  pub readonly snapshot: ProofOnly<Snapshot>,
}
  claim @log_size == @snapshot.undo_log.size and @state_count == @snapshot.states.size

// All that backing up has to restore.
pub spec type Snapshot {
  pub readonly tree: PrefixTree,
  pub readonly states: List<u32>,
  nodes: List<Node>,
  undo_log: List<(u32, Node)>,
}

pub spec fn Merger.snapshot(self) -> Snapshot {
  Snapshot { tree: @tree, states: @states, nodes: @nodes, undo_log: @undo_log }
}

// Whether it can be backed up to the earlier one.
pub spec fn Snapshot.follows(self, earlier: Snapshot) -> Bool {
  opaque

  identical(@tree, earlier.tree)
    and earlier.states.is_prefix_of(@states)
    and earlier.undo_log.is_prefix_of(@undo_log)
    and rewound(@nodes, @undo_log, earlier.undo_log.size) == earlier.nodes
}

pub fn Merger.new(tree: PrefixTree) -> Merger {
  nodes = List.filled_by(tree.nodes.size, at => {
    node = tree.nodes[at]
    Node {
      first_edge: node.first_child,
      weight: node.weight,
      label: node.label,
      is_state: at == 0,
      event: node.event,
      target: u32(at),
      next_edge: node.next_sibling,
    }
  })

  Merger { nodes, states: [0], tree: proof_only(tree) }
}

pub fn Merger.checkpoint(self) -> Checkpoint {
  claim identical(result.snapshot, @snapshot())

  Checkpoint {
    log_size: @undo_log.size,
    state_count: @states.size,
    snapshot: proof_only(@snapshot()),
  }
}

pub fn Merger.back_up(edit self, to: Checkpoint) {
  proved require @snapshot().follows(to.snapshot)
  claim identical(@snapshot(), to.snapshot)

  for left, (at, node) in reverse @undo_log[to.log_size..] {
    invariant rewound(@nodes, @undo_log[..to.log_size + left], to.log_size) == to.snapshot.nodes

    @nodes[at] = node
  }

  @undo_log.truncate(to.log_size)
  @states.truncate(to.state_count)
}

inline fn Merger.save(edit self, at: u32) { @undo_log.push((at, @nodes[at])) }

pub fn Merger.frontier(edit self) -> List<u32> {
  var frontier = List<u32>()
  for state in @states {
    var edge = @nodes[state].first_edge
    while edge != 0 {
      node = @nodes[edge]
      if node.target == edge and not node.is_state { frontier.push(edge) }
      edge = node.next_edge
      @work += 1
    }
  }

  frontier
}

pub fn Merger.weight(self, node: u32) -> Int { @nodes[node].weight }

pub fn Merger.promote(edit self, node: u32) {
  claim @snapshot().follows((old self).snapshot())

  @save(node)
  @nodes[node].is_state = true
  @states.push(node)
}

// Merges a frontier node into a state, and then whatever else has to merge for the machine to stay
// deterministic. Returns the evidence for the merge, which is the number of labels that met their
// like. Returns none if a good example met a bad one, and then the caller has to back up.
pub fn Merger.merge(edit self, node: u32, state: u32) -> Size? {
  claim @snapshot().follows((old self).snapshot())

  @save(node)
  @nodes[node].target = state
  @pending.clear()
  @pending.push((node, state))

  var evidence: Size = 0
  while @pending.pop() is some((from, into)) {
    invariant (old @undo_log).is_prefix_of(@undo_log)
    invariant rewound(@nodes, @undo_log, old @undo_log.size) == old @nodes

    absorbed = @nodes[from]
    label = @nodes[into].label
    @work += 1
    if clashes(absorbed.label, label) { return none }

    @save(into)
    @nodes[into].weight += absorbed.weight
    if label == :unlabeled {
      @nodes[into].label = absorbed.label
    } else if label == absorbed.label {
      evidence += 1
    }

    prove rewound(@nodes, @undo_log, old @undo_log.size) == old @nodes
    @hand_over_edges(absorbed.first_edge, into, proof_only(old @undo_log.size))
  }

  evidence
}

// Moves each edge to `into`, which has been saved. If that has an edge for the event already, their
// targets are queued to merge instead.
inline fn Merger.hand_over_edges(edit self, first_edge: u32, into: u32, log_size: ProofOnly<Int>) {
  proved require 0 <= log_size < @undo_log.size and @undo_log[@undo_log.size - 1].0 == into
  claim (old @undo_log).is_prefix_of(@undo_log)
  claim rewound(@nodes, @undo_log, log_size) == rewound(old @nodes, old @undo_log, log_size)

  var edge = first_edge
  while edge != 0 {
    invariant (old @undo_log).is_prefix_of(@undo_log)
    invariant rewound(@nodes, @undo_log, log_size) == rewound(old @nodes, old @undo_log, log_size)

    moved = @nodes[edge]
    if @follow(into, moved.event) is some(target) {
      @pending.push((moved.target, target))
    } else {
      @save(edge)
      @nodes[edge].next_edge = @nodes[into].first_edge
      spec before = @nodes
      prove rewound(@nodes, @undo_log, log_size) == rewound(old @nodes, old @undo_log, log_size)
      @nodes[into].first_edge = edge
      proof saved_is_restored(before, @undo_log, log_size, old @undo_log.size - 1, @nodes[into])
    }

    edge = moved.next_edge
  }
}

inline fn Merger.follow(edit self, from: u32, event: u32) -> u32? {
  var edge = @nodes[from].first_edge
  while edge != 0 {
    @work += 1
    if @nodes[edge].event == event { return @nodes[edge].target }
    edge = @nodes[edge].next_edge
  }

  none
}

// The frontier has to be empty. States are numbered breadth first, so a machine gets the same
// numbers however it was found.
pub fn Merger.draft(self, event_count: Size) -> Draft {
  var numbers = Map<u32, Size>.of_pairs([(0, 0)]), rows = List<Row>()
  while rows.size < numbers.size {
    state = @nodes[numbers.key_at(rows.size)]
    var targets = List<u32?>.filled(event_count, none), edge = state.first_edge
    while edge != 0 {
      targets[@nodes[edge].event] = @nodes[edge].target
      edge = @nodes[edge].next_edge
    }

    var next = List<Size?>.filled(event_count, none)
    for event, target in targets {
      if target is some(node) { next[event] = numbers.get_or_insert(node, numbers.size) }
    }

    rows.push(Row { label: state.label, next })
  }

  Draft { rows }
}
