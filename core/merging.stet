// Merges the nodes of a prefix tree into states, in steps that can be undone.
//
// This is the red-blue method. Some nodes have been promoted to states (red), and the rest hang
// from those in trees. The root of such a tree is on the frontier (blue), and has to be merged into
// a state or promoted itself. When the frontier is empty, the states are a machine.
//
// One dead end is enough for any machine, so all the doomed nodes start out merged into one of
// them. That one is decided first. It's promoted, unless nothing is accepted and the start is the
// dead end.

part merging_proof, repeats, repeats_proof

import ./automaton { Machine, Sequence }
import ./dead_ends { dead_end_of, lumped, lumped_target, lumping_keeps_step, lumping_keeps_verdict }
import ./drafts { Draft, Pairing, Row }
import ./examples { is_made_of }
import ./placement { Placement }
import ./prefix_tree { Label, PrefixTree, clashes, gives_label }
import ./solutions { agrees_with }

// An edge is near if it's among this many at the front of its list, and is found by walking there.
// The far ones are looked up, so that hundreds of events don't slow a merge down.
const near_edge_count = 12

// A node, and the edge that led to it in the tree. An edge has its node's number, and 0 ends a
// list.
data Node {
  first_edge: u32,
  weight: u32,  // How often the examples pass through, counting the nodes merged into this one.
  label: Label,
  is_state: Bool,
  event: u32,
  target: u32,  // This node, until it's merged into a state or the dead end.
  next_edge: u32,
}

// Each far edge, by the node whose list it's in and its event. The newest entries come last.
type FarEdges = Map<(u32, u32), u32>

pub type Merger {
  nodes: List<Node>,
  pub readonly states: List<u32>,
  dead_end: u32?,
  far_edges: FarEdges,
  undo_log: List<(u32, Node)> = [],
  pending: List<(u32, u32)> = [],  // Scratch space for `merge`.
  pub readonly steps: Int = 0,     // The nodes and edges visited. Effort is counted in these.
  tree: ProofOnly<PrefixTree>,
}

pub type Checkpoint {
  log_size: Size,
  state_count: Size,
  far_edge_count: Size,
  pub readonly snapshot: ProofOnly<Snapshot>,
}
  claim @log_size == @snapshot.undo_log.size and @state_count == @snapshot.states.size
  claim @far_edge_count == @snapshot.far_edges.size

// All that backing up has to restore.
pub spec type Snapshot {
  pub readonly tree: PrefixTree,
  pub readonly states: List<u32>,
  nodes: List<Node>,
  far_edges: List<MapEntry<(u32, u32), u32>>,
  undo_log: List<(u32, Node)>,
}

pub spec fn Merger.snapshot(self) -> Snapshot {
  Snapshot {
    tree: @tree,
    states: @states,
    nodes: @nodes,
    far_edges: @far_edges.entry_list(),
    undo_log: @undo_log,
  }
}

// Whether it can be backed up to the earlier one.
pub spec fn Snapshot.follows(self, earlier: Snapshot) -> Bool {
  opaque

  identical(@tree, earlier.tree)
    and earlier.states.is_prefix_of(@states)
    and earlier.far_edges.is_prefix_of(@far_edges)
    and earlier.undo_log.is_prefix_of(@undo_log)
    and rewound(@nodes, @undo_log, earlier.undo_log.size) == earlier.nodes
}

// Whether the machine has made the same choices so far. It puts merged nodes in one state, and
// promoted nodes in different ones.
pub spec fn Snapshot.allows(self, machine: Machine) -> Bool {
  opaque

  @tree.is_solved_by(machine)
    and are_right(@nodes, @tree, machine)
    and are_filed_right(@far_edges, @tree, machine)
    and are_marked(@nodes, @states)
    and @states.first() == 0
    and every j in 0..@states.size {
      every i in 0..j { not @tree.joins(machine, @states[i], @states[j]) }
    }
}

pub fn Merger.new(tree: PrefixTree) -> Merger {
  claim identical(result.snapshot().tree, tree)
  claim every machine: Machine {
    if tree.is_solved_by(machine) { result.snapshot().allows(machine) }
  }

  dead_end = tree.dead_end()
  nodes = List.filled_by(tree.nodes.size, at => {
    node = tree.nodes[at]
    Node {
      first_edge: node.first_child,
      weight: node.weight,
      label: node.label,
      is_state: at == 0,
      event: node.event,
      target: if node.label == :doomed and dead_end is some(first) { first } else { u32(at) },
      next_edge: node.next_sibling,
    }
  })

  Merger { nodes, states: [0], dead_end, far_edges: far_edges_of(tree), tree: proof_only(tree) }
}

fn far_edges_of(tree: PrefixTree) -> FarEdges {
  claim every machine: Machine {
    if tree.is_solved_by(machine) { are_filed_right(result.entry_list(), tree, machine) }
  }

  var far_edges = FarEdges()
  for at, node in tree.nodes {
    var edge = node.first_child, passed = 0
    while edge != 0 {
      invariant every machine: Machine {
        if tree.is_solved_by(machine) {
          are_filed_right(far_edges.entry_list(), tree, machine) and leaves(edge, at, tree, machine)
        }
      }

      if passed >= near_edge_count { far_edges[(u32(at), tree.nodes[edge].event)] = edge }
      edge = tree.nodes[edge].next_sibling
      passed += 1
    }
  }

  far_edges
}

pub fn Merger.checkpoint(self) -> Checkpoint {
  claim identical(result.snapshot, @snapshot())

  Checkpoint {
    log_size: @undo_log.size,
    state_count: @states.size,
    far_edge_count: @far_edges.size,
    snapshot: proof_only(@snapshot()),
  }
}

pub fn Merger.back_up(edit self, to: Checkpoint) {
  proved require @snapshot().follows(to.snapshot)
  claim identical(@snapshot(), to.snapshot)

  for left, (at, node) in reverse @undo_log[to.log_size..] {
    invariant rewound(@nodes, @undo_log[..to.log_size + left], to.log_size) == to.snapshot.nodes

    @nodes[at] = node
  }

  while @far_edges.size > to.far_edge_count {
    @far_edges.swap_remove(@far_edges.key_at(@far_edges.size - 1))
  }

  @undo_log.truncate(to.log_size)
  @states.truncate(to.state_count)
}

// A node may be listed more than once.
pub fn Merger.changed_since(self, checkpoint: Checkpoint) -> List<u32> {
  @undo_log[checkpoint.log_size..].map(entry => entry.0)
}

inline fn Merger.save(edit self, at: u32) { @undo_log.push((at, @nodes[at])) }

pub fn Merger.frontier(edit self) -> List<u32> {
  if @undecided_dead_end() is some(node) { return [node] }

  var frontier = List<u32>()
  for state in @states {
    var edge = @nodes[state].first_edge
    while edge != 0 {
      if @is_undecided(edge) { frontier.push(edge) }
      edge = @nodes[edge].next_edge
      @steps += 1
    }
  }

  frontier
}

pub fn Merger.undecided_dead_end(self) -> u32? {
  if @dead_end is some(node) and @is_undecided(node) { node } else { none }
}

pub inline fn Merger.is_undecided(self, node: u32) -> Bool {
  @nodes[node].target == node and not @nodes[node].is_state
}

// A node's edges, from the newest, for as long as they pass the test.
pub fn Merger.edges_while(self, node: u32, is_wanted: fn(u32) -> Bool) -> List<u32> {
  var edges = List<u32>(), edge = @nodes[node].first_edge
  while edge != 0 and is_wanted(edge) {
    edges.push(edge)
    edge = @nodes[edge].next_edge
  }

  edges
}

pub fn Merger.weight(self, node: u32) -> Int { @nodes[node].weight }

pub fn Merger.promote(edit self, node: u32) {
  claim @snapshot().follows((old self).snapshot())
  claim every machine: Machine {
    if (old self).snapshot().allows(machine)
        and every state in old @states { not @tree.joins(machine, node, state) } {
      @snapshot().allows(machine)
    }
  }

  @save(node)
  @nodes[node].is_state = true
  @states.push(node)
}

// Merges a frontier node into a state, and then whatever else has to merge for the machine to stay
// deterministic. Returns the evidence for the merge, which is the number of labels that met their
// like. Returns none if a good example met a bad or doomed one, or a second state would be doomed.
// Then the caller has to back up.
pub fn Merger.merge(edit self, node: u32, state: u32) -> Size? {
  claim @snapshot().follows((old self).snapshot())
  claim every machine: Machine {
    if (old self).snapshot().allows(machine) and @tree.joins(machine, node, state) {
      result is not none and @snapshot().allows(machine)
    }
  }

  @save(node)
  @nodes[node].target = state
  @pending.clear()
  @pending.push((node, state))

  var evidence: Size = 0
  while @pending.pop() is some((from, into)) {
    // Each change so far can be undone.
    invariant rewound(@nodes, @undo_log, old @undo_log.size) == old @nodes
    invariant has_same_states(@nodes, old @nodes)
    invariant every machine: Machine {
      if (old self).snapshot().allows(machine) and @tree.joins(machine, node, state) {
        @is_on_course(machine)
      }
    }

    absorbed = @nodes[from]
    label = @nodes[into].label
    @steps += 1
    if clashes(absorbed.label, label) { return none }

    if absorbed.label == :doomed or label == :doomed {
      if absorbed.is_state and @nodes[into].is_state and from != into { return none }
      if absorbed.label != :unlabeled and label != :unlabeled { evidence += 1 }
      @doom_both(from, into, proof_only(old @undo_log.size))
      continue
    }

    @save(into)
    @nodes[into].weight += absorbed.weight
    if label == :unlabeled {
      @nodes[into].label = absorbed.label
    } else if label == absorbed.label {
      evidence += 1
    }

    @hand_over_edges(absorbed.first_edge, into, proof_only(old @undo_log.size))
  }

  evidence
}

// Returns what `merge` would, and leaves the nodes as they were.
pub inline fn Merger.try_merge(edit self, node: u32, state: u32) -> Size? {
  claim identical(@snapshot(), (old self).snapshot())
  claim every machine: Machine {
    if @snapshot().allows(machine) and @tree.joins(machine, node, state) { result is not none }
  }

  before = @checkpoint()
  evidence = @merge(node, state)
  @back_up(before)
  evidence
}

// One of the nodes is doomed. A dead end is never left, so all that follows the other is queued to
// merge with it too.
fn Merger.doom_both(edit self, from: u32, into: u32, log_size: ProofOnly<Int>) {
  proved require 0 <= log_size <= @undo_log.size
  claim (old @undo_log).is_prefix_of(@undo_log) and has_same_states(@nodes, old @nodes)
  claim rewound(@nodes, @undo_log, log_size) == rewound(old @nodes, old @undo_log, log_size)
  claim every machine: Machine {
    if (old self).is_on_course(machine) and are_dead(from, into, @tree, machine) {
      @is_on_course(machine)
    }
  }

  var edge = @nodes[from].first_edge
  if @nodes[into].label != :doomed {
    edge = @nodes[into].first_edge
    @save(into)
    @nodes[into] = Node { ..@nodes[into], label: :doomed, target: from, first_edge: 0 }
  }

  while edge != 0 {
    invariant every machine: Machine {
      if (old self).is_on_course(machine) and are_dead(from, into, @tree, machine) {
        @is_on_course(machine) and leaves(edge, into, @tree, machine)
      }
    }

    @pending.push((@nodes[edge].target, into))
    edge = @nodes[edge].next_edge
    @steps += 1
  }
}

// Moves each edge to `into`, which has been saved. If that has an edge for the event already, their
// targets are queued to merge instead.
inline fn Merger.hand_over_edges(edit self, first_edge: u32, into: u32, log_size: ProofOnly<Int>) {
  proved require 0 <= log_size < @undo_log.size and @undo_log[@undo_log.size - 1].0 == into
  claim (old @far_edges).entry_list().is_prefix_of(@far_edges.entry_list())
  claim (old @undo_log).is_prefix_of(@undo_log) and has_same_states(@nodes, old @nodes)
  claim rewound(@nodes, @undo_log, log_size) == rewound(old @nodes, old @undo_log, log_size)
  claim every machine: Machine {
    if (old self).is_on_course(machine) and leaves(first_edge, into, @tree, machine) {
      @is_on_course(machine)
    }
  }

  var edge = first_edge
  while edge != 0 {
    invariant every machine: Machine {
      if (old self).is_on_course(machine) and leaves(first_edge, into, @tree, machine) {
        @is_on_course(machine) and leaves(edge, into, @tree, machine)
      }
    }

    moved = @nodes[edge]
    match @find_edge(into, moved.event) {
      :leads_to(target) => @pending.push((moved.target, target))
      :missing(last_near) => {
        // The new edge goes in front, which makes the last near one far.
        if last_near is some(pushed_out) {
          _ = @far_edges.get_or_insert((into, @nodes[pushed_out].event), pushed_out)
        }

        @save(edge)
        @nodes[edge].next_edge = @nodes[into].first_edge

        // `into` needs no new entry in the log.
        spec before = @nodes
        @nodes[into].first_edge = edge
        proof saved_is_restored(before, @undo_log, log_size, old @undo_log.size - 1, @nodes[into])
      }
    }

    edge = moved.next_edge
  }
}

// If the edge is missing from a list that has no room for another near one, `missing` holds the
// last of those.
type Lookup = leads_to(u32) | missing(u32?)

// Says where a node's edge for the event leads, if it has one.
inline fn Merger.find_edge(edit self, from: u32, event: u32) -> Lookup {
  claim every machine: Machine {
    if @is_on_course(machine) { result.is_right(from, event, @tree, machine) }
  }

  var edge = @nodes[from].first_edge, passed = 0
  while edge != 0 {
    invariant every machine: Machine {
      if are_right(@nodes, @tree, machine) { leaves(edge, from, @tree, machine) }
    }

    @steps += 1
    passed += 1
    if @nodes[edge].event == event { return :leads_to(@nodes[edge].target) }
    if passed == near_edge_count {
      far = @far_edges.get((from, event)) else return :missing(edge)
      return :leads_to(@nodes[far].target)
    }

    edge = @nodes[edge].next_edge
  }

  :missing(none)
}

// The frontier has to be empty. States are numbered breadth first, so a machine gets the same
// numbers however it was found.
pub fn Merger.draft(self, event_count: Size) -> Draft {
  proved require event_count == @snapshot().tree.events.size
  claim every machine: Machine {
    if @snapshot().allows(machine) { result.describes(machine, @tree.events) }
  }

  var numbers = Map<u32, Size>.of_pairs([(0, 0)]), rows = List<Row>()
  while rows.size < numbers.size {
    invariant is_numbering(numbers) and rows.size <= numbers.size
    invariant every machine: Machine {
      if @snapshot().allows(machine) {
        every at, row in rows { is_right_row(row, at, numbers.keys(), @tree, machine) }
      }
    }

    from = numbers.key_at(rows.size)
    state = @nodes[from]
    usual_target: u32? = if state.label == :doomed { from } else { none }
    var targets = List<u32?>.filled(event_count, usual_target), edge = state.first_edge
    while edge != 0 {
      invariant targets.size == event_count
      invariant every machine: Machine {
        if @snapshot().allows(machine) {
          leaves(edge, from, @tree, machine) and every event, target in targets {
            if target is some(node) { leads(from, event, node, @tree, machine) }
          }
        }
      }

      targets[@nodes[edge].event] = @nodes[edge].target
      edge = @nodes[edge].next_edge
    }

    var next = List<Size?>.filled(event_count, none)
    spec known = numbers.keys()
    for event, target in targets {
      invariant is_numbering(numbers) and known.is_prefix_of(numbers.keys())
      invariant next.size == targets.size and every column, cell in next {
        if cell is some(number) {
          number < numbers.size and targets[column] == numbers.keys()[number]
        }
      }

      if target is some(node) { next[event] = numbers.get_or_insert(node, numbers.size) }
    }

    rows.push(Row { label: state.label, next })
  }

  draft = Draft { rows }
  prove every machine: Machine {
    if @snapshot().allows(machine) { draft.describes(machine, @tree.events) }
  } by {
    right_rows_describe(draft, numbers.keys(), @tree, machine)
  }

  draft
}
