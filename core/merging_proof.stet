// Why backing up restores a checkpoint exactly.

part of merging

// The nodes as they were when the log had that size.
spec fn rewound(nodes: [Node], log: [(u32, Node)], size: Int) -> [Node] {
  claim result.size == nodes.size
  decreases log.size

  if log.size <= size or log.size == 0 { return nodes }
  (at, node) = log[log.size - 1]
  rewound(
    if at < nodes.size { nodes.with_item_at(at, node) } else { nodes },
    log[..log.size - 1],
    size,
  )
}

proof fn rewinds_in_two(nodes: [Node], log: [(u32, Node)], middle: Int, size: Int) {
  require 0 <= size <= middle <= log.size
  claim rewound(nodes, log, size) == rewound(rewound(nodes, log, middle), log[..middle], size)
  decreases log.size

  if log.size > middle {
    (at, node) = log[log.size - 1]
    undone = if at < nodes.size { nodes.with_item_at(at, node) } else { nodes }
    rewinds_in_two(undone, log[..log.size - 1], middle, size)
  }
}

// Once a node has been saved, it can change again without another entry.
proof fn saved_is_restored(
  nodes: [Node],
  log: [(u32, Node)],
  size: Int,
  entry: Int,
  changed: Node,
) {
  require 0 <= size <= entry < log.size, log[entry].0 < nodes.size
  claim rewound(nodes.with_item_at(log[entry].0, changed), log, size) == rewound(nodes, log, size)
  decreases log.size

  (at, node) = log[log.size - 1]
  undone = if at < nodes.size { nodes.with_item_at(at, node) } else { nodes }
  if at != log[entry].0 {
    saved_is_restored(undone, log[..log.size - 1], size, entry, changed)
    if at < nodes.size {
      prove nodes.with_item_at(log[entry].0, changed).with_item_at(at, node)
        == undone.with_item_at(log[entry].0, changed)
    }
  } else {
    prove nodes.with_item_at(at, changed).with_item_at(at, node) == undone
  }
}

pub proof fn follows_itself(snapshot: Snapshot) {
  about snapshot.follows(snapshot)
  claim snapshot.follows(snapshot)
}

pub proof fn follows_in_turn(last: Snapshot, middle: Snapshot, first: Snapshot) {
  require last.follows(middle), middle.follows(first)

  about last.follows(middle), middle.follows(first)
  claim last.follows(first)

  rewinds_in_two(last.nodes, last.undo_log, middle.undo_log.size, first.undo_log.size)
}
