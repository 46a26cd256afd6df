// Why the tree finds each beginning: every node has its prefix, and every sequence has its path.

part of beginnings

pub spec fn Beginnings.holds(self, sequences: [Sequence]) -> Bool {
  @prefixes.size == @indexes.size
    and @is_node_of(0, [])
    and every key, child in @children {
      key.0 < @prefixes.size and @is_node_of(child, @prefixes[key.0] + [key.1])
    }
    and every node, index in @indexes {
      if index is some(first) { is_first(@prefixes[node], first, sequences) }
    }
    and @paths.size == sequences.size
    and every i, sequence in sequences {
      @is_path(@paths[i], sequence) and @indexes[@paths[i][sequence.size]] is not none
    }
}

spec fn Beginnings.is_node_of(self, node: Int, prefix: [Text]) -> Bool {
  0 <= node < @prefixes.size and @prefixes[node] == prefix
}

spec fn Beginnings.is_path(self, path: [Size], sequence: [Text]) -> Bool {
  path.size == sequence.size + 1
    and path[0] == 0
    and every node in path { node < @indexes.size }
    and every at, event in sequence { @children.get((path[at], event)) == path[at + 1] }
}

proof fn paths_agree(
  tree: Beginnings,
  first: [Size],
  a: [Text],
  second: [Size],
  b: [Text],
  at: Int,
) {
  require tree.is_path(first, a), tree.is_path(second, b), a == b, 0 <= at <= a.size
  claim first[at] == second[at]
  decreases at

  if at > 0 { paths_agree(tree, first, a, second, b, at - 1) }
}
