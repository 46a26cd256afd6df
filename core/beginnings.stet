// Finds which of many sequences another one begins with, in one pass over it.

part beginnings_proof

import ./automaton { Sequence }

// The sequences as a tree of shared prefixes, whose root is node 0.
pub type Beginnings {
  children: Map<(Size, Text), Size> = Map(),
  // For each node, the first index of the sequence that ends there.
  indexes: List<Size?> = [none],
  prefixes: ProofOnly<List<Sequence>> = proof_only([[]]),
  // For each sequence, the node of each of its prefixes.
  paths: ProofOnly<List<List<Size>>> = proof_only([]),
}

pub fn Beginnings.new(sequences: [Sequence]) -> Beginnings {
  claim result.holds(sequences)

  var beginnings = Beginnings {}
  for index, sequence in sequences {
    beginnings.add(sequence, index, proof_only(sequences[..index]))
  }

  beginnings
}

fn Beginnings.add(edit self, sequence: Sequence, index: Size, earlier: ProofOnly<List<Sequence>>) {
  proved require @holds(earlier), index == earlier.size
  claim @holds(earlier + [sequence])

  var node: Size = 0
  spec var path: List<Size> = [0]
  for at, event in sequence {
    invariant @holds(earlier) and @is_path(path, sequence[..at]) and path[at] == node
    invariant @is_node_of(node, sequence[..at])

    node = @children.get_or_insert((node, event), @indexes.size)
    if node == @indexes.size {
      @indexes.push(none)
      @prefixes = proof_only(@prefixes + [sequence[..=at]])
    }

    spec path = path + [node]
  }

  prove every i, other in earlier {
    if other == sequence { @indexes[node] is not none }
  } by {
    paths_agree(self, @paths[i], other, path, sequence, sequence.size)
  }

  if @indexes[node] is none { @indexes[node] = index }
  @paths = proof_only(@paths + [path])
}

// Returns the first index of the shortest one that the sequence equals or begins with.
pub fn Beginnings.find(self, sequence: [Text], sequences: ProofOnly<List<Sequence>>) -> Size? {
  proved require @holds(sequences)
  claim (result is not none) == begins_with_any(sequence, sequences)
  claim if result is some(index) {
    index < sequences.size
      and is_first(sequences[index], index, sequences)
      and is_shortest_beginning(sequences[index], sequence, sequences)
  }

  var node: Size = 0
  for at, event in sequence {
    invariant @is_node_of(node, sequence[..at])
    invariant every i, other in sequences {
      if other.is_prefix_of(sequence) { other.size >= at and @paths[i][at] == node }
    }

    if @indexes[node] is some(index) { return index }
    node = try @children.get((node, event))
  }

  @indexes[node]
}

pub spec fn begins_with_any(sequence: [Text], beginnings: [Sequence]) -> Bool {
  any beginning in beginnings { beginning.is_prefix_of(sequence) }
}

pub spec fn is_shortest_beginning(
  beginning: [Text],
  sequence: [Text],
  beginnings: [Sequence],
) -> Bool {
  beginning.is_prefix_of(sequence) and every other in beginnings {
    if other.is_prefix_of(sequence) { other.size >= beginning.size }
  }
}

pub spec fn is_first(sequence: Sequence, index: Int, sequences: [Sequence]) -> Bool {
  sequences.get(index) == sequence and every earlier in 0..index { sequences[earlier] != sequence }
}
