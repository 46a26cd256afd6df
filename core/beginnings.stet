// Finds which of many sequences another one begins with, in one pass over it.

import ./automaton { Sequence }

// The sequences as a tree of shared prefixes, whose root is node 0.
pub type Beginnings {
  children: Map<(Size, Text), Size> = Map(),
  // For each node, the first index of the sequence that ends there.
  indexes: List<Size?> = [none],
}

pub fn Beginnings.new(sequences: [Sequence]) -> Beginnings {
  var beginnings = Beginnings {}
  for index, sequence in sequences { beginnings.add(sequence, index) }
  beginnings
}

fn Beginnings.add(edit self, sequence: Sequence, index: Size) {
  var node: Size = 0
  for event in sequence {
    node = @children.get_or_insert((node, event), @indexes.size)
    if node == @indexes.size { @indexes.push(none) }
  }

  if @indexes[node] is none { @indexes[node] = index }
}

// Returns the first index of the shortest one that the sequence equals or begins with.
pub fn Beginnings.find(self, sequence: [Text]) -> Size? {
  var node: Size = 0
  for event in sequence {
    if @indexes[node] is not none { break }
    node = try @children.get((node, event))
  }

  @indexes[node]
}

pub spec fn begins_with_any(sequence: [Text], beginnings: [Sequence]) -> Bool {
  any beginning in beginnings { beginning.is_prefix_of(sequence) }
}

pub spec fn is_shortest_beginning(
  beginning: [Text],
  sequence: [Text],
  beginnings: [Sequence],
) -> Bool {
  beginning.is_prefix_of(sequence) and every other in beginnings {
    if other.is_prefix_of(sequence) { other.size >= beginning.size }
  }
}

pub spec fn is_first(sequence: Sequence, index: Int, sequences: [Sequence]) -> Bool {
  sequences.get(index) == sequence and every earlier in 0..index { sequences[earlier] != sequence }
}
