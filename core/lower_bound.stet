// Finds prefixes that can never merge, since for each two of them there's an ending that makes one
// a good example and the other a bad one. Each of them needs a state of its own.

part lower_bound_proof

import ./automaton { Machine, Sequence }
import ./prefix_tree { PrefixTree, clashes }
import ./solutions { is_lower_bound, is_solution }

// The largest such set is NP-hard to find, so one is grown greedily from each of this many nodes.
const seed_count = 64

// The indexes of a good and a bad example.
data Witness { good: Size, bad: Size }

// Stops looking once it has `enough`, or has visited `effort` nodes.
pub fn separate_prefixes(
  tree: PrefixTree,
  good: [Sequence],
  bad: [Sequence],
  enough: Size,
  effort: Size,
) -> List<Sequence> {
  claim are_separate(result, good, bad)
  claim is_lower_bound(result.size, good, bad)

  var finder = Finder {}
  nodes = finder.separate_nodes(tree, enough, effort)
  prefixes = nodes.map(node => tree.prefix(node))

  // Each pair is confirmed in the examples themselves, so the bound doesn't rest on the tree.
  for i in 0..nodes.size {
    for j in 0..i {
      invariant every k in 0..j { is_separated(prefixes[i], prefixes[k], good, bad) }

      witness = finder.witness(tree, nodes[i], nodes[j]) else panic("the nodes were separate")
      if not separates(good[witness.good], bad[witness.bad], prefixes[i], prefixes[j]) {
        panic("the tree doesn't match the examples")
      }
    }
  }

  proof each_needs_a_state(prefixes, good, bad)
  prefixes
}

// Whether the two examples are the two prefixes, in either order, with the same ending.
fn separates(good: [Text], bad: [Text], a: [Text], b: [Text]) -> Bool {
  share_ending(good, a, bad, b) or share_ending(good, b, bad, a)
}

fn share_ending(
  first: [Text],
  first_prefix: [Text],
  second: [Text],
  second_prefix: [Text],
) -> Bool {
  first.first_items(first_prefix.size) == first_prefix
    and second.first_items(second_prefix.size) == second_prefix
    and first[first_prefix.size..] == second[second_prefix.size..]
}

spec fn is_separated(a: [Text], b: [Text], good: [Sequence], bad: [Sequence]) -> Bool {
  any accepted in good {
    any rejected in bad { separates(accepted, rejected, a, b) }
  }
}

pub spec fn are_separate(prefixes: [Sequence], good: [Sequence], bad: [Sequence]) -> Bool {
  every i in 0..prefixes.size {
    every j in 0..i { is_separated(prefixes[i], prefixes[j], good, bad) }
  }
}

type Finder { pending: List<(u32, u32)> = [], work: Int = 0 }

fn Finder.separate_nodes(edit self, tree: PrefixTree, enough: Size, effort: Size) -> List<u32> {
  // Busy nodes have the most endings to be told apart by.
  var candidates = List.filled_by(tree.nodes.size, node => u32(node))
  candidates.sort_by_int(node => -Int(tree.nodes[node].weight))

  var largest: List<u32> = [0]
  for seed in candidates.first_items(seed_count) {
    var chosen: List<u32> = [seed]
    for node in candidates {
      if largest.size >= enough or chosen.size >= enough or @work >= effort { break }
      if chosen.all(other => @witness(tree, node, other) is not none) { chosen.push(node) }
    }

    if chosen.size > largest.size { largest = chosen }
  }

  largest.sorted()
}

// Walks down from both nodes together, until their labels clash.
fn Finder.witness(edit self, tree: PrefixTree, first: u32, second: u32) -> Witness? {
  @pending.clear()
  @pending.push((first, second))
  while @pending.pop() is some(pair) {
    (a, b) = (tree.nodes[pair.0], tree.nodes[pair.1])
    @work += 1
    if clashes(a.label, b.label) {
      (good, bad) = if a.label == :good { (a, b) } else { (b, a) }
      return Witness { good: good.example, bad: bad.example }
    }

    var left = a.first_child, right = b.first_child
    while left != 0 and right != 0 {
      (left_event, right_event) = (tree.nodes[left].event, tree.nodes[right].event)
      if left_event == right_event { @pending.push((left, right)) }
      if left_event >= right_event { left = tree.nodes[left].next_sibling }
      if left_event <= right_event { right = tree.nodes[right].next_sibling }
      @work += 1
    }
  }

  none
}
