// Finds prefixes that can never merge, since for each two of them there's an ending that makes one
// a good example, and makes the other a bad one or begin with a doomed one. Each of them needs a
// state of its own.

part lower_bound_proof

import ./automaton { Machine, Sequence, stays_doomed, walk_on }
import ./examples { Examples }
import ./prefix_tree { PrefixTree, clashes }
import ./solutions { is_lower_bound, is_solution }

// The largest such set is NP-hard to find, so one is grown greedily from each of this many nodes.
const seed_count = 64

// The indexes of a good example, and of a bad or doomed one.
data Witness { good: Size, rejected: Size, is_doomed: Bool }

// Stops looking once it has `enough`, or has taken `effort` steps.
pub fn separate_prefixes(
  tree: PrefixTree,
  examples: Examples,
  enough: Size,
  effort: Size,
) -> List<Sequence> {
  claim are_separate(result, examples)
  claim is_lower_bound(result.size, examples)

  var finder = Finder {}
  nodes = finder.separate_nodes(tree, enough, effort)
  prefixes = nodes.map(node => tree.prefix(node))

  // Each pair is confirmed in the examples themselves, so the bound doesn't rest on the tree.
  for i in 0..nodes.size {
    for j in 0..i {
      invariant every k in 0..j { is_separated(prefixes[i], prefixes[k], examples) }

      witness = finder.witness(tree, nodes[i], nodes[j]) else panic("the nodes were separate")
      if not witness.confirms(prefixes[i], prefixes[j], examples) {
        panic("the tree doesn't match the examples")
      }
    }
  }

  proof each_needs_a_state(prefixes, examples)
  prefixes
}

fn Witness.confirms(self, a: [Text], b: [Text], examples: Examples) -> Bool {
  if @is_doomed {
    separates_by_doom(examples.good[@good], examples.doomed[@rejected], a, b)
  } else {
    separates(examples.good[@good], examples.bad[@rejected], a, b)
  }
}

// Whether the two examples are the two prefixes, in either order, with the same ending.
fn separates(good: [Text], bad: [Text], a: [Text], b: [Text]) -> Bool {
  share_ending(good, a, bad, b) or share_ending(good, b, bad, a)
}

fn share_ending(
  first: [Text],
  first_prefix: [Text],
  second: [Text],
  second_prefix: [Text],
) -> Bool {
  first.first_items(first_prefix.size) == first_prefix
    and second.first_items(second_prefix.size) == second_prefix
    and first[first_prefix.size..] == second[second_prefix.size..]
}

// Whether the good example is one prefix and an ending, and the other prefix with that ending
// begins with the doomed example.
fn separates_by_doom(good: [Text], doomed: [Text], a: [Text], b: [Text]) -> Bool {
  ending_dooms(good, a, doomed, b) or ending_dooms(good, b, doomed, a)
}

// The tree ends at a doomed example, so `other` is never longer than that.
fn ending_dooms(good: [Text], good_prefix: [Text], doomed: [Text], other: [Text]) -> Bool {
  good.strip_prefix(good_prefix) is some(ending)
    and doomed.strip_prefix(other) is some(rest)
    and ending.starts_with(rest)
}

spec fn is_separated(a: [Text], b: [Text], examples: Examples) -> Bool {
  any accepted in examples.good {
    (any rejected in examples.bad { separates(accepted, rejected, a, b) })
      or any beginning in examples.doomed { separates_by_doom(accepted, beginning, a, b) }
  }
}

pub spec fn are_separate(prefixes: [Sequence], examples: Examples) -> Bool {
  every i in 0..prefixes.size {
    every j in 0..i { is_separated(prefixes[i], prefixes[j], examples) }
  }
}

type Finder { pending: List<(u32, u32)> = [], steps: Int = 0 }

fn Finder.separate_nodes(edit self, tree: PrefixTree, enough: Size, effort: Size) -> List<u32> {
  // Busy nodes have the most endings to be told apart by.
  var candidates = List.filled_by(tree.nodes.size, node => u32(node))
  candidates.sort_by_int(node => -Int(tree.nodes[node].weight))

  // The dead end has none, but it's separate from every prefix of a good example.
  if tree.dead_end() is some(dead_end) {
    candidates.retain(node => node != dead_end)
    candidates.insert(0, dead_end)
  }

  var largest: List<u32> = [0]
  for seed in candidates.first_items(seed_count) {
    var chosen: List<u32> = [seed]
    for node in candidates {
      if largest.size >= enough or chosen.size >= enough or @steps >= effort { break }
      if chosen.all(other => @witness(tree, node, other) is not none) { chosen.push(node) }
    }

    if chosen.size > largest.size { largest = chosen }
  }

  largest.sorted()
}

// Walks down from both nodes together, until their labels clash.
fn Finder.witness(edit self, tree: PrefixTree, first: u32, second: u32) -> Witness? {
  @pending.clear()
  @pending.push((first, second))
  while @pending.pop() is some(pair) {
    (a, b) = (tree.nodes[pair.0], tree.nodes[pair.1])
    @steps += 1
    if clashes(a.label, b.label) {
      (good, rejected) = if a.label == :good { (a, b) } else { (b, a) }
      return Witness {
        good: good.example,
        rejected: rejected.example,
        is_doomed: rejected.label == :doomed,
      }
    }

    // Every ending leaves a doomed node doomed, so the other goes on alone.
    if a.label == :doomed or b.label == :doomed {
      (doomed, other) = if a.label == :doomed { (pair.0, b) } else { (pair.1, a) }
      var child = other.first_child
      while child != 0 {
        @pending.push((doomed, child))
        child = tree.nodes[child].next_sibling
        @steps += 1
      }
    }

    var left = a.first_child, right = b.first_child
    while left != 0 and right != 0 {
      (left_event, right_event) = (tree.nodes[left].event, tree.nodes[right].event)
      if left_event == right_event { @pending.push((left, right)) }
      if left_event >= right_event { left = tree.nodes[left].next_sibling }
      if left_event <= right_event { right = tree.nodes[right].next_sibling }
      @steps += 1
    }
  }

  none
}
