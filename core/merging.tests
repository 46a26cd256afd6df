import random
import sim
import ./helpers { Input, Letter, all_spelled, examples_of, random_sequence }

test "a merge is refused if it confuses the two kinds further down, and can be undone" {
  var merger =
    Merger.new(Input { good: all_spelled(["aa", "aaaa"]), bad: all_spelled(["aaa"]) }.tree())
  before = merger.nodes
  start = merger.checkpoint()
  expect merger.merge(1, 0) is none
  merger.back_up(start)
  expect merger.nodes == before

  merger.promote(1)
  expect merger.frontier() == [2]
  expect merger.merge(2, 0) == 1
  expect merger.frontier().is_empty()
  expect merger.draft(1).rows == [Row { label: :good, next: [1] }, Row { label: :bad, next: [0] }]
}

test "any merges that succeed lead to a machine that fits" (drawn: List<(List<Letter>, Bool)>) {
  input = examples_of(drawn)
  tree = input.tree()
  var merger = Merger.new(tree)
  start = merger.checkpoint()
  while merger.frontier().first() is some(node) {
    checkpoint = merger.checkpoint()
    if merger.merge(node, merger.states[Sim.below(merger.states.size)]) is none {
      merger.back_up(checkpoint)
      merger.promote(node)
    }
  }

  machine = merger.draft(tree.events.size).complete(tree.events)
  expect machine.fits(input.good, input.bad) and machine.states.size == merger.states.size

  merger.back_up(start)
  expect merger.nodes == Merger.new(tree).nodes and merger.states == [0]
}

test "the dead end is decided first, and is the start only if nothing is good" {
  var merger =
    Merger.new(Input { bad: all_spelled(["ab"]), doomed: all_spelled(["b", "c"]) }.tree())
  expect merger.frontier() == [3] and merger.merge(3, 0) is not none
  expect merger.frontier().is_empty()
  expect merger.draft(3).rows == [Row { label: :doomed, next: [0, 0, 0] }]

  merger = Merger.new(Input { good: all_spelled(["ab"]), doomed: all_spelled(["b", "c"]) }.tree())
  expect merger.frontier() == [3] and merger.merge(3, 0) is none
}

test "a merge is refused if it would doom a good example, however far down" {
  var merger = Merger.new(Input { good: all_spelled(["abbb"]), doomed: all_spelled(["b"]) }.tree())
  (a, dead_end) = (u32(1), u32(5))
  merger.promote(dead_end)
  expect merger.frontier() == [a] and merger.merge(a, each(0, dead_end)) is none
}

test "evidence counts the labels that meet, and weight the examples that pass through" {
  var merger = Merger.new(
    Input { good: all_spelled(["ac", "bc", "bcd"]), bad: all_spelled(["a", "b"]) }.tree()
  )
  (a, ac, b) = (u32(1), u32(2), u32(3))
  merger.promote(a)
  expect merger.merge(b, a) == 2
  expect merger.weight(a) == 5 and merger.weight(ac) == 3
}

test "each edge that's passed over is a step, so many events can't outrun the effort" {
  events = List.filled_by(100, number => number.zero_pad(2))
  var merger = Merger.new(
    Input { good: events.map(event => ["00", event]) + events.map(event => [event]) }.tree()
  )
  _ = merger.merge(1, 0)
  expect merger.steps >= List.filled_by(100, at => min(at + 1, near_edge_count)).sum()
}

test "a bad or doomed example that meets the dead end is evidence" {
  var merger = Merger.new(
    Input { good: [[]], bad: all_spelled(["ba", "bab"]), doomed: all_spelled(["a", "bb"]) }.tree()
  )
  (dead_end, b) = (u32(1), u32(2))
  merger.promote(dead_end)
  expect merger.merge(b, dead_end) == 3
}

// With only good examples, every merge succeeds, and each node is absorbed just once.
test "merging takes a few steps for each node, however many events there are" (seed: u64) {
  var rng = random.new(seed)
  events = List.filled_by(rng.between(1, 400), number => "{number}")
  logs = List.filled_by(rng.between(1, 200), _ => random_sequence(edit rng, events, rng.below(20)))
  tree = Input { good: logs }.tree()
  var merger = Merger.new(tree), steps = 0
  while rng.choice(merger.frontier()) is some(node) {
    if rng.chance(0.01) {
      merger.promote(node)
      continue
    }

    before = merger.steps
    expect merger.merge(node, merger.states[rng.below(merger.states.size)]) is not none
    steps += merger.steps - before
  }

  expect steps <= 20 * tree.nodes.size
}

test "with many events, backing up forgets the far edges, and merges lead to a fit" (seed: u64) {
  var rng = random.new(seed), input = Input {}
  events = List.filled_by(rng.between(near_edge_count, 40), number => "{number}")
  for _ in 0..200 {
    input.add(random_sequence(edit rng, events, rng.between(1, 4)), rng.chance(0.95))
  }

  tree = input.tree()
  var merger = Merger.new(tree)
  while rng.choice(merger.frontier()) is some(node) {
    checkpoint = merger.checkpoint()
    far_edges = copy merger.far_edges
    if merger.merge(node, merger.states[rng.below(merger.states.size)]) is none {
      merger.back_up(checkpoint)
      expect merger.far_edges == far_edges
      merger.promote(node)
    }
  }

  expect input.are_fit_by(merger.draft(tree.events.size).complete(tree.events))
}
