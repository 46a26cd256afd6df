import random
import ./helpers { Input, all_spelled, noisy_examples, random_sequence }

// A round of events is repeated, and the rejected log goes on differently from somewhere in it.
fn repetitive_examples(seed: u64) -> Input {
  var rng = random.new(seed)
  events: List<Text> = ["a", "b", "c"]
  round = random_sequence(edit rng, events, rng.between(1, 4))
  log = List.filled_by(rng.between(1, 300), at => round[at % round.size])
  other = log[..rng.between(0, log.size)] + random_sequence(edit rng, events, rng.between(1, 3))
  if log.starts_with(other) { return Input { good: [log], doomed: [log + round] } }
  if rng.chance(0.5) {
    Input { good: [log], doomed: [other] }
  } else {
    Input { good: [log], bad: [other] }
  }
}

test "whatever the examples, the steps are in proportion to the tree, and the draft fits" (
  seed: u64,
) {
  noisy = noisy_examples(seed, Size(seed % 100), 20)
  input = each(repetitive_examples(seed), noisy, noisy.with_doomed(seed))
  tree = input.tree()
  var merger = Merger.new(tree)
  decide_all(edit merger, tree.nodes.size, Pace { fixed: 0, per_node: each(0, 1, 10) })
  expect merger.steps <= 50 * tree.nodes.size
  expect input.examples().are_fit_by(merger.draft(tree.events.size).complete(tree.events))
}

test "a pass takes the oldest state, the newest once it hurries, and a new one with no steps left" {
  // "a" needs a state of its own. "b" is decided last, and can share either state.
  tree = Input { good: all_spelled(["a", "ac", "acc", "bd"]), bad: all_spelled([""]) }.tree()
  var targets = List<Size?>()
  for fixed in reverse 0..100 {
    var merger = Merger.new(tree)
    decide_all(edit merger, tree.nodes.size, Pace { fixed, per_node: 0 })
    targets.push(merger.draft(tree.events.size).rows[0].next[1])
  }

  targets.dedup()
  expect targets == [0, 1, 2]
}

test "a pass that has spent its allowance on a long count still merges the other examples" {
  count = List<Text>.filled(200, "a")
  others = List.filled_by(20, number => List<Text>.filled(50, "{number}"))
  tree = Input { good: [count] + others, doomed: [count + ["a"]] }.tree()
  var merger = Merger.new(tree)
  decide_all(edit merger, tree.nodes.size, Pace { fixed: 0, per_node: 50 })
  expect merger.steps > 100 * tree.nodes.size and merger.states.size < 250
}

test "in a hurry, nodes that can't merge anywhere leave steps for those that can" {
  // Counting 100 rounds takes 102 states, and four of each five nodes can merge.
  log = List.filled_by(500, at => "{at % 5}")
  tree = Input { good: [log], doomed: [log + ["0"]] }.tree()
  var merger = Merger.new(tree)
  decide_all(edit merger, tree.nodes.size, Pace { fixed: 400_000, per_node: 0 })
  expect merger.steps > 400_000 and merger.states.size == 102
}
