import random
import ./helpers { Examples, noisy_examples, random_sequence }

// A round of events is repeated, and the rejected log goes on differently from somewhere in it.
fn repetitive_examples(seed: u64) -> Examples {
  var rng = random.new(seed)
  events: List<Text> = ["a", "b", "c"]
  round = random_sequence(edit rng, events, rng.between(1, 4))
  log = List.filled_by(rng.between(1, 300), at => round[at % round.size])
  other = log[..rng.between(0, log.size)] + random_sequence(edit rng, events, rng.between(1, 3))
  if log.starts_with(other) { return Examples { good: [log], doomed: [log + round] } }
  if rng.chance(0.5) {
    Examples { good: [log], doomed: [other] }
  } else {
    Examples { good: [log], bad: [other] }
  }
}

test "whatever the examples, the steps are in proportion to the tree, and the draft fits" (
  seed: u64,
) {
  noisy = noisy_examples(seed, Size(seed % 100), 20)
  Examples { good, bad, doomed, .. } =
    each(repetitive_examples(seed), noisy, noisy.with_doomed(seed))
  tree = PrefixTree.new(good, bad, doomed)
  var merger = Merger.new(tree)
  decide_all(edit merger, tree.nodes.size)
  expect merger.work <= 50 * tree.nodes.size
  expect merger.draft(tree.events.size).complete(tree.events).fits(good, bad, doomed)
}
