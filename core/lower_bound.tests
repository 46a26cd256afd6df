import ./helpers {
  Input, Letter, all_spelled, every_fitting_machine, every_sequence, examples_of, noisy_examples,
  spelled,
}

fn prefixes_of(input: Input, effort: Size = 100_000) -> List<Sequence> {
  separate_prefixes(input.tree(), input.examples(), 99, effort)
}

test "counting to three takes three states" {
  input = Input { good: all_spelled(["", "aaa"]), bad: all_spelled(["a", "aa"]) }
  expect prefixes_of(input) == all_spelled(["", "a", "aa"])
  expect prefixes_of(input, effort: 0) == all_spelled([""])
}

test "a start that's separate from nothing doesn't hide the prefixes that are" {
  input = Input { good: all_spelled(["xac"]), bad: all_spelled(["xbc"]) }
  expect prefixes_of(input) == all_spelled(["xa", "xb"])
}

test "only a shared ending separates two prefixes" {
  expect separates(spelled("ac"), spelled("bbc"), ["b", "b"], ["a"])
  expect not separates(spelled("ac"), spelled("bd"), ["a"], ["b"])
  expect not separates(spelled("ac"), spelled("bc"), ["a"], ["x"])
  expect not separates(["a"], ["b"], ["a", "c"], ["b", "c"])
}

test "no machine below the bound fits" (drawn: List<(List<Letter>, Bool)>) {
  input = examples_of(drawn)
  bound = prefixes_of(input).size
  expect bound >= 1
  for size in 1..min(bound, 3) { expect every_fitting_machine(input, size).is_empty() }
}

test "two prefixes are told apart just when some two examples do so" (seed: u64) {
  input = noisy_examples(seed, 10, 4)
  Input { good, bad, .. } = input
  tree = input.tree()
  prefixes = List.filled_by(tree.nodes.size, node => tree.prefix(u32(node)))
  var finder = Finder {}
  for i, a in prefixes {
    for j, b in prefixes {
      expect (finder.witness(tree, u32(i), u32(j)) is not none)
        == good.any(accepted => bad.any(rejected => separates(accepted, rejected, a, b)))
    }
  }
}

test "a doomed example separates two prefixes just when some ending leads into it" (seed: u64) {
  input = noisy_examples(seed, 10, 4).with_doomed(seed)
  Input { good, bad, doomed, .. } = input
  tree = input.tree()
  prefixes = List.filled_by(tree.nodes.size, node => tree.prefix(u32(node)))
  var finder = Finder {}
  for i, a in prefixes {
    for j, b in prefixes {
      by_doom = [(a, b), (b, a)].any(
        ((first, second)) => every_sequence(tree.events, 4).any(ending => {
          good.has(first + ending) and doomed.any(start => (second + ending).starts_with(start))
        })
      )

      expect by_doom
        == good.any(accepted => doomed.any(start => separates_by_doom(accepted, start, a, b)))
      expect (finder.witness(tree, u32(i), u32(j)) is not none)
        == (by_doom
          or good.any(accepted => bad.any(rejected => separates(accepted, rejected, a, b))))
    }
  }
}

test "the dead end counts toward the bound, even with too little effort to try every node" {
  input = Input { good: every_sequence(["a", "b"], 8), doomed: all_spelled(["c"]) }
  expect prefixes_of(input, effort: 100) == all_spelled(["", "c"])
}

test "the prefixes are found even if 60 busier nodes are separate from nothing" {
  start = "x".repeat(59)
  good = all_spelled([start + "ac", start + "bd", start + "ee"])
  bad = all_spelled([start + "bc", start + "ed", start + "ae"])
  expect prefixes_of(Input { good, bad }, effort: 1_000_000)
    == all_spelled([start + "a", start + "b", start + "e"])
}

test "it stops soon after its effort is spent" {
  effort = each(1000, 30_000)
  tree = noisy_examples(1, 200, 12).tree()
  var finder = Finder {}
  _ = finder.separate_nodes(tree, 99, effort)
  expect effort <= finder.steps < effort + tree.nodes.size
}
