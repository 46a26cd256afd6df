import ./helpers { all_spelled }

test "repeats and prefixes aren't conflicts" {
  check_labels(all_spelled(["ab", "ab"]), all_spelled(["a", "abb", "a"]))
  check_labels([["ab"], [""]], [["a", "b"], []])
}

test "each conflict is reported once, at its first places" {
  good = all_spelled(["a", "", "ab", "ab"])
  bad = all_spelled(["ab", "b", "ab", ""])
  conflicts = find_conflicts(good, bad)
  expect conflicts == [
    Conflict { sequence: ["a", "b"], good_index: 2, bad_index: 0 },
    Conflict { sequence: [], good_index: 1, bad_index: 3 },
  ]

  expect check_labels(good, bad) fails LabeledBothWays { .. }
  expect "{LabeledBothWays { conflicts }}" == "labeled both good and bad: [a, b], []"
}
