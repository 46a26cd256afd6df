import ./helpers { all_spelled, every_sequence }

test "repeats and prefixes aren't conflicts" {
  check_labels(all_spelled(["ab", "ab"]), all_spelled(["a", "abb", "a"]))
  check_labels([["ab"], [""]], [["a", "b"], []])
}

test "each conflict is reported once, at its first places" {
  good = all_spelled(["a", "", "ab", "ab"])
  bad = all_spelled(["ab", "b", "ab", ""])
  conflicts = find_conflicts(good, bad)
  expect conflicts == [
    Conflict { sequence: ["a", "b"], good_index: 2, bad_index: 0 },
    Conflict { sequence: [], good_index: 1, bad_index: 3 },
  ]

  expect check_labels(good, bad) fails LabeledBothWays { .. }
  expect "{LabeledBothWays { conflicts }}" == `labeled both good and bad: ["a", "b"], []`
}

fn message_for(sequence: Sequence) -> Text {
  "{LabeledBothWays { conflicts: find_conflicts([sequence], [sequence]) }}"
}

test "no two sequences get the same message, whatever their events are called" {
  sequences = every_sequence(["", "a", "a, a", "a], [a", "a\", \"a", "\n", "\\n"], 3)
  expect Set.of(sequences.map(sequence => message_for(sequence))).size == sequences.size
}
