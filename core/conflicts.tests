import ./helpers { Letter, all_spelled, every_sequence }

test "repeats and prefixes aren't conflicts" {
  check_labels(Examples { good: all_spelled(["ab", "ab"]), bad: all_spelled(["a", "abb", "a"]) })
  check_labels(Examples { good: [["ab"], [""]], bad: [["a", "b"], []] })
}

test "each conflict is reported once, at its first places" {
  good = all_spelled(["a", "", "ab", "ab"])
  bad = all_spelled(["ab", "b", "ab", ""])
  conflicts = find_conflicts(Examples { good, bad })
  expect conflicts == [
    Conflict { sequence: ["a", "b"], good_index: 2, bad_index: 0 },
    Conflict { sequence: [], good_index: 1, bad_index: 3 },
  ]

  expect check_labels(Examples { good, bad }) fails LabeledBothWays { .. }
  expect "{LabeledBothWays { conflicts }}" == `labeled both good and bad: ["a", "b"], []`
}

fn message_for(sequence: Sequence) -> Text {
  "{LabeledBothWays { conflicts: find_conflicts(Examples { good: [sequence], bad: [sequence] }) }}"
}

test "no two sequences get the same message, whatever their events are called" {
  sequences = every_sequence(["", "a", "a, a", "a], [a", "a\", \"a", "\n", "\\n"], 3)
  expect Set.of(sequences.map(sequence => message_for(sequence))).size == sequences.size
}

test "a bad or doomed example may begin with a doomed one, and a good one may stop short of it" {
  check_labels(Examples {
    good: all_spelled(["", "a", "ac"]),
    bad: all_spelled(["ab", "abc"]),
    doomed: all_spelled(["ab", "abb"]),
  })
}

fn failure_message(good: [Str], bad: [Str], doomed: [Str]) -> Text {
  check_labels(Examples {
    good: all_spelled(good),
    bad: all_spelled(bad),
    doomed: all_spelled(doomed),
  }) catch e {
    return "{e}"
  }

  panic("there was no conflict")
}

test "the message quotes each good example and its doomed beginning" {
  expect failure_message(["ab", "c"], [], ["a", "c"])
    == `labeled both good and doomed: ["a", "b"] begins with ["a"], ["c"] begins with ["c"]`
  expect failure_message(["a"], ["a"], [""])
    == `labeled both good and bad: ["a"]; labeled both good and doomed: ["a"] begins with []`
}

test "the doomed conflicts are those that trying every beginning finds" (
  drawn_good: List<List<Letter>>,
  drawn_doomed: List<List<Letter>>,
) {
  good: List<Sequence> = drawn_good.map(letters => letters.map(letter => "{letter}"))
  doomed: List<Sequence> = drawn_doomed.map(letters => letters.map(letter => "{letter}"))
  var plain = List<DoomedConflict>()
  for good_index, sequence in good {
    if good[..good_index].has(sequence) { continue }
    for length in 0..=sequence.size {
      doomed_index = doomed.find(sequence[..length]) else continue
      plain.push(DoomedConflict { sequence, good_index, doomed: sequence[..length], doomed_index })
      break
    }
  }

  expect find_doomed_conflicts(Examples { good, doomed }) == plain
}
