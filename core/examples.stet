// Finds sequences that are labeled both ways, which no machine could fit.

import ./automaton { Sequence }

// A sequence that's in both lists, and the first place that it has in each.
pub data Conflict { sequence: Sequence, good_index: Size, bad_index: Size }

// Lists each such sequence once, in the order of the bad examples.
pub data LabeledBothWays { conflicts: List<Conflict> }

LabeledBothWays is Shown {
  fn text(self) -> Text {
    sequences = @conflicts.map(conflict => "{conflict.sequence}")
    "labeled both good and bad: {sequences.join(", ")}"
  }
}

pub fn check_labels(good: [Sequence], bad: [Sequence]) fails LabeledBothWays {
  claim fails == bad.any(sequence => good.has(sequence))

  conflicts = find_conflicts(good, bad)
  if not conflicts.is_empty() { fail LabeledBothWays { conflicts } }
}

fn find_conflicts(good: [Sequence], bad: [Sequence]) -> List<Conflict> {
  claim are_the_conflicts(result, good, bad)
  claim are_in_order(result, good, bad)

  var unreported = Map<Sequence, Size>()
  for index, sequence in good {
    invariant every known in good[..index] { unreported.has(known) }

    if not unreported.has(sequence) { unreported[sequence] = index }
  }

  var conflicts = List<Conflict>()
  for bad_index, sequence in bad {
    invariant every known in good { unreported.has(known) or is_reported(known, conflicts) }
    invariant every seen in bad[..bad_index] { not unreported.has(seen) }
    invariant every known, at in unreported { is_first(known, at, good) }
    invariant every conflict in conflicts { conflict.bad_index < bad_index }

    if unreported.swap_remove(sequence) is some(good_index) {
      conflicts.push(Conflict { sequence, good_index, bad_index })
    }
  }

  conflicts
}

pub spec fn are_the_conflicts(conflicts: [Conflict], good: [Sequence], bad: [Sequence]) -> Bool {
  conflicts.all(conflict => is_real(conflict, good, bad)) and every sequence in bad {
    if good.has(sequence) { is_reported(sequence, conflicts) }
  }
}

// Each has its first index in both lists, and they follow the bad examples, so none is repeated.
pub spec fn are_in_order(conflicts: [Conflict], good: [Sequence], bad: [Sequence]) -> Bool {
  every i, conflict in conflicts {
    is_first(conflict.sequence, conflict.good_index, good)
      and is_first(conflict.sequence, conflict.bad_index, bad)
      and (i == 0 or conflicts[i - 1].bad_index < conflict.bad_index)
  }
}

spec fn is_first(sequence: Sequence, index: Int, sequences: [Sequence]) -> Bool {
  sequences.get(index) == sequence and every earlier in 0..index { sequences[earlier] != sequence }
}

spec fn is_real(conflict: Conflict, good: [Sequence], bad: [Sequence]) -> Bool {
  good.get(conflict.good_index) == conflict.sequence
    and bad.get(conflict.bad_index) == conflict.sequence
}

spec fn is_reported(sequence: Sequence, conflicts: [Conflict]) -> Bool {
  conflicts.any(conflict => conflict.sequence == sequence)
}
