// Finds sequences that are labeled both ways, which no machine could fit.

import ./automaton { Sequence }
import ./beginnings { Beginnings, begins_with_any, is_first, is_shortest_beginning }

// A sequence that's in both lists, and the first place that it has in each.
pub data Conflict { sequence: Sequence, good_index: Size, bad_index: Size }

// A good example that equals or begins with a doomed one, the shortest such doomed one, and the
// first place that each has in its list.
pub data DoomedConflict {
  sequence: Sequence,
  good_index: Size,
  doomed: Sequence,
  doomed_index: Size,
}

pub data LabeledBothWays {
  // Each sequence that's both good and bad, once, in the order of the bad examples.
  conflicts: List<Conflict>,
  // Each sequence that's both good and doomed, once, in the order of the good examples.
  doomed_conflicts: List<DoomedConflict> = [],
}

LabeledBothWays is Shown {
  fn text(self) -> Text {
    sequences = @conflicts.map(conflict => "{conflict.sequence}")
    also_bad = "labeled both good and bad: {sequences.join(", ")}"
    if @doomed_conflicts.is_empty() { return also_bad }

    pairs = @doomed_conflicts.map(conflict => "{conflict.sequence} begins with {conflict.doomed}")
    also_doomed = "labeled both good and doomed: {pairs.join(", ")}"
    if @conflicts.is_empty() { also_doomed } else { "{also_bad}; {also_doomed}" }
  }
}

pub fn check_labels(good: [Sequence], bad: [Sequence], doomed: [Sequence] = [])
    fails LabeledBothWays {
  claim fails
    == (bad.any(sequence => good.has(sequence))
      or good.any(sequence => begins_with_any(sequence, doomed)))

  conflicts = find_conflicts(good, bad)
  doomed_conflicts = find_doomed_conflicts(good, doomed)
  if not conflicts.is_empty() or not doomed_conflicts.is_empty() {
    fail LabeledBothWays { conflicts, doomed_conflicts }
  }
}

fn find_conflicts(good: [Sequence], bad: [Sequence]) -> List<Conflict> {
  claim are_the_conflicts(result, good, bad)
  claim are_in_order(result, good, bad)

  var unreported = Map<Sequence, Size>()
  for index, sequence in good {
    invariant every known in good[..index] { unreported.has(known) }

    if not unreported.has(sequence) { unreported[sequence] = index }
  }

  var conflicts = List<Conflict>()
  for bad_index, sequence in bad {
    invariant every known in good { unreported.has(known) or is_reported(known, conflicts) }
    invariant every seen in bad[..bad_index] { not unreported.has(seen) }
    invariant every known, at in unreported { is_first(known, at, good) }
    invariant every conflict in conflicts { conflict.bad_index < bad_index }

    if unreported.swap_remove(sequence) is some(good_index) {
      conflicts.push(Conflict { sequence, good_index, bad_index })
    }
  }

  conflicts
}

fn find_doomed_conflicts(good: [Sequence], doomed: [Sequence]) -> List<DoomedConflict> {
  claim are_the_doomed_conflicts(result, good, doomed)

  beginnings = Beginnings.new(doomed)
  var conflicts = List<DoomedConflict>(), reported = Set<Sequence>()
  for good_index, sequence in good {
    invariant every known in reported { conflicts.any(conflict => conflict.sequence == known) }
    invariant every seen in good[..good_index] {
      if begins_with_any(seen, doomed) { reported.has(seen) }
    }

    doomed_index = beginnings.find(sequence, proof_only(doomed)) else continue
    if reported.has(sequence) { continue }
    reported.add(sequence)
    conflicts.push(DoomedConflict {
      sequence,
      good_index,
      doomed: doomed[doomed_index],
      doomed_index,
    })
  }

  conflicts
}

pub spec fn are_the_conflicts(conflicts: [Conflict], good: [Sequence], bad: [Sequence]) -> Bool {
  conflicts.all(conflict => is_real(conflict, good, bad)) and every sequence in bad {
    if good.has(sequence) { is_reported(sequence, conflicts) }
  }
}

// Each has its first index in both lists, and they follow the bad examples, so none is repeated.
pub spec fn are_in_order(conflicts: [Conflict], good: [Sequence], bad: [Sequence]) -> Bool {
  every i, conflict in conflicts {
    is_first(conflict.sequence, conflict.good_index, good)
      and is_first(conflict.sequence, conflict.bad_index, bad)
      and (i == 0 or conflicts[i - 1].bad_index < conflict.bad_index)
  }
}

spec fn is_real(conflict: Conflict, good: [Sequence], bad: [Sequence]) -> Bool {
  good.get(conflict.good_index) == conflict.sequence
    and bad.get(conflict.bad_index) == conflict.sequence
}

spec fn is_reported(sequence: Sequence, conflicts: [Conflict]) -> Bool {
  conflicts.any(conflict => conflict.sequence == sequence)
}

// Each has its first index among the good examples, and they follow those, so none is repeated.
pub spec fn are_the_doomed_conflicts(
  conflicts: [DoomedConflict],
  good: [Sequence],
  doomed: [Sequence],
) -> Bool {
  every i, conflict in conflicts {
    is_first(conflict.sequence, conflict.good_index, good)
      and is_first(conflict.doomed, conflict.doomed_index, doomed)
      and is_shortest_beginning(conflict.doomed, conflict.sequence, doomed)
      and (i == 0 or conflicts[i - 1].good_index < conflict.good_index)
  }
    and every sequence in good {
      if begins_with_any(sequence, doomed) {
        conflicts.any(conflict => conflict.sequence == sequence)
      }
    }
}
