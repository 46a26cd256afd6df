// Finds sequences that are labeled both ways, which no machine could fit.

import ./automaton { Sequence }
import ./beginnings { Beginnings, begins_with_any, is_first, is_shortest_beginning }
import ./examples { Examples }

// A sequence that's in both lists, and the first place that it has in each.
pub data Conflict { sequence: Sequence, good_index: Size, bad_index: Size }

// A good example that equals or begins with a doomed one, the shortest such doomed one, and the
// first place that each has in its list.
pub data DoomedConflict {
  sequence: Sequence,
  good_index: Size,
  doomed: Sequence,
  doomed_index: Size,
}

pub data LabeledBothWays {
  // Each sequence that's both good and bad, once, in the order of the bad examples.
  conflicts: List<Conflict>,
  // Each sequence that's both good and doomed, once, in the order of the good examples.
  doomed_conflicts: List<DoomedConflict> = [],
}

LabeledBothWays is Shown {
  fn text(self) -> Text {
    sequences = @conflicts.map(conflict => "{conflict.sequence}")
    also_bad = "labeled both good and bad: {sequences.join(", ")}"
    if @doomed_conflicts.is_empty() { return also_bad }

    pairs = @doomed_conflicts.map(conflict => "{conflict.sequence} begins with {conflict.doomed}")
    also_doomed = "labeled both good and doomed: {pairs.join(", ")}"
    if @conflicts.is_empty() { also_doomed } else { "{also_bad}; {also_doomed}" }
  }
}

pub fn check_labels(examples: Examples) fails LabeledBothWays {
  claim fails
    == (examples.bad.any(sequence => examples.good.has(sequence))
      or examples.good.any(sequence => begins_with_any(sequence, examples.doomed)))

  conflicts = find_conflicts(examples)
  doomed_conflicts = find_doomed_conflicts(examples)
  if not conflicts.is_empty() or not doomed_conflicts.is_empty() {
    fail LabeledBothWays { conflicts, doomed_conflicts }
  }
}

fn find_conflicts(examples: Examples) -> List<Conflict> {
  claim are_the_conflicts(result, examples)
  claim are_in_order(result, examples)

  var unreported = Map<Sequence, Size>()
  for index, sequence in examples.good {
    invariant every known in examples.good[..index] { unreported.has(known) }

    if not unreported.has(sequence) { unreported[sequence] = index }
  }

  var conflicts = List<Conflict>()
  for bad_index, sequence in examples.bad {
    invariant every known in examples.good {
      unreported.has(known) or is_reported(known, conflicts)
    }

    invariant every seen in examples.bad[..bad_index] { not unreported.has(seen) }
    invariant every known, at in unreported { is_first(known, at, examples.good) }
    invariant every conflict in conflicts { conflict.bad_index < bad_index }

    if unreported.swap_remove(sequence) is some(good_index) {
      conflicts.push(Conflict { sequence, good_index, bad_index })
    }
  }

  conflicts
}

fn find_doomed_conflicts(examples: Examples) -> List<DoomedConflict> {
  claim are_the_doomed_conflicts(result, examples)

  beginnings = Beginnings.new(examples.doomed)
  var conflicts = List<DoomedConflict>(), reported = Set<Sequence>()
  for good_index, sequence in examples.good {
    invariant every known in reported { conflicts.any(conflict => conflict.sequence == known) }
    invariant every seen in examples.good[..good_index] {
      if begins_with_any(seen, examples.doomed) { reported.has(seen) }
    }

    doomed_index = beginnings.find(sequence, proof_only(examples.doomed)) else continue
    if reported.has(sequence) { continue }
    reported.add(sequence)
    conflicts.push(DoomedConflict {
      sequence,
      good_index,
      doomed: examples.doomed[doomed_index],
      doomed_index,
    })
  }

  conflicts
}

pub spec fn are_the_conflicts(conflicts: [Conflict], examples: Examples) -> Bool {
  conflicts.all(conflict => is_real(conflict, examples)) and every sequence in examples.bad {
    if examples.good.has(sequence) { is_reported(sequence, conflicts) }
  }
}

// Each has its first index in both lists, and they follow the bad examples, so none is repeated.
pub spec fn are_in_order(conflicts: [Conflict], examples: Examples) -> Bool {
  every i, conflict in conflicts {
    is_first(conflict.sequence, conflict.good_index, examples.good)
      and is_first(conflict.sequence, conflict.bad_index, examples.bad)
      and (i == 0 or conflicts[i - 1].bad_index < conflict.bad_index)
  }
}

spec fn is_real(conflict: Conflict, examples: Examples) -> Bool {
  examples.good.get(conflict.good_index) == conflict.sequence
    and examples.bad.get(conflict.bad_index) == conflict.sequence
}

spec fn is_reported(sequence: Sequence, conflicts: [Conflict]) -> Bool {
  conflicts.any(conflict => conflict.sequence == sequence)
}

// Each has its first index among the good examples, and they follow those, so none is repeated.
pub spec fn are_the_doomed_conflicts(conflicts: [DoomedConflict], examples: Examples) -> Bool {
  every i, conflict in conflicts {
    is_first(conflict.sequence, conflict.good_index, examples.good)
      and is_first(conflict.doomed, conflict.doomed_index, examples.doomed)
      and is_shortest_beginning(conflict.doomed, conflict.sequence, examples.doomed)
      and (i == 0 or conflicts[i - 1].good_index < conflict.good_index)
  }
    and every sequence in examples.good {
      if begins_with_any(sequence, examples.doomed) {
        conflicts.any(conflict => conflict.sequence == sequence)
      }
    }
}
