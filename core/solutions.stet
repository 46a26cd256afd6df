// What it means for a machine to solve the examples, and to be the smallest or the only one.

import ./automaton { Machine, Sequence, fatal_event_dooms, is_fatal, stays_doomed }
import ./beginnings { begins_with_any }

// A machine with no column for some event could reject with that, and save its dead end.
pub spec fn is_solution(
  machine: Machine,
  good: [Sequence],
  bad: [Sequence],
  doomed: [Sequence],
) -> Bool {
  machine.is_fit(good, bad, doomed)
    and every sequence in bad { machine.walk(0, sequence) is not none }
    and every sequence in doomed { machine.walk(0, sequence) is not none }
}

pub spec fn rejects_all_doomed(machine: Machine, doomed: [Sequence]) -> Bool {
  every sequence: Sequence {
    if begins_with_any(sequence, doomed) { not machine.accepts(sequence) }
  }
}

pub spec fn is_lower_bound(
  size: Int,
  good: [Sequence],
  bad: [Sequence],
  doomed: [Sequence],
) -> Bool {
  every machine: Machine {
    if is_solution(machine, good, bad, doomed) { machine.states.size >= size }
  }
}

// Whether each solution that's no larger gives the same verdicts. One that knows more events than
// the examples have can say anything about those.
pub spec fn is_only_solution(
  machine: Machine,
  good: [Sequence],
  bad: [Sequence],
  doomed: [Sequence],
) -> Bool {
  has_no_rival(machine, machine.states.size, good, bad, doomed)
}

// The same, of each solution with up to that many states.
pub spec fn has_no_rival(
  machine: Machine,
  max_states: Int,
  good: [Sequence],
  bad: [Sequence],
  doomed: [Sequence],
) -> Bool {
  every other: Machine {
    if is_solution(other, good, bad, doomed) and other.states.size <= max_states {
      agrees_with(other, machine)
    }
  }
}

pub spec fn agrees_with(other: Machine, machine: Machine) -> Bool {
  every sequence: Sequence {
    if is_made_of(sequence, machine.events) { other.accepts(sequence) == machine.accepts(sequence) }
  }
}

// Whether these are the events that occur in the examples or are listed, and no others.
pub spec fn are_the_events(
  events: [Text],
  good: [Sequence],
  bad: [Sequence],
  doomed: [Sequence],
  listed: [Text],
) -> Bool {
  good.all(sequence => is_made_of(sequence, events))
    and bad.all(sequence => is_made_of(sequence, events))
    and doomed.all(sequence => is_made_of(sequence, events))
    and is_made_of(listed, events)
    and every event in events { is_seen(event, good, bad, doomed) or listed.has(event) }
}

pub spec fn is_seen(event: Text, good: [Sequence], bad: [Sequence], doomed: [Sequence]) -> Bool {
  occurs_in(event, good) or occurs_in(event, bad) or occurs_in(event, doomed)
}

pub spec fn are_seen(
  events: [Text],
  good: [Sequence],
  bad: [Sequence],
  doomed: [Sequence],
) -> Bool {
  every event in events { is_seen(event, good, bad, doomed) }
}

pub spec fn is_made_of(sequence: [Text], events: [Text]) -> Bool {
  every event in sequence { events.has(event) }
}

pub spec fn occurs_in(event: Text, sequences: [Sequence]) -> Bool {
  any sequence in sequences { sequence.has(event) }
}

pub proof fn stays_on_table(machine: Machine, sequence: [Text]) {
  claim (machine.walk(0, sequence) is not none) == is_made_of(sequence, machine.events)
  claim if machine.walk(0, sequence) is some(state) { state < machine.states.size }

  if sequence.size > 0 { stays_on_table(machine, sequence[..sequence.size - 1]) }
}

pub proof fn fit_rejects_all_doomed(
  machine: Machine,
  good: [Sequence],
  bad: [Sequence],
  doomed: [Sequence],
) {
  require machine.is_fit(good, bad, doomed)
  claim rejects_all_doomed(machine, doomed)

  prove every sequence: Sequence {
    every beginning in doomed {
      if beginning.is_prefix_of(sequence) { not machine.accepts(sequence) }
    }
  } by {
    stays_doomed(machine, beginning, sequence)
  }
}

pub proof fn accepts_only_seen(
  machine: Machine,
  good: [Sequence],
  bad: [Sequence],
  doomed: [Sequence],
) {
  require every event in machine.events {
    is_seen(event, good, bad, doomed) or is_fatal(event, machine)
  }

  claim every sequence: Sequence {
    if machine.accepts(sequence) { are_seen(sequence, good, bad, doomed) }
  }

  prove every sequence: Sequence {
    every at, event in sequence {
      if not is_seen(event, good, bad, doomed) { not machine.accepts(sequence) }
    }
  } by {
    fatal_event_dooms(machine, sequence, at)
  }
}

pub proof fn knows_the_events(
  machine: Machine,
  events: [Text],
  good: [Sequence],
  bad: [Sequence],
  doomed: [Sequence],
) {
  require is_solution(machine, good, bad, doomed), are_the_events(events, good, bad, doomed, [])
  claim is_made_of(events, machine.events)

  prove every sequence in good { is_made_of(sequence, machine.events) } by {
    stays_on_table(machine, sequence)
  }

  prove every sequence in bad { is_made_of(sequence, machine.events) } by {
    stays_on_table(machine, sequence)
  }

  prove every sequence in doomed { is_made_of(sequence, machine.events) } by {
    stays_on_table(machine, sequence)
  }
}

// A start that rejects and a dead end leave no third state to accept in.
pub proof fn accepts_nothing(machine: Machine, doomed: [Text]) {
  require machine.states.size <= 2, not machine.accepts([])
  require machine.dooms(doomed), machine.walk(0, doomed) is not none
  claim every sequence: Sequence { not machine.accepts(sequence) }
}
