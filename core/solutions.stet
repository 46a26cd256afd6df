// What it means for a machine to solve the examples, and to be the smallest or the only one.

import ./automaton { Machine, Sequence, fatal_event_dooms, is_fatal, stays_doomed }
import ./beginnings { begins_with_any }
import ./examples { Examples, are_seen, are_the_events, is_fit, is_made_of, is_seen }

// A machine with no column for some event could reject with that, and save its dead end.
pub spec fn is_solution(machine: Machine, examples: Examples) -> Bool {
  is_fit(machine, examples)
    and every sequence in examples.bad { machine.walk(0, sequence) is not none }
    and every sequence in examples.doomed { machine.walk(0, sequence) is not none }
}

pub spec fn rejects_all_doomed(machine: Machine, examples: Examples) -> Bool {
  every sequence: Sequence {
    if begins_with_any(sequence, examples.doomed) { not machine.accepts(sequence) }
  }
}

pub spec fn is_lower_bound(size: Int, examples: Examples) -> Bool {
  every machine: Machine {
    if is_solution(machine, examples) { machine.states.size >= size }
  }
}

// Whether each solution that's no larger gives the same verdicts. One that knows more events than
// the examples have can say anything about those.
pub spec fn is_only_solution(machine: Machine, examples: Examples) -> Bool {
  has_no_rival(machine, machine.states.size, examples)
}

// The same, of each solution with up to that many states.
pub spec fn has_no_rival(machine: Machine, max_states: Int, examples: Examples) -> Bool {
  every other: Machine {
    if is_solution(other, examples) and other.states.size <= max_states {
      agrees_with(other, machine)
    }
  }
}

pub spec fn agrees_with(other: Machine, machine: Machine) -> Bool {
  every sequence: Sequence {
    if is_made_of(sequence, machine.events) { other.accepts(sequence) == machine.accepts(sequence) }
  }
}

pub proof fn stays_on_table(machine: Machine, sequence: [Text]) {
  claim (machine.walk(0, sequence) is not none) == is_made_of(sequence, machine.events)
  claim if machine.walk(0, sequence) is some(state) { state < machine.states.size }

  if sequence.size > 0 { stays_on_table(machine, sequence[..sequence.size - 1]) }
}

pub proof fn fit_is_solution(machine: Machine, examples: Examples, listed: [Text]) {
  require is_fit(machine, examples), are_the_events(machine.events, examples, listed)
  claim is_solution(machine, examples)

  prove every sequence in examples.bad { machine.walk(0, sequence) is not none } by {
    stays_on_table(machine, sequence)
  }

  prove every sequence in examples.doomed { machine.walk(0, sequence) is not none } by {
    stays_on_table(machine, sequence)
  }
}

pub proof fn fit_rejects_all_doomed(machine: Machine, examples: Examples) {
  require is_fit(machine, examples)
  claim rejects_all_doomed(machine, examples)

  prove every sequence: Sequence {
    every beginning in examples.doomed {
      if beginning.is_prefix_of(sequence) { not machine.accepts(sequence) }
    }
  } by {
    stays_doomed(machine, beginning, sequence)
  }
}

pub proof fn accepts_only_seen(machine: Machine, examples: Examples) {
  require every event in machine.events { is_seen(event, examples) or is_fatal(event, machine) }

  claim every sequence: Sequence {
    if machine.accepts(sequence) { are_seen(sequence, examples) }
  }

  prove every sequence: Sequence {
    every at, event in sequence {
      if not is_seen(event, examples) { not machine.accepts(sequence) }
    }
  } by {
    fatal_event_dooms(machine, sequence, at)
  }
}

pub proof fn knows_the_events(machine: Machine, events: [Text], examples: Examples) {
  require is_solution(machine, examples), are_the_events(events, examples, [])
  claim is_made_of(events, machine.events)

  prove every sequence in examples.good { is_made_of(sequence, machine.events) } by {
    stays_on_table(machine, sequence)
  }

  prove every sequence in examples.bad { is_made_of(sequence, machine.events) } by {
    stays_on_table(machine, sequence)
  }

  prove every sequence in examples.doomed { is_made_of(sequence, machine.events) } by {
    stays_on_table(machine, sequence)
  }
}

// A start that rejects and a dead end leave no third state to accept in.
pub proof fn accepts_nothing(machine: Machine, doomed: [Text]) {
  require machine.states.size <= 2, not machine.accepts([])
  require machine.dooms(doomed), machine.walk(0, doomed) is not none
  claim every sequence: Sequence { not machine.accepts(sequence) }
}
