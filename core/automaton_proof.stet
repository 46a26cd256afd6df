// How walks split up, why a dead state is never left, and what the distances say about endings.

part of automaton

pub proof fn first_step(machine: Machine, from: Size?, sequence: [Text]) {
  require sequence.size > 0
  claim machine.walk(from, sequence)
    == machine.walk(machine.target(from, sequence[0]), sequence[1..])

  if sequence.size > 1 { first_step(machine, from, sequence[..sequence.size - 1]) }
}

pub proof fn walk_on(machine: Machine, from: Size?, beginning: [Text], ending: [Text]) {
  claim machine.walk(from, beginning + ending)
    == machine.walk(machine.walk(from, beginning), ending)

  if ending.size > 0 { walk_on(machine, from, beginning, ending[..ending.size - 1]) }
}

pub proof fn stays_dead(machine: Machine, state: Size?, events: [Text]) {
  require machine.is_dead(state)
  claim machine.is_dead(machine.walk(state, events))
  claim not machine.is_accepting(machine.walk(state, events))

  prove every ending: Ending {
    not machine.is_accepting(machine.walk(machine.walk(state, events), ending.events))
  } by {
    walk_on(machine, state, events, ending.events)
  }
}

pub proof fn stays_doomed(machine: Machine, beginning: [Text], sequence: [Text]) {
  require machine.dooms(beginning), beginning.is_prefix_of(sequence)
  claim machine.dooms(sequence) and not machine.is_accepting(machine.walk(0, sequence))

  walk_on(machine, 0, beginning, sequence[beginning.size..])
  stays_dead(machine, machine.walk(0, beginning), sequence[beginning.size..])
}

pub proof fn fatal_event_dooms(machine: Machine, sequence: [Text], at: Int) {
  require 0 <= at < sequence.size
  require is_fatal(sequence[at], machine) or not machine.events.has(sequence[at])
  claim not machine.is_accepting(machine.walk(0, sequence))

  stays_doomed(machine, sequence[..at + 1], sequence)
}

proof fn rejects_all_after(machine: Machine, sequence: [Text], length: Int) {
  require 0 <= length <= sequence.size, machine.dooms(sequence[..length])
  claim not machine.is_accepting(machine.walk(0, sequence))
  claim every other: Sequence {
    if sequence[..length].is_prefix_of(other) { not machine.is_accepting(machine.walk(0, other)) }
  } by {
    stays_doomed(machine, sequence[..length], other)
  }
}

// Each state that has a distance either accepts, or has a transition to one that's closer.
spec fn are_reachable(distances: [Size?], machine: Machine) -> Bool {
  distances.size == machine.states.size and every state, row in machine.states {
    (distances[state] == 0) == row.is_accepting
      and if distances[state] is some(distance) and distance > 0 {
        any target in row.next { distances[target] == distance - 1 }
      }
  }
}

spec fn is_within(distances: [Size?], state: Int, limit: Int) -> Bool {
  0 <= state < distances.size and distances[state] is some(distance) and distance <= limit
}

// And no transition is a short cut.
spec fn are_distances(distances: [Size?], machine: Machine) -> Bool {
  are_reachable(distances, machine) and every state, row in machine.states {
    every target in row.next {
      if distances[target] is some(distance) { is_within(distances, state, distance + 1) }
    }
  }
}

proof fn no_ending_is_shorter(machine: Machine, distances: [Size?], from: Size?, ending: [Text]) {
  require are_distances(distances, machine), machine.is_accepting(machine.walk(from, ending))
  claim from is some(state) and is_within(distances, state, ending.size)
  decreases ending.size

  if ending.size > 0 {
    no_ending_is_shorter(machine, distances, machine.target(from, ending[0]), ending[1..])
  }
}

proof fn can_be_finished(machine: Machine, distances: [Size?], state: Size, distance: Int) {
  require are_reachable(distances, machine), state < distances.size, distances[state] == distance
  claim not machine.is_dead(state)
  decreases distance

  next = machine.states[state].next
  if distance > 0 and next.find_where(target => distances[target] == distance - 1) is some(column) {
    can_be_finished(machine, distances, next[column], distance - 1)
    if machine.is_dead(state) { stays_dead(machine, state, [machine.events[column]]) }
  }
}

proof fn dead_has_no_distance(machine: Machine, distances: [Size?], state: Size?) {
  require are_distances(distances, machine)
  claim machine.is_dead(state)
    != (state is some(at) and at < distances.size and distances[at] is not none)

  if state is some(at) and at < distances.size and distances[at] is some(distance) {
    can_be_finished(machine, distances, at, distance)
  } else {
    prove every ending: Ending { not machine.is_accepting(machine.walk(state, ending.events)) } by {
      no_ending_is_shorter(machine, distances, state, ending.events)
    }
  }
}

spec fn are_within(distances: [Size?], states: [Size], limit: Int) -> Bool {
  every state in states { is_within(distances, state, limit) }
}

// The level has just the states at that distance, and none is known to be further.
spec fn is_level(level: [Size], distances: [Size?], distance: Int) -> Bool {
  every state in level { state < distances.size and distances[state] == distance }
    and every state, known in distances {
      if known is some(steps) { steps < distance or (steps == distance and level.has(state)) }
    }
}

spec fn only_adds(before: [Size?], after: [Size?], distance: Int) -> Bool {
  before.size == after.size and every state, known in before {
    after[state] == known or (known is none and after[state] == distance)
  }
}

spec fn are_sources(sources: [List<Size>], machine: Machine) -> Bool {
  are_real_sources(sources, machine)
    and every state, row in machine.states { is_source_of(state, row.next, sources) }
}

spec fn are_real_sources(sources: [List<Size>], machine: Machine) -> Bool {
  sources.size == machine.states.size and every target, states in sources {
    every state in states {
      state < machine.states.size and machine.states[state].next.has(target)
    }
  }
}

spec fn is_source_of(state: Int, targets: [Size], sources: [List<Size>]) -> Bool {
  every target in targets {
    target < sources.size and any source in sources[target] { source == state }
  }
}
