// Lets the proofs treat all of a machine's dead states as one, as the search does. No ending can
// tell them apart, so a machine that has several gives the verdicts of one that has just the first.

import ./automaton { Machine, stays_dead }

pub spec fn dead_end_of(machine: Machine) -> Size? { first_dead(machine, machine.states.size) }

// The first dead one among that many states.
spec fn first_dead(machine: Machine, count: Size) -> Size? {
  opaque

  claim if result is some(first) { first < count and machine.is_dead(first) }
  claim every state: Size? {
    if state is some(at) and at < count and machine.is_dead(state) {
      result is some(first) and first <= at
    }
  }

  if count == 0 { return none }
  last: Size = count - 1
  if first_dead(machine, last) is some(first) {
    first
  } else if machine.is_dead(last) {
    last
  } else {
    none
  }
}

// The state itself, or the first dead state if it's dead.
pub spec fn lumped(machine: Machine, state: Size?) -> Size? {
  claim if state is some(at) and at < machine.states.size {
    result is some(row) and row < machine.states.size
  }

  if state is some(at) and at < machine.states.size and machine.is_dead(state) {
    dead_end_of(machine)
  } else {
    state
  }
}

pub spec fn lumped_target(machine: Machine, state: Size?, event: Str) -> Size? {
  opaque

  lumped(machine, machine.target(state, event))
}

pub proof fn lumping_keeps_verdict(machine: Machine, state: Size?) {
  claim machine.is_accepting(lumped(machine, state)) == machine.is_accepting(state)
}

pub proof fn lumping_keeps_step(machine: Machine, state: Size?, event: Text) {
  claim lumped_target(machine, lumped(machine, state), event)
    == lumped(machine, machine.target(state, event))

  if machine.is_dead(state) {
    stays_dead(machine, state, [event])
    stays_dead(machine, lumped(machine, state), [event])
  }
}

pub proof fn dead_end_is_never_left(machine: Machine, event: Text) {
  require machine.events.has(event)
  claim lumped_target(machine, dead_end_of(machine), event) == dead_end_of(machine)

  if dead_end_of(machine) is some(first) { stays_dead(machine, first, [event]) }
}
