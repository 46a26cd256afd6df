// The sequences that a caller has labeled, and the events that are in them.

import ./automaton { Machine, Sequence }

// It borrows the caller's lists, so making one copies nothing.
pub data Examples { good: [Sequence] = [], bad: [Sequence] = [], doomed: [Sequence] = [] }

pub fn Examples.are_fit_by(self, machine: Machine) -> Bool {
  claim result == is_fit(machine, self)

  machine.fits(@good, @bad, @doomed)
}

pub spec fn is_fit(machine: Machine, examples: Examples) -> Bool {
  machine.is_fit(examples.good, examples.bad, examples.doomed)
}

pub fn Examples.sorted_events(self) -> List<Text> {
  claim are_the_events(result, self, [])

  var events = Set<Text>()
  add_events(edit events, @good)
  add_events(edit events, @bad)
  add_events(edit events, @doomed)
  sorted = events.keys().sorted()
  prove every event in events { sorted.has(event) }
  prove every sequence in @good {
    every event in sequence { events.has(event) }
  }

  prove every sequence in @bad {
    every event in sequence { events.has(event) }
  }

  sorted
}

// Those of the events that no good example has.
pub fn Examples.without_good_example(self, events: [Text]) -> List<Text> {
  claim result == events.filter(event => not occurs_in(event, @good))

  var present = Set<Text>()
  add_events(edit present, @good)
  events.filter(event => not present.has(event))
}

fn add_events(edit events: Set<Text>, sequences: [Sequence]) {
  claim every event in events { (old events).has(event) or occurs_in(event, sequences) }
  claim every event in old events { events.has(event) }
  claim every sequence in sequences {
    every event in sequence { events.has(event) }
  }

  for sequence in sequences { events.extend(sequence) }
}

// Whether these are the events that occur in the examples or are listed, and no others.
pub spec fn are_the_events(events: [Text], examples: Examples, listed: [Text]) -> Bool {
  examples.good.all(sequence => is_made_of(sequence, events))
    and examples.bad.all(sequence => is_made_of(sequence, events))
    and examples.doomed.all(sequence => is_made_of(sequence, events))
    and is_made_of(listed, events)
    and every event in events { is_seen(event, examples) or listed.has(event) }
}

pub spec fn is_seen(event: Text, examples: Examples) -> Bool {
  occurs_in(event, examples.good)
    or occurs_in(event, examples.bad)
    or occurs_in(event, examples.doomed)
}

pub spec fn are_seen(events: [Text], examples: Examples) -> Bool {
  every event in events { is_seen(event, examples) }
}

pub spec fn is_made_of(sequence: [Text], events: [Text]) -> Bool {
  every event in sequence { events.has(event) }
}

pub spec fn occurs_in(event: Text, sequences: [Sequence]) -> Bool {
  any sequence in sequences { sequence.has(event) }
}
