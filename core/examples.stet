// The events that the examples have.

import ./automaton { Sequence }
import ./solutions { occurs_in }

// Those of the events that none of the sequences has.
pub fn events_missing_from(sequences: [Sequence], events: [Text]) -> List<Text> {
  claim result == events.filter(event => not occurs_in(event, sequences))

  var present = Set<Text>()
  add_events(edit present, sequences)
  events.filter(event => not present.has(event))
}

pub fn add_events(edit events: Set<Text>, sequences: [Sequence]) {
  claim every event in events { (old events).has(event) or occurs_in(event, sequences) }
  claim every event in old events { events.has(event) }
  claim every sequence in sequences {
    every event in sequence { events.has(event) }
  }

  for at, sequence in sequences {
    invariant every event in events { (old events).has(event) or occurs_in(event, sequences) }
    invariant every event in old events { events.has(event) }
    invariant every earlier in sequences[..at] {
      every event in earlier { events.has(event) }
    }

    events.extend(sequence)
  }
}
