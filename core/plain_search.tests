// A plain model of the search, which reaches sizes that have too many tables to try. It has no tree
// and merges nothing. It runs the examples on a table with blanks, and tries every way of filling
// in a blank that stops one.

import ./drafts { Draft, Row }
import ./helpers { Examples }
import ./prefix_tree { Label }

// Its events are columns of the table.
data Example { events: List<Size>, label: Label }

// Every draft with at most that many states, in no particular order.
pub fn every_draft(examples: Examples, max_states: Size) -> List<Draft> {
  events = examples.events()
  var numbered = List<Example>()
  for sequence in Set.of(examples.good + examples.bad).keys() {
    numbered.push(Example {
      events: sequence.map(event => events.find(event) else panic("it's in an example")),
      label: if examples.good.has(sequence) { :good } else { :bad },
    })
  }

  numbered.sort_by(example => example.events.size)
  var found = List<Draft>()
  blank = Row { label: :unlabeled, next: List.filled(events.size, none) }
  if max_states >= 1 { fill([blank], numbered, max_states, edit found) }
  found
}

fn fill(take rows: List<Row>, examples: [Example], max_states: Size, edit found: List<Draft>) {
  var first_blank: (Size, Size)? = none, stopped = List<Example>()
  for example in examples {
    var state: Size = 0, at = 0
    while at < example.events.size and rows[state].next[example.events[at]] is some(target) {
      state = target
      at += 1
    }

    if at < example.events.size {
      first_blank = first_blank else (state, example.events[at])
      stopped.push(example)
    } else if rows[state].label == :unlabeled {
      rows[state].label = example.label
    } else if rows[state].label != example.label {
      return
    }
  }

  (state, event) = first_blank else {
    found.push(numbered_breadth_first(rows))
    return
  }

  for target in 0..min(rows.size + 1, max_states) {
    var filled = copy rows
    filled[state].next[event] = target
    if target == rows.size {
      filled.push(Row { label: :unlabeled, next: List.filled(rows[0].next.size, none) })
    }

    fill(filled, stopped, max_states, edit found)
  }
}

fn numbered_breadth_first(rows: [Row]) -> Draft {
  var order: List<Size> = [0]
  for at in 0..rows.size {
    for target in rows[order[at]].next {
      if target is some(state) { order.push_unique(state) }
    }
  }

  Draft {
    rows: order.map(state => {
      Row { ..rows[state], next: rows[state].next.map(target => order.find(try target)) }
    }),
  }
}
