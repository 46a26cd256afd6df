// A plain model of the search, which reaches sizes that have too many tables to try. It has no tree
// and merges nothing. It runs the examples on a table with blanks, and tries every way of filling
// in a blank that stops one. All the doomed examples have to end in one row, which is never left.

import random
import ./automaton { Machine, State }
import ./compare { shortest_disagreement }
import ./drafts { Draft, Row }
import ./helpers { Answers, Input, random_machine, random_protocol, random_sequence }
import ./prefix_tree { Label }

// Its events are columns of the table.
data Example { events: List<Size>, label: Label }

// Every draft with at most that many states, in no particular order.
pub fn every_draft(input: Input, max_states: Size) -> List<Draft> {
  events = input.events()
  var numbered = List<Example>()
  for sequence in Set.of(input.good + input.bad + input.doomed).keys() {
    numbered.push(Example {
      events: sequence.map(event => events.find(event) else panic("it's in an example")),
      label: if input.good.has(sequence) {
        :good
      } else if input.doomed.has(sequence) {
        :doomed
      } else {
        :bad
      },
    })
  }

  numbered.sort_by(example => example.events.size)
  var found = List<Draft>()
  blank = Row { label: :unlabeled, next: List.filled(events.size, none) }
  if max_states >= 1 { fill([blank], numbered, max_states, edit found) }
  found
}

fn fill(take rows: List<Row>, input: [Example], max_states: Size, edit found: List<Draft>) {
  var first_blank: (Size, Size)? = none, stopped = List<Example>()
  for example in input {
    var state: Size = 0, at = 0
    while at < example.events.size and rows[state].next[example.events[at]] is some(target) {
      state = target
      at += 1
    }

    if at < example.events.size {
      first_blank = first_blank else (state, example.events[at])
      stopped.push(example)
    } else if example.label == :doomed and rows[state].label != :doomed {
      if rows.any(row => row.label == :doomed) or rows[state].label == :good { return }
      if rows[state].next.any(target => target is not none and target != state) { return }
      rows[state] = Row { label: :doomed, next: List.filled(rows[state].next.size, state) }

      // That may have filled in a blank that stopped an earlier example.
      fill(rows, input, max_states, edit found)
      return
    } else if rows[state].label == :unlabeled {
      rows[state].label = example.label
    } else if (rows[state].label == :good) != (example.label == :good) {
      return
    }
  }

  (state, event) = first_blank else {
    found.push(numbered_breadth_first(rows))
    return
  }

  for target in 0..min(rows.size + 1, max_states) {
    var filled = copy rows
    filled[state].next[event] = target
    if target == rows.size {
      filled.push(Row { label: :unlabeled, next: List.filled(rows[0].next.size, none) })
    }

    fill(filled, stopped, max_states, edit found)
  }
}

fn numbered_breadth_first(rows: [Row]) -> Draft {
  var order: List<Size> = [0]
  for at in 0..rows.size {
    for target in rows[order[at]].next {
      if target is some(state) { order.push_unique(state) }
    }
  }

  Draft {
    rows: order.map(state => {
      Row { ..rows[state], next: rows[state].next.map(target => order.find(try target)) }
    }),
  }
}

// The smallest machine that fits, unless another of its size does too.
pub fn only_fit(input: Input) -> Machine? {
  var size: Size = 1
  while every_draft(input, size).is_empty() { size += 1 }
  [only] = every_draft(input, size) else return none
  if only.rows.any(row => row.label == :unlabeled or row.next.has(none)) { return none }
  only.complete(input.events())
}

// Draws examples from a rule until they have an only fit. A rule that gives verdicts has up to four
// states, and one that gives explanations has up to five, of which one is a dead end.
pub fn examples_with_only_fit(seed: u64, answers: Answers) -> (Input, Machine) {
  var rng = random.new(seed), input = Input {}
  letters: List<Text> = ["a", "b", "c"]
  events = letters[..rng.between(1, 3)]
  rule = match answers {
    :verdicts => random_machine(edit rng, events, rng.between(2, 4))
    :explanations => random_protocol(edit rng, events, rng.between(2, 5))
  }

  loop {
    for _ in 0..rng.between(1, 60) {
      input.add_answer(random_sequence(edit rng, events, rng.below(8)), rule, answers)
    }

    if only_fit(input) is some(machine) { return (input, machine) }
  }
}

// The drafts with up to one more state than the machine that can be filled in to disagree with it.
// Each blank is tried with every target and both verdicts.
pub fn every_rival_draft(input: Input, machine: Machine) -> List<Draft> {
  every_draft(input, machine.states.size + 1).filter(draft => {
    for blank in 0..draft.rows.size {
      for verdict in [false, true] {
        states = draft.rows.map(row => State {
          is_accepting: if row.label == :unlabeled { verdict } else { row.label == :good },
          next: row.next.map(target => target else blank),
        })

        if shortest_disagreement(machine, Machine.new(machine.events, states)) is not none {
          return true
        }
      }
    }

    false
  })
}
