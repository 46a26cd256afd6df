// A deterministic finite automaton, kept as a transition table.

part automaton_proof, explaining

import json
import unicode

// The names of some events, in the order that they happened.
pub type Sequence = List<Text>

// A row of the table. `next` has the state that each of the machine's events leads to.
pub data State { is_accepting: Bool, next: List<Size> }

// State 0 is the start.
pub type Machine {
  pub readonly events: List<Text>,
  pub readonly states: List<State>,
  columns: Map<Text, Size>,
}
  claim @states.size >= 1
  claim every state in @states { is_row(state, @events.size, @states.size) }
  claim every column, event in @events { @columns.get(event) == column }
  claim every event, column in @columns { column < @events.size and @events[column] == event }

pub Machine is Equal

pub type InvalidTable = no_states | repeated_event(Text) | bad_row(Size)

InvalidTable is Shown {
  fn text(self) -> Text {
    match self {
      :no_states => "a machine needs a state to start in"
      :repeated_event(event) => "the event {json.quote(event)} has two columns"
      :bad_row(state) => "state {state} doesn't lead to one of the states for each event"
    }
  }
}

fn is_row(state: State, event_count: Size, state_count: Size) -> Bool {
  state.next.size == event_count and state.next.all(target => target < state_count)
}

spec fn is_table(events: [Text], states: [State]) -> Bool {
  states.size >= 1
    and every j in 0..events.size {
      every i in 0..j { events[i] != events[j] }
    }
    and every state in states {
      state.next.size == events.size and every target in state.next { target < states.size }
    }
}

// Makes a machine from a table that was saved, or written by hand.
pub fn Machine.new(take events: List<Text>, take states: List<State>) -> Machine
    fails InvalidTable {
  claim if succeeds { result.events == old events and result.states == old states }
  claim succeeds == is_table(old events, old states)

  if states.is_empty() { fail :no_states }
  if states.find_where(state => not is_row(state, events.size, states.size)) is some(state) {
    fail :bad_row(state)
  }

  var columns = Map<Text, Size>()
  for column, event in events {
    invariant every name, at in columns { at < column and events[at] == name }

    if columns.has(event) { fail :repeated_event(event) }
    columns[event] = column
  }

  Machine { events, states, columns }
}

// An event that has no column leads off the table, to none, and nothing leads back.
pub fn Machine.step(self, state: Size?, event: Str) -> Size? {
  claim never panics
  claim result == @target(state, event)
  claim if result is some(target) { target < @states.size }

  row = try @states.get(try state)
  row.next[try @columns.get(event)]
}

// What the public table says, without the index of its columns.
pub spec fn Machine.target(self, state: Size?, event: Str) -> Size? {
  claim if result is some(target) { target < @states.size }
  claim (result is not none) == (state is some(at) and at < @states.size and @events.has(event))

  row = try @states.get(try state)
  row.next.get(try @events.find_where(name => name == event))
}

// Returns none if the sequence has an event that the machine doesn't know.
pub fn Machine.state_after(self, sequence: [Text]) -> Size? {
  claim result == @walk(0, sequence)

  var state: Size? = 0
  for at, event in sequence {
    invariant state == @walk(0, sequence[..at])

    state = @step(state, event)
  }

  state
}

// Where a sequence leads from any state.
pub spec fn Machine.walk(self, from: Size?, sequence: [Text]) -> Size? {
  claim if sequence.size > 0 and result is some(end) { end < @states.size }
  claim if from is none { result is none }

  if sequence.size == 0 { return from }
  @target(@walk(from, sequence[..sequence.size - 1]), sequence[sequence.size - 1])
}

// A sequence with an event that the machine doesn't know is rejected.
pub fn Machine.accepts(self, sequence: [Text]) -> Bool {
  claim result == (@walk(0, sequence) is some(end) and @states[end].is_accepting)

  @is_accepting(@state_after(sequence))
}

pub fn Machine.is_accepting(self, state: Size?) -> Bool {
  state is some(at) and @states.get(at) is some(row) and row.is_accepting
}

// Some events, with no limit on their number.
pub spec data Ending { events: List<Text> }

// Whether no ending leads from there to an accepting state.
pub spec fn Machine.is_dead(self, state: Size?) -> Bool {
  opaque

  every ending: Ending { not @is_accepting(@walk(state, ending.events)) }
}

// Whether it rejects everything with that beginning.
pub spec fn Machine.dooms(self, beginning: [Text]) -> Bool { @is_dead(@walk(0, beginning)) }

// Whether it accepts the good examples, and rejects the bad ones and everything that begins with a
// doomed one.
pub fn Machine.fits(self, good: [Sequence], bad: [Sequence], doomed: [Sequence] = []) -> Bool {
  claim result == @is_fit(good, bad, doomed)

  good.all(sequence => @accepts(sequence))
    and bad.all(sequence => not @accepts(sequence))
    and @dooms_all(doomed)
}

pub spec fn Machine.is_fit(self, good: [Sequence], bad: [Sequence], doomed: [Sequence]) -> Bool {
  every sequence in good { @accepts(sequence) }
    and every sequence in bad { not @accepts(sequence) }
    and every sequence in doomed { @dooms(sequence) }
}

// Shows the transition table, with a row for each state and a column for each event.
Machine is Shown {
  fn text(self) -> Text {
    var rows: List<List<Text>> = [["state", "verdict"] + @events]
    for number, state in @states {
      verdict = if state.is_accepting { "accept" } else { "reject" }
      rows.push(["{number}", verdict] + state.next.map(target => "{target}"))
    }

    unicode.format_table(rows, []).trim_suffix("\n")
  }
}
