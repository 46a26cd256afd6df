// A machine with blanks where the examples say nothing.

part drafts_proof

import ./automaton { Machine, Sequence, State }
import ./dead_ends { lumped, lumped_target, lumping_keeps_step, lumping_keeps_verdict }
import ./examples { is_made_of }
import ./prefix_tree { Label, gives_label }
import ./solutions { agrees_with }

// A target is none if no example takes that transition. A doomed row leads only to itself.
pub data Row { label: Label, next: List<Size?> }

// Every way of filling in the blanks fits the examples.
pub data Draft { rows: List<Row> }

// The state of a machine that each row of a draft stands for, counting its dead states as one.
pub spec data Pairing { states: List<Size?> }

// Whether the machine does all that the draft says, whatever it does in the blanks.
pub spec fn Draft.describes(self, machine: Machine, events: [Text]) -> Bool {
  opaque

  any pairing: Pairing { @is_paired(machine, events, pairing) }
}

pub spec fn Draft.is_paired(self, machine: Machine, events: [Text], pairing: Pairing) -> Bool {
  pairing.states.size == @rows.size
    and @rows.size >= 1
    and pairing.states[0] == 0
    and every at, row in @rows { row.is_paired(machine, events, pairing.states, at) }
}

pub spec fn Row.is_paired(
  self,
  machine: Machine,
  events: [Text],
  states: [Size?],
  at: Int,
) -> Bool {
  0 <= at < states.size
    and gives_label(machine, states[at], @label)
    and every event, next in @next {
      if next is some(target) {
        target < states.size
          and event < events.size
          and lumped_target(machine, states[at], events[event]) == states[target]
      }
    }
}

pub fn Draft.has_blanks(self) -> Bool {
  @rows.any(row => row.label == :unlabeled or row.next.has(none))
}

// Fills in the blanks cautiously. A state that no example ends in rejects. A transition that no
// example takes goes to a dead end if there is one, and otherwise stays where it is.
//
// The other variants fill them in other ways. Variant 1 differs from the cautious one in every
// blank that has more than one way to be filled.
pub fn Draft.complete(self, events: [Text], variant: Size = 0) -> Machine {
  claim result.events == events and result.states.size == @rows.size
  claim if not @has_blanks() {
    every other: Machine {
      if @describes(other, events) { agrees_with(other, result) }
    }
  }

  dead_end = @dead_end()
  states = List.filled_by(@rows.size, state => {
    row = @rows[state]
    fallback = ((dead_end else state) + variant) % @rows.size
    is_accepting = if row.label == :unlabeled { variant % 2 == 1 } else { row.label == :good }
    State { is_accepting, next: row.next.map(target => target else fallback) }
  })

  machine = Machine.new(events, states) catch _ { panic("a draft has a full row for each state") }
  prove every other: Machine {
    if not @has_blanks() and @describes(other, events) { agrees_with(other, machine) }
  } by {
    described_agrees(self, machine, other)
  }

  machine
}

// Adds a state that no example reaches. It's all blank, so it can serve as a dead end.
pub fn Draft.with_spare_row(self) -> Draft {
  spare = Row { label: :unlabeled, next: List.filled(@rows[0].next.size, none) }
  Draft { rows: @rows + [spare] }
}

pub fn Draft.dead_end(self) -> Size? {
  for state, row in @rows {
    never_leaves = row.next.all(target => target is none or target == state)
    if row.label != :good and never_leaves { return state }
  }

  none
}
