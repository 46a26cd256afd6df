// Why a draft with no blanks settles every verdict of a machine that it describes.

part of drafts

spec fn Draft.is_table_of(self, machine: Machine) -> Bool {
  @rows.size == machine.states.size and every at, row in @rows {
    row.label != :unlabeled
      and machine.states[at].is_accepting == (row.label == :good)
      and every event, target in machine.states[at].next {
        row.next.get(event) is some(next) and next == target
      }
  }
}

proof fn described_agrees(draft: Draft, machine: Machine, other: Machine) {
  require draft.is_table_of(machine), draft.describes(other, machine.events)
  claim agrees_with(other, machine)

  prove every pairing: Pairing {
    every sequence: Sequence {
      if draft.is_paired(other, machine.events, pairing) and is_made_of(sequence, machine.events) {
        other.accepts(sequence) == machine.accepts(sequence)
      }
    }
  } by {
    stay_paired(draft, machine, other, pairing, sequence)
    lumping_keeps_verdict(other, other.walk(0, sequence))
  }
}

proof fn stay_paired(
  draft: Draft,
  machine: Machine,
  other: Machine,
  pairing: Pairing,
  sequence: [Text],
) {
  require draft.is_table_of(machine), draft.is_paired(other, machine.events, pairing)
  require is_made_of(sequence, machine.events)
  claim machine.walk(0, sequence) is some(at)
    and at < pairing.states.size
    and lumped(other, other.walk(0, sequence)) == pairing.states[at]

  if sequence.size > 0 {
    stay_paired(draft, machine, other, pairing, sequence[..sequence.size - 1])
    lumping_keeps_step(
      other,
      other.walk(0, sequence[..sequence.size - 1]),
      sequence[sequence.size - 1],
    )
  }
}

// Machines with one state can differ only in its verdict, whatever events they know.
pub proof fn lone_states_agree(draft: Draft, events: [Text], machine: Machine, other: Machine) {
  require not draft.has_blanks(), draft.describes(machine, events), draft.describes(other, events)
  require machine.states.size == 1, other.states.size == 1, not machine.is_accepting(0)
  claim agrees_with(other, machine)
}
