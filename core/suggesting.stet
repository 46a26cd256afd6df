// Chooses the example that would help most.

import ./automaton { Machine, Sequence }
import ./compare { is_shortest_disagreement, shortest_disagreement }
import ./drafts { Draft }
import ./examples { Examples, is_fit }
import ./shrinking { enough_drafts }
import ./solutions { fit_rejects_all_doomed, rejects_all_doomed }

// How many ways to try of filling in each draft's blanks.
const variant_count = 8

// How many machines a suggestion is chosen among, the learned one included.
const max_candidates = enough_drafts * variant_count

// A sequence whose label would rule out either the learned machine or its rival, which fits the
// examples too. No shorter sequence tells those two apart.
pub data Suggestion {
  sequence: Sequence,
  rival: Machine,
  // How the sequence splits all the machines that were found, the learned one included.
  accepted_by: Size,
  rejected_by: Size,
}

// Returns none if the drafts give no machine that differs from this one. They either have its size,
// and include its own, or are all larger.
pub fn suggest(machine: Machine, drafts: [Draft], examples: Examples) -> Suggestion? {
  claim if result is some(found) {
    is_fit(found.rival, examples)
      and rejects_all_doomed(found.rival, examples)
      and is_shortest_disagreement(found.sequence, machine, found.rival)
  }

  claim if result is some(found) { has_shape_of(found.rival, drafts, machine.events) }

  suggestion = try best_split(machine, candidates_from(drafts, machine))
  if not examples.are_fit_by(suggestion.rival) { panic("the rival doesn't fit the examples") }
  proof fit_rejects_all_doomed(suggestion.rival, examples)
  suggestion
}

pub spec fn has_shape_of(machine: Machine, drafts: [Draft], events: [Text]) -> Bool {
  machine.events == events and any draft in drafts { machine.states.size == draft.rows.size }
}

fn candidates_from(drafts: [Draft], machine: Machine) -> List<Machine> {
  claim every other in result {
    identical(other, machine) or has_shape_of(other, drafts, machine.events)
  }

  var machines = completions(drafts, machine.events)
  if drafts.any(draft => draft.rows.size > machine.states.size) {
    // One that always agrees would only count the machine again, with a needless state.
    machines.retain(other => shortest_disagreement(machine, other) is not none)
    machines.insert(0, machine)
    machines.truncate(max_candidates)
  }

  machines
}

fn completions(drafts: [Draft], events: [Text]) -> List<Machine> {
  claim every machine in result { has_shape_of(machine, drafts, events) }

  var machines = List<Machine>()
  for variant in 0..variant_count {
    for draft in drafts { machines.push_unique(draft.complete(events, variant)) }
  }

  machines
}

fn best_split(machine: Machine, candidates: [Machine]) -> Suggestion? {
  claim if result is some(found) {
    is_shortest_disagreement(found.sequence, machine, found.rival)
  }

  claim if result is some(found) {
    any candidate in candidates { identical(candidate, found.rival) }
  }

  var best: Suggestion? = none
  for rival in candidates {
    sequence = shortest_disagreement(machine, rival) else continue
    accepted_by = candidates.count(candidate => candidate.accepts(sequence))
    rejected_by = candidates.size - accepted_by
    suggestion = Suggestion { sequence, rival, accepted_by, rejected_by }
    if best is some(leader) and leader.rank() >= suggestion.rank() { continue }
    best = suggestion
  }

  best
}

// The more machines that either label is sure to rule out the better, and then the shorter.
fn Suggestion.rank(self) -> (Int, Int) { (min(@accepted_by, @rejected_by), -@sequence.size) }
