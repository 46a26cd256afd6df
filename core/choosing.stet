// Turns what the search found into the learned machine, and into a question about it.

part choosing_proof

import ./automaton { Machine, Sequence, fatal_event_dooms, is_fatal }
import ./compare { is_shortest_disagreement }
import ./drafts { Draft, lone_states_agree }
import ./examples { Examples, are_seen, are_the_events, is_fit }
import ./growing
import ./prefix_tree { PrefixTree }
import ./search { Search }
import ./shrinking { Findings }
import ./solutions {
  accepts_nothing, accepts_only_seen, agrees_with, fit_is_solution, fit_rejects_all_doomed,
  has_no_rival, is_only_solution, is_solution, knows_the_events, rejects_all_doomed,
}
import ./suggesting { Suggestion, suggest }
import ./unseen { Columns }

pub data Chosen {
  machine: Machine,
  // Whether no greater effort could give a smaller one.
  is_size_settled: Bool,
  columns: Columns,
  // The machine's draft, and then others of its size. They have all the columns.
  drafts: List<Draft>,
  // If no other machine of its size fits, its draft with just the columns that the search knows.
  only_fit: Draft?,
}

// The effort is for finding a dead end, if an event is unseen.
pub fn choose_machine(
  findings: Findings,
  tree: PrefixTree,
  examples: Examples,
  listed: [Text],
  effort: Int,
) -> Chosen {
  proved require tree.is_tree_of(examples)
  proved require if findings.has_one_fit() { findings.are_all(tree) }
  claim result.is_sound(tree, examples) and rejects_all_doomed(result.machine, examples)
  claim are_the_events(result.machine.events, examples, listed)
  claim every sequence: Sequence {
    if result.machine.accepts(sequence) { are_seen(sequence, examples) }
  }

  claim if result.is_size_settled {
    result.machine.states.size == findings.fewest_possible
      or (result.machine.states.size == findings.fewest_possible + 1
        and not are_seen(listed, examples))
  }

  claim if result.only_fit is not none {
    result.machine.states.size == findings.fewest_possible
      and is_only_solution(result.machine, examples)
      and (examples.good.is_empty() or are_seen(listed, examples))
  }

  columns = Columns.new(tree.events, listed)
  smallest = columns.widen_smallest(findings, tree, effort)
  machine = smallest.drafts[0].complete(columns.events)
  if not examples.are_fit_by(machine) { panic("the machine doesn't fit the examples") }
  columns.check_unseen_are_fatal(machine)

  proof {
    fit_is_solution(machine, examples, listed)
    fit_rejects_all_doomed(machine, examples)
    accepts_only_seen(machine, examples)
    prove columns.unseen.is_empty() == are_seen(listed, examples)
    if smallest.is_only_fit and not columns.unseen.is_empty() {
      lone_dead_end_is_only_fit(machine, columns.unseen[0], findings.drafts[0], tree, examples)
    }
  }

  Chosen {
    is_size_settled: machine.states.size == findings.fewest_possible or smallest.needs_extra_state,
    only_fit: if smallest.is_only_fit { findings.drafts[0] } else { none },
    drafts: take smallest.drafts,
    machine,
    columns,
  }
}

// `ruled_out` means that there's none with up to one more state than the machine.
pub type Rival = found(Suggestion) | ruled_out | not_found

// A rival of the machine's own size comes first. If there can be none, the search goes on to those
// with one more state.
pub fn Chosen.find_rival(
  self,
  edit search: Search,
  tree: PrefixTree,
  examples: Examples,
  max_steps: Int,
) -> Rival {
  proved require identical(search.tree(), tree), tree.is_tree_of(examples)
  proved require @is_sound(tree, examples)
  claim if result is :found(suggestion) {
    is_fit(suggestion.rival, examples)
      and rejects_all_doomed(suggestion.rival, examples)
      and is_shortest_disagreement(suggestion.sequence, @machine, suggestion.rival)
      and suggestion.rival.events == @machine.events
      and suggestion.rival.states.size
        == @machine.states.size + if @only_fit is none { 0 } else { 1 }
  }

  claim if result is :ruled_out {
    @only_fit is not none and has_no_rival(@machine, @machine.states.size + 1, examples)
  }

  own = @only_fit else return :found(suggest(@machine, @drafts, examples) else return :not_found)

  found = growing.larger_drafts(edit search, tree, own, max_steps)
  larger = @columns.widen_larger(found, @drafts[0], examples)
  if suggest(@machine, larger.drafts, examples) is some(suggestion) { return :found(suggestion) }
  if not larger.are_ruled_out { return :not_found }

  prove every other: Machine {
    if is_solution(other, examples) and other.states.size <= @machine.states.size + 1 {
      agrees_with(other, @machine)
    }
  } by {
    knows_the_events(other, tree.events, examples)

    // With an unseen event the machine is a lone dead end, and no rival can accept anything.
    if not @columns.unseen.is_empty() { accepts_nothing(other, examples.doomed[0]) }
  }

  :ruled_out
}
