// Searches for a small finite automaton that accepts good example sequences and rejects bad ones.

pub module

import ./core/automaton
import ./core/beginnings { begins_with_any }
import ./core/choosing { Rival }
import ./core/compare
import ./core/conflicts
import ./core/examples { Examples, are_seen, are_the_events, is_fit, occurs_in }
import ./core/first_pass
import ./core/lower_bound
import ./core/prefix_tree { PrefixTree }
import ./core/search { Search }
import ./core/shrinking
import ./core/solutions {
  has_no_rival, is_lower_bound, is_only_solution, is_solution, rejects_all_doomed,
}
import ./core/suggesting

pub type Sequence = automaton.Sequence
pub type Machine = automaton.Machine
pub type State = automaton.State
pub type InvalidTable = automaton.InvalidTable
pub type Explanation = automaton.Explanation
pub type Doom = automaton.Doom
pub type Conflict = conflicts.Conflict
pub type DoomedConflict = conflicts.DoomedConflict
pub type LabeledBothWays = conflicts.LabeledBothWays
pub type Suggestion = suggesting.Suggestion

// An effort is a number of steps, and a step is one visit to a node or an edge of the examples'
// tree. So a result is the same on any computer. This much takes a second or two, if it's all
// needed.
pub const default_effort = 200_000_000

// Why a machine is the smallest that fits. It's unknown if the effort ran out first, or if it
// took an extra state to reject the unseen events.
pub type Minimality = meets_bound | smaller_ruled_out | unknown

// What to do next. A rival has one more state than the machine only if the machine is smallest, and
// no other of its size fits. `only_fit` means that too, and that no such rival was found, though
// there may be one if more effort could help. `none_found` means that the effort ran out before
// another of the machine's size was found or ruled out.
pub type Advice = ask(Suggestion) | only_fit | none_found

pub type Learned {
  pub readonly machine: Machine,
  pub readonly minimality: Minimality,
  // Prefixes of the examples that can never share a state. Their number is the lower bound.
  pub readonly separate_prefixes: List<Sequence>,
  // The lower bound, raised past each size that the search ruled out.
  pub readonly fewest_possible: Size,
  pub readonly advice: Advice,
  // If it's false, no greater effort gives a smaller machine, calls it smallest where it wasn't, or
  // finds a rival where there was none. With enough effort, it's false.
  pub readonly more_effort_could_help: Bool,
  // The machine's events that are in no good example, in the order of its columns. The questions
  // can end without finding where one of them is valid.
  pub readonly events_without_good_example: List<Text>,
}

pub fn Learned.lower_bound(self) -> Size { @separate_prefixes.size }

pub fn Learned.is_smallest(self) -> Bool { @minimality != :unknown }

// Returns the smallest machine that it can find with that much effort. The order of the examples
// doesn't matter, and nor do repeats. A doomed example is bad, and so is every sequence that begins
// with it.
//
// Each of `events` gets a column, even if it's unseen, which means that no example has it. The
// machine rejects every sequence with an unseen event, but a rival needn't, so a suggestion can ask
// about one.
pub fn learn(
  good: [Sequence],
  bad: [Sequence],
  effort: Size = default_effort,
  doomed: [Sequence] = [],
  events: [Text] = [],
) -> Learned fails LabeledBothWays {
  spec given = Examples { good, bad, doomed }

  // A sequence that's labeled both ways is reported, and nothing is built.
  claim fails == good.any(sequence => bad.has(sequence) or begins_with_any(sequence, doomed))
  claim if fails LabeledBothWays(report) { conflicts.are_the_conflicts(report.conflicts, given) }
  claim if fails LabeledBothWays(report) { conflicts.are_in_order(report.conflicts, given) }
  claim if fails LabeledBothWays(report) {
    conflicts.are_the_doomed_conflicts(report.doomed_conflicts, given)
  }

  // The machine fits.
  claim if succeeds { is_solution(result.machine, given) }
  claim if succeeds { rejects_all_doomed(result.machine, given) }
  claim if succeeds {
    every sequence in good { result.machine.accepts(sequence) }
  }

  claim if succeeds {
    every sequence in bad { not result.machine.accepts(sequence) }
  }

  // Each event has a column, no unseen one is accepted, and those in no good example are given.
  claim if succeeds { are_the_events(result.machine.events, given, events) }
  claim if succeeds {
    every sequence: Sequence {
      if result.machine.accepts(sequence) { are_seen(sequence, given) }
    }
  }

  claim if succeeds {
    result.events_without_good_example
      == result.machine.events.filter(event => not occurs_in(event, good))
  }

  // No machine that fits is below the bounds, or smaller than one that's called smallest.
  claim if succeeds { lower_bound.are_separate(result.separate_prefixes, given) }
  claim if succeeds { is_lower_bound(result.lower_bound(), given) }
  claim if succeeds { is_lower_bound(result.fewest_possible, given) }
  claim if succeeds and result.is_smallest() { is_lower_bound(result.machine.states.size, given) }
  claim if succeeds {
    (result.minimality is :meets_bound) == (result.machine.states.size == result.lower_bound())
  }

  claim if succeeds {
    result.is_smallest() == (result.machine.states.size == result.fewest_possible)
  }

  // A suggestion is a shortest sequence that tells the machine from a rival that fits too.
  claim if succeeds and result.advice is :ask(suggestion) {
    is_fit(suggestion.rival, given)
      and compare.is_shortest_disagreement(suggestion.sequence, result.machine, suggestion.rival)
  }

  claim if succeeds and result.advice is :ask(suggestion) {
    rejects_all_doomed(suggestion.rival, given)
  }

  // The rival has the machine's columns, and one more state only if no other of its size fits.
  claim if succeeds and result.advice is :ask(suggestion) {
    suggestion.rival.events == result.machine.events
  }

  claim if succeeds and result.advice is :ask(suggestion) {
    suggestion.rival.states.size == result.machine.states.size
      or (suggestion.rival.states.size == result.machine.states.size + 1
        and result.is_smallest()
        and is_only_solution(result.machine, given))
  }

  // Nobody is asked to label a sequence again.
  claim if succeeds and result.advice is :ask(suggestion) {
    not good.has(suggestion.sequence)
      and not bad.has(suggestion.sequence)
      and not begins_with_any(suggestion.sequence, doomed)
  }

  // The only fit is the smallest, and no other of its size fits.
  claim if succeeds and result.advice is :only_fit {
    result.is_smallest() and is_only_solution(result.machine, given)
  }

  // Once anything is known to be valid, the questions can't end without covering each listed event.
  claim if succeeds and result.advice is :only_fit and not good.is_empty() {
    are_seen(events, given)
  }

  // If more effort can't help, the only fit has no rival with one more state. And there's nothing
  // left to find, unless it took an extra state to reject the unseen events.
  claim if succeeds and result.advice is :only_fit and not result.more_effort_could_help {
    has_no_rival(result.machine, result.machine.states.size + 1, given)
  }

  claim if succeeds and not result.more_effort_could_help {
    result.advice is not :none_found
      and (result.is_smallest()
        or (result.machine.states.size == result.fewest_possible + 1
          and not are_seen(events, given)))
  }

  examples = Examples { good, bad, doomed }
  conflicts.check_labels(examples)
  tree = PrefixTree.new(examples)
  first = first_pass.first_draft(tree)

  // The bound is seldom tight unless it's found quickly, so it gets a small share.
  bound_effort = effort / 10
  prefixes = lower_bound.separate_prefixes(tree, examples, first.rows.size, bound_effort)

  // Each of these gets the steps that those before it have left over.
  max_steps = effort - bound_effort
  var search = Search.new(tree)
  findings = shrinking.shrink(edit search, first, prefixes.size, max_steps)
  chosen = choosing.choose_machine(findings, tree, examples, events, max_steps - search.steps())
  rival = chosen.find_rival(edit search, tree, examples, max_steps)

  Learned {
    minimality: minimality_of(chosen.machine.states.size, prefixes.size, findings.fewest_possible),
    more_effort_could_help: not chosen.is_size_settled or rival is :not_found,
    advice: advice_from(rival, is_only_fit: chosen.only_fit is not none),
    events_without_good_example: examples.without_good_example(chosen.machine.events),
    machine: take chosen.machine,
    separate_prefixes: prefixes,
    fewest_possible: findings.fewest_possible,
  }
}

fn advice_from(take rival: Rival, is_only_fit: Bool) -> Advice {
  match take rival {
    :found(suggestion) => :ask(suggestion)
    :ruled_out | :not_found => if is_only_fit { :only_fit } else { :none_found }
  }
}

fn minimality_of(size: Size, bound: Size, fewest_possible: Size) -> Minimality {
  if size == bound {
    :meets_bound
  } else if size == fewest_possible {
    :smaller_ruled_out
  } else {
    :unknown
  }
}

// Returns a shortest sequence that one machine accepts and the other rejects, or none if they
// accept exactly the same sequences.
pub fn shortest_disagreement(a: Machine, b: Machine) -> Sequence? {
  claim if result is some(found) { compare.is_shortest_disagreement(found, a, b) }
  claim if result is none {
    every other: Sequence { a.accepts(other) == b.accepts(other) }
  }

  compare.shortest_disagreement(a, b)
}
