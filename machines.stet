// Searches for a small finite automaton that accepts good example sequences and rejects bad ones.

pub module

import ./core/automaton
import ./core/beginnings { begins_with_any }
import ./core/compare
import ./core/conflicts
import ./core/drafts { lone_states_agree }
import ./core/examples { Examples, are_seen, are_the_events, is_fit, is_seen, occurs_in }
import ./core/first_pass
import ./core/growing
import ./core/lower_bound
import ./core/prefix_tree { PrefixTree }
import ./core/search { Search }
import ./core/shrinking
import ./core/solutions {
  accepts_only_seen, fit_rejects_all_doomed, has_no_rival, is_lower_bound, is_only_solution,
  is_solution, rejects_all_doomed, stays_on_table,
}
import ./core/suggesting
import ./core/unseen { Columns, Smallest }

pub type Sequence = automaton.Sequence
pub type Machine = automaton.Machine
pub type State = automaton.State
pub type InvalidTable = automaton.InvalidTable
pub type Explanation = automaton.Explanation
pub type Doom = automaton.Doom
pub type Conflict = conflicts.Conflict
pub type DoomedConflict = conflicts.DoomedConflict
pub type LabeledBothWays = conflicts.LabeledBothWays
pub type Suggestion = suggesting.Suggestion

// An effort is a number of steps, and a step is one visit to a node or an edge of the examples'
// tree. So a result is the same on any computer. This much takes a second or two, if it's all
// needed.
pub const default_effort = 200_000_000

// Why a machine is the smallest that fits. It's unknown if the effort ran out first, or if it
// took an extra state to reject the unseen events.
pub type Minimality = meets_bound | smaller_ruled_out | unknown

// What to do next. A rival has one more state than the machine only if the machine is smallest, and
// no other of its size fits. `only_fit` means that too, and that no such rival was found, though
// there may be one if more effort could help. `none_found` means that the effort ran out before
// another of the machine's size was found or ruled out.
pub type Advice = ask(Suggestion) | only_fit | none_found

pub type Learned {
  pub readonly machine: Machine,
  pub readonly minimality: Minimality,
  // Prefixes of the examples that can never share a state. Their number is the lower bound.
  pub readonly separate_prefixes: List<Sequence>,
  // The lower bound, raised past each size that the search ruled out.
  pub readonly fewest_possible: Size,
  pub readonly advice: Advice,
  // If it's false, no greater effort gives a smaller machine, calls it smallest where it wasn't, or
  // finds a rival where there was none. With enough effort, it's false.
  pub readonly more_effort_could_help: Bool,
  // The machine's events that are in no good example, in the order of its columns. The questions
  // can end without finding where one of them is valid.
  pub readonly events_without_good_example: List<Text>,
}

pub fn Learned.lower_bound(self) -> Size { @separate_prefixes.size }

pub fn Learned.is_smallest(self) -> Bool { @minimality != :unknown }

// Returns the smallest machine that it can find with that much effort. The order of the examples
// doesn't matter, and nor do repeats. A doomed example is bad, and so is every sequence that begins
// with it.
//
// Each of `events` gets a column, even if it's unseen, which means that no example has it. The
// machine rejects every sequence with an unseen event, but a rival needn't, so a suggestion can ask
// about one.
pub fn learn(
  good: [Sequence],
  bad: [Sequence],
  effort: Size = default_effort,
  doomed: [Sequence] = [],
  events: [Text] = [],
) -> Learned fails LabeledBothWays {
  spec given = Examples { good, bad, doomed }

  claim fails == good.any(sequence => bad.has(sequence) or begins_with_any(sequence, doomed))
  claim if fails LabeledBothWays(report) { conflicts.are_the_conflicts(report.conflicts, given) }

  claim if fails LabeledBothWays(report) { conflicts.are_in_order(report.conflicts, given) }
  claim if fails LabeledBothWays(report) {
    conflicts.are_the_doomed_conflicts(report.doomed_conflicts, given)
  }

  claim if succeeds {
    every sequence in good { result.machine.accepts(sequence) }
  }

  claim if succeeds {
    every sequence in bad { not result.machine.accepts(sequence) }
  }

  claim if succeeds { rejects_all_doomed(result.machine, given) }
  claim if succeeds { are_the_events(result.machine.events, given, events) }

  claim if succeeds {
    every sequence: Sequence {
      if result.machine.accepts(sequence) { are_seen(sequence, given) }
    }
  }

  claim if succeeds { is_solution(result.machine, given) }
  claim if succeeds { lower_bound.are_separate(result.separate_prefixes, given) }

  claim if succeeds { is_lower_bound(result.lower_bound(), given) }
  claim if succeeds { is_lower_bound(result.fewest_possible, given) }
  claim if succeeds and result.is_smallest() { is_lower_bound(result.machine.states.size, given) }

  claim if succeeds {
    (result.minimality is :meets_bound) == (result.machine.states.size == result.lower_bound())
  }

  claim if succeeds {
    result.is_smallest() == (result.machine.states.size == result.fewest_possible)
  }

  claim if succeeds and result.advice is :only_fit {
    result.is_smallest() and is_only_solution(result.machine, given)
  }

  claim if succeeds and result.advice is :only_fit and not result.more_effort_could_help {
    has_no_rival(result.machine, result.machine.states.size + 1, given)
  }

  // There's nothing left to find, unless it took an extra state to reject the unseen events.
  claim if succeeds and not result.more_effort_could_help {
    result.advice is not :none_found
      and (result.is_smallest()
        or (result.machine.states.size == result.fewest_possible + 1
          and not are_seen(events, given)))
  }

  claim if succeeds and result.advice is :ask(suggestion) {
    is_fit(suggestion.rival, given)
      and compare.is_shortest_disagreement(suggestion.sequence, result.machine, suggestion.rival)
  }

  claim if succeeds and result.advice is :ask(suggestion) {
    suggestion.rival.events == result.machine.events
  }

  claim if succeeds and result.advice is :ask(suggestion) {
    suggestion.rival.states.size == result.machine.states.size
      or (suggestion.rival.states.size == result.machine.states.size + 1
        and result.is_smallest()
        and is_only_solution(result.machine, given))
  }

  claim if succeeds and result.advice is :ask(suggestion) {
    rejects_all_doomed(suggestion.rival, given)
  }

  // Once anything is known to be valid, the questions can't end without covering each listed event.
  claim if succeeds and result.advice is :only_fit and not good.is_empty() {
    are_seen(events, given)
  }

  claim if succeeds {
    result.events_without_good_example
      == result.machine.events.filter(event => not occurs_in(event, good))
  }

  // Nobody is asked to label a sequence again.
  claim if succeeds and result.advice is :ask(suggestion) {
    not good.has(suggestion.sequence)
      and not bad.has(suggestion.sequence)
      and not begins_with_any(suggestion.sequence, doomed)
  }

  examples = Examples { good, bad, doomed }
  conflicts.check_labels(examples)
  tree = PrefixTree.new(examples)
  first = first_pass.first_draft(tree)

  // The bound is seldom tight unless it's found quickly, so it gets a small share.
  bound_effort = effort / 10
  prefixes = lower_bound.separate_prefixes(tree, examples, first.rows.size, bound_effort)
  max_steps = effort - bound_effort
  var search = Search.new(tree)
  findings = shrinking.shrink(edit search, first, prefixes.size, max_steps)
  fewest_possible = findings.fewest_possible

  columns = Columns.new(tree.events, events)
  Smallest { drafts, is_only_fit, needs_extra_state } =
    columns.widen_smallest(findings, tree, max_steps - search.steps())
  machine = drafts[0].complete(columns.events)
  if not examples.are_fit_by(machine) { panic("the machine doesn't fit the examples") }
  columns.check_unseen_are_fatal(machine)

  prove every sequence in bad { machine.walk(0, sequence) is not none } by {
    stays_on_table(machine, sequence)
  }

  prove every sequence in doomed { machine.walk(0, sequence) is not none } by {
    stays_on_table(machine, sequence)
  }

  proof fit_rejects_all_doomed(machine, examples)
  proof accepts_only_seen(machine, examples)

  // With an unseen event, the only fit is a lone dead end.
  proof if is_only_fit and not columns.unseen.is_empty() {
    automaton.fatal_event_dooms(machine, [columns.unseen[0]], 0)
    prove not machine.is_accepting(0)
    prove every sequence in good { not machine.accepts(sequence) }
    prove good.is_empty()
    prove every other: Machine {
      if is_solution(other, examples) and other.states.size == 1 {
        solutions.agrees_with(other, machine)
      }
    } by {
      lone_states_agree(findings.drafts[0], tree.events, machine, other)
    }
  }

  prove if columns.unseen.is_empty() { are_seen(events, examples) }

  var suggestion = suggesting.suggest(machine, drafts, examples)
  var are_rivals_ruled_out = false
  if is_only_fit {
    found = growing.larger_drafts(edit search, tree, findings.drafts[0], max_steps)
    larger = columns.widen_larger(found, drafts[0], examples)
    suggestion = suggesting.suggest(machine, larger.drafts, examples)
    are_rivals_ruled_out = larger.are_ruled_out
  }

  prove every other: Machine {
    if are_rivals_ruled_out
        and is_solution(other, examples)
        and other.states.size <= machine.states.size + 1 {
      solutions.agrees_with(other, machine)
    }
  } by {
    solutions.knows_the_events(other, tree.events, examples)
    if not columns.unseen.is_empty() {
      prove other.accepts([]) == machine.accepts([])
      solutions.accepts_nothing(other, doomed[0])
      solutions.accepts_nothing(machine, doomed[0])
    }
  }

  proof if suggestion is some(found) { fit_rejects_all_doomed(found.rival, examples) }

  advice: Advice = match suggestion {
    some(found) => :ask(found)
    none => if is_only_fit { :only_fit } else { :none_found }
  }

  is_size_settled = machine.states.size == fewest_possible or needs_extra_state
  is_advice_settled = advice is :ask(_) or are_rivals_ruled_out
  Learned {
    more_effort_could_help: not (is_size_settled and is_advice_settled),
    advice,
    minimality: minimality_of(machine.states.size, prefixes.size, fewest_possible),
    events_without_good_example: examples.without_good_example(machine.events),
    machine,
    separate_prefixes: prefixes,
    fewest_possible,
  }
}

fn minimality_of(size: Size, bound: Size, fewest_possible: Size) -> Minimality {
  if size == bound {
    :meets_bound
  } else if size == fewest_possible {
    :smaller_ruled_out
  } else {
    :unknown
  }
}

// Returns a shortest sequence that one machine accepts and the other rejects, or none if they
// accept exactly the same sequences.
pub fn shortest_disagreement(a: Machine, b: Machine) -> Sequence? {
  claim if result is some(found) { compare.is_shortest_disagreement(found, a, b) }
  claim if result is none {
    every other: Sequence { a.accepts(other) == b.accepts(other) }
  }

  compare.shortest_disagreement(a, b)
}
