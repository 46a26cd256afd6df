// All that's done about unseen events, which are listed but are in no example. The search knows
// only the examples' events, so its drafts are widened afterward with a column for each unseen one.

import ./automaton { Machine, are_fatal }
import ./drafts { Draft, Row }
import ./examples { Examples, is_made_of }
import ./growing { Larger }
import ./prefix_tree { PrefixTree }
import ./search { Outcome, Plan, Search }
import ./shrinking { Findings, enough_drafts }

// The columns of a learned machine.
pub type Columns {
  // The examples' events and the listed ones, sorted together.
  pub readonly events: List<Text>,
  // The listed events that no example has.
  pub readonly unseen: List<Text>,
  // Each event's column in the search's drafts, or none if it's unseen.
  sources: List<Size?>,
}

// `seen` has the examples' events, already sorted.
pub fn Columns.new(seen: [Text], listed: [Text]) -> Columns {
  claim is_made_of(seen, result.events) and is_made_of(listed, result.events)
  claim every event in result.events { seen.has(event) or result.unseen.has(event) }
  claim every event in result.unseen { listed.has(event) and not seen.has(event) }
  claim if result.unseen.is_empty() { result.events == seen }

  var sources = Map<Text, Size>()
  for column, event in seen {
    invariant every name, _ in sources { seen.has(name) }
    invariant every name in seen[..column] { sources.has(name) }

    sources[event] = column
  }

  unseen = Set.of(listed).keys().filter(event => not sources.has(event))
  events: List<Text> = if unseen.is_empty() { seen } else { (seen + unseen).sorted() }
  Columns { sources: events.map(event => sources.get(event)), events, unseen }
}

// An unseen event's transitions are blank, except that a doomed row is never left.
fn Columns.widen(self, draft: Draft) -> Draft {
  claim result.rows.size == draft.rows.size

  rows = List.filled_by(draft.rows.size, state => {
    row = draft.rows[state]
    if_unseen: Size? = if row.label == :doomed { state } else { none }
    next = @sources.map(source => if source is some(column) { row.next[column] } else { if_unseen })
    Row { label: row.label, next }
  })

  Draft { rows }
}

// The smallest drafts that were found, with all the columns.
pub data Smallest {
  // They're of one size, and the first is the machine's.
  drafts: List<Draft>,
  // Whether no other machine of that size fits.
  is_only_fit: Bool,
  // Whether they have to have one more state than the fewest possible, to reject the unseen events.
  needs_extra_state: Bool = false,
}

pub fn Columns.widen_smallest(self, findings: Findings, tree: PrefixTree, effort: Int) -> Smallest {
  if @unseen.is_empty() {
    return Smallest { drafts: findings.drafts, is_only_fit: findings.has_one_fit() }
  }

  // The machine needs a dead end for the unseen events. A rival can send them to any other state.
  found = with_dead_end_first(findings, tree, effort)
  Smallest {
    drafts: found.drafts.map(draft => @widen(draft)),
    is_only_fit: findings.has_one_fit() and found.drafts[0].rows.size <= 1,
    needs_extra_state: found.needs_extra_state,
  }
}

data WithDeadEnd {
  // Drafts of one size, of which the first has a dead end.
  drafts: List<Draft>,
  // Whether they have an extra state because the smallest size can't have a dead end, and not just
  // because the effort ran out.
  needs_extra_state: Bool = false,
}

// The drafts get one more state than those that were found, unless that size can have a dead end
// and the effort is enough to find it.
fn with_dead_end_first(findings: Findings, tree: PrefixTree, effort: Int) -> WithDeadEnd {
  claim every draft in result.drafts { draft.rows.size == result.drafts[0].rows.size }
  claim result.drafts.size == findings.drafts.size
  claim every draft in result.drafts { draft.rows.size >= findings.drafts[0].rows.size }
  claim if result.needs_extra_state { result.drafts[0].rows.size == findings.fewest_possible + 1 }

  var drafts = findings.drafts
  if drafts.find_where(draft => draft.dead_end() is not none) is some(at) {
    drafts.swap(0, at)
    return WithDeadEnd { drafts }
  }

  // With fewer, `shrink` either found every draft of their size or ran out of effort.
  var is_ruled_out = findings.has_every_draft
  if drafts.size == enough_drafts {
    match search_for_dead_end(tree, findings.size(), effort) {
      :found(draft) => {
        drafts[0] = draft
        return WithDeadEnd { drafts }
      }
      :exhausted => is_ruled_out = true
      :out_of_effort => {}
    }
  }

  WithDeadEnd {
    drafts: drafts.map(draft => draft.with_spare_row()),
    needs_extra_state: is_ruled_out and findings.size() == findings.fewest_possible,
  }
}

fn search_for_dead_end(tree: PrefixTree, size: Size, effort: Int) -> Outcome {
  claim if result is :found(draft) { draft.rows.size == size }

  if effort <= 0 { return :out_of_effort }
  var search = Search.new(tree.with_dead_end())
  outcome = search.first(Plan { strategy: :exhaustive, max_states: size, max_steps: effort })
  if outcome is :found(draft) and draft.rows.size != size {
    panic("effort is only left once the smaller sizes are ruled out")
  }

  outcome
}

pub fn Columns.check_unseen_are_fatal(self, machine: Machine) {
  if not are_fatal(@unseen, machine) { panic("an unseen event can be accepted") }
}

// The search finds only states that the examples reach, but an unseen event can reach a new one. So
// the machine's `own` draft, which is already widened, comes first, with a spare state.
pub fn Columns.widen_larger(self, take larger: Larger, own: Draft, examples: Examples) -> Larger {
  if @unseen.is_empty() { return larger }

  widened = larger.drafts.first_items(enough_drafts - 1).map(draft => @widen(draft))
  Larger {
    drafts: [own.with_spare_row()] + widened,
    // With no doomed example, a rival can have a state that only an unseen event reaches.
    are_ruled_out: larger.are_ruled_out and not examples.doomed.is_empty(),
  }
}
