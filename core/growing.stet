// Spends the effort that's left over on finding drafts with one more state than the only fit.

import ./automaton { Machine }
import ./columns { Columns }
import ./drafts { Draft }
import ./prefix_tree { PrefixTree }
import ./search { Plan, Search }
import ./shrinking { enough_drafts }

pub data Larger {
  // Each of them can be filled in so that it disagrees with the machine.
  drafts: List<Draft>,
  // Whether the search ended without finding any.
  are_ruled_out: Bool,
}

pub fn larger_drafts(
  edit search: Search,
  tree: PrefixTree,
  machine: Machine,
  max_work: Int,
) -> Larger {
  claim every draft in result.drafts { draft.rows.size == machine.states.size + 1 }

  size = machine.states.size + 1
  plan = Plan { strategy: :unlike(tree.placement(machine)), max_states: size, max_work }
  var drafts = List<Draft>(), outcome = search.first(plan)
  while outcome is :found(draft) {
    // The search comes across the machine's own draft too.
    if draft.rows.size == size { drafts.push(draft) }
    if drafts.size == enough_drafts { break }
    outcome = search.next(plan)
  }

  Larger { are_ruled_out: outcome is :exhausted and drafts.is_empty(), drafts }
}

// The search finds only states that the examples reach, but an unseen event can reach a new one. So
// this widens its drafts, and puts the machine's own before them, with a spare state.
pub fn with_unseen(larger: [Draft], own: Draft, columns: Columns) -> List<Draft> {
  [own.with_spare_row()] + larger.first_items(enough_drafts - 1).map(draft => columns.widen(draft))
}
