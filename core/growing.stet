// Spends the effort that's left over on finding drafts with one more state than the only fit.

import ./automaton { Machine }
import ./drafts { Draft }
import ./examples { is_made_of }
import ./placement { Placement }
import ./prefix_tree { PrefixTree }
import ./search { Plan, Search }
import ./shrinking { enough_drafts }
import ./solutions { agrees_with }

pub data Larger {
  // Each of them can be filled in so that it disagrees with the machine.
  drafts: List<Draft>,
  // Whether the search ended without finding any.
  are_ruled_out: Bool,
}

// `own` is the only fit's draft.
pub fn larger_drafts(edit search: Search, tree: PrefixTree, own: Draft, max_steps: Int) -> Larger {
  proved require identical(search.tree(), tree), not own.has_blanks()
  claim every draft in result.drafts { draft.rows.size == own.rows.size + 1 }
  claim every other: Machine {
    if result.are_ruled_out
        and other.states.size <= own.rows.size + 1
        and tree.is_solved_by(other)
        and is_made_of(tree.events, other.events) {
      agrees_with(other, own.complete(tree.events))
    }
  }

  size = own.rows.size + 1
  placement = Placement.new(tree, own.complete(tree.events))
  plan = Plan { strategy: :unlike(placement), max_states: size, max_steps }
  var drafts = List<Draft>(), outcome = search.first(plan)
  while outcome is :found(draft) {
    invariant every other: Machine {
      if drafts.is_empty() and plan.covers(other, tree) and tree.is_solved_by(other) {
        search.has_not_missed(other, outcome)
      }
    }

    // The search comes across the machine's own draft too.
    if draft.rows.size == size {
      drafts.push(draft)
    } else if draft != own {
      panic("no other draft is as small as the only fit")
    }

    if drafts.size == enough_drafts { break }
    outcome = search.next(plan)
  }

  Larger { are_ruled_out: outcome is :exhausted and drafts.is_empty(), drafts }
}
