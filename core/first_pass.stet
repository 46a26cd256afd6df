// One greedy pass through the tree, so that there's a machine to return whatever the effort.
//
// Trying each node in each state can take cubic time, so the pass has an allowance of its own. Once
// that's spent, it hurries, and takes the first merge that succeeds. Once it's spent twice over,
// each decision earns a few more steps, and a node is promoted when there are none left to try it.

import ./drafts { Draft }
import ./frontier_queue { FrontierQueue }
import ./merging { Merger }
import ./prefix_tree { PrefixTree }

// The allowance is `fixed` steps, and `per_node` more for each node of the tree.
data Pace { fixed: Size, per_node: Size }

// That's enough for 150,000 short examples with random labels, which need 10,000 states.
const usual_pace = Pace { fixed: 200_000_000, per_node: 1500 }

// A hurried decision tries this many of the newest states while any steps are left. For the others
// it gets just one share of those, or a few nodes that can't merge anywhere would use them all up.
const recent_count = 2
const share_count = 10_000

pub fn first_draft(tree: PrefixTree) -> Draft {
  var merger = Merger.new(tree)
  decide_all(edit merger, tree.nodes.size, usual_pace)
  merger.draft(tree.events.size)
}

fn decide_all(edit merger: Merger, node_count: Size, pace: Pace) {
  allowance = pace.fixed + pace.per_node * node_count
  var queue = FrontierQueue.new(merger, node_count), max_steps = 2 * allowance
  while queue.pop(merger) is some(node) {
    max_steps += pace.per_node
    before = merger.checkpoint()
    var chosen = best_state(edit merger, node, allowance)
    if chosen is none and merger.steps >= allowance {
      chosen = newest_state(edit merger, node, max_steps)
    }

    if chosen is some(state) {
      _ = merger.merge(node, state) else panic("it was tried before")
    } else {
      merger.promote(node)
    }

    queue.update(merger, merger.changed_since(before))
  }
}

// The oldest of the states that have the most evidence for merging with the node, among those that
// there's time to try.
fn best_state(edit merger: Merger, node: u32, max_steps: Int) -> u32? {
  var best: u32? = none, most_evidence = -1
  for at in 0..merger.states.size {
    if merger.steps >= max_steps { break }
    state = merger.states[at]
    if merger.try_merge(node, state) is some(evidence) and evidence > most_evidence {
      (best, most_evidence) = (state, evidence)
    }
  }

  best
}

// The newest state that the node can merge into, among those that there's time to try. A new state
// has had the least merged into it, so a merge there is quick, and seldom fails.
fn newest_state(edit merger: Merger, node: u32, max_steps: Int) -> u32? {
  end_of_share = merger.steps + (max_steps - merger.steps) / share_count
  for at in reverse 0..merger.states.size {
    is_recent = at >= merger.states.size - recent_count
    limit = if is_recent { max_steps } else { end_of_share }
    if merger.steps >= limit { break }
    state = merger.states[at]
    if merger.try_merge(node, state) is not none { return state }
  }

  none
}
