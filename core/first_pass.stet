// One greedy pass through the tree, so that there's a machine to return whatever the effort.
//
// Trying each node in each state can take cubic time, so the pass has an allowance of its own, and
// takes less care as it spends that.

import ./drafts { Draft }
import ./frontier_queue { FrontierQueue }
import ./merging { Merger }
import ./prefix_tree { PrefixTree }

// The allowance is `fixed` steps, and `per_node` more for each node of the tree.
data Pace { fixed: Size, per_node: Size }

// That's enough for 150,000 short examples with random labels, which need 10,000 states.
const usual_pace = Pace { fixed: 200_000_000, per_node: 1500 }

// A hurried decision tries this many of the newest states while any steps are left. For the others
// it gets just one share of those, or a few nodes that can't merge anywhere would use them all up.
const recent_count = 2
const share_count = 10_000

type Stage =
  | careful       // It tries every state, and takes the merge with the most evidence.
  | hurried       // The allowance is spent, so it takes the first merge that succeeds.
  | out_of_steps  // It promotes the node without trying any merge.

// `max_steps` starts at twice the allowance. Each decision earns a few more, so a pass that's out
// of steps can go back to hurrying.
data Budget { allowance: Int, max_steps: Int }

fn Budget.stage(self, steps: Int) -> Stage {
  if steps < @allowance { :careful } else if steps < @max_steps { :hurried } else { :out_of_steps }
}

pub fn first_draft(tree: PrefixTree) -> Draft {
  var merger = Merger.new(tree)
  decide_all(edit merger, tree.nodes.size, usual_pace)
  merger.draft(tree.events.size)
}

fn decide_all(edit merger: Merger, node_count: Size, pace: Pace) {
  allowance = pace.fixed + pace.per_node * node_count
  var budget = Budget { allowance, max_steps: 2 * allowance }
  var queue = FrontierQueue.new(merger, node_count)
  while queue.pop(merger) is some(node) {
    budget.max_steps += pace.per_node
    before = merger.checkpoint()
    if choose_state(edit merger, node, budget) is some(state) {
      _ = merger.merge(node, state) else panic("it was tried before")
    } else {
      merger.promote(node)
    }

    queue.update(merger, merger.changed_since(before))
  }
}

// The state to merge the node into, or none if it's to be promoted.
fn choose_state(edit merger: Merger, node: u32, budget: Budget) -> u32? {
  if budget.stage(merger.steps) == :careful
      and best_state(edit merger, node, budget) is some(best) {
    return best
  }

  // The allowance may have run out partway through the states.
  match budget.stage(merger.steps) {
    :hurried => newest_state(edit merger, node, budget)
    :careful | :out_of_steps => none
  }
}

// The oldest of the states that have the most evidence for merging with the node, among those that
// it tries before the allowance is spent.
fn best_state(edit merger: Merger, node: u32, budget: Budget) -> u32? {
  var best: u32? = none, most_evidence = -1
  for at in 0..merger.states.size {
    if budget.stage(merger.steps) != :careful { break }
    state = merger.states[at]
    if merger.try_merge(node, state) is some(evidence) and evidence > most_evidence {
      (best, most_evidence) = (state, evidence)
    }
  }

  best
}

// The newest state that the node can merge into, among those that there's time to try. A new state
// has had the least merged into it, so a merge there is quick, and seldom fails.
fn newest_state(edit merger: Merger, node: u32, budget: Budget) -> u32? {
  end_of_share = merger.steps + (budget.max_steps - merger.steps) / share_count
  for at in reverse 0..merger.states.size {
    is_recent = at >= merger.states.size - recent_count
    limit = if is_recent { budget.max_steps } else { end_of_share }
    if merger.steps >= limit { break }
    state = merger.states[at]
    if merger.try_merge(node, state) is not none { return state }
  }

  none
}
