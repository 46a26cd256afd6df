// One greedy pass through the tree. It isn't limited by the effort, so that there's always a
// machine to return.

import ./drafts { Draft }
import ./frontier_queue { FrontierQueue }
import ./merging { Merger }
import ./prefix_tree { PrefixTree }

pub fn first_draft(tree: PrefixTree) -> Draft {
  var merger = Merger.new(tree)
  decide_all(edit merger, tree.nodes.size)
  merger.draft(tree.events.size)
}

fn decide_all(edit merger: Merger, node_count: Size) {
  var queue = FrontierQueue.new(merger, node_count)
  while queue.pop(merger) is some(node) {
    before = merger.checkpoint()
    if best_state(edit merger, node) is some(state) {
      _ = merger.merge(node, state) else panic("it was tried before")
    } else {
      merger.promote(node)
    }

    queue.update(merger, merger.changed_since(before))
  }
}

// The oldest of the states that have the most evidence for merging with the node.
fn best_state(edit merger: Merger, node: u32) -> u32? {
  var best: u32? = none, most_evidence = -1
  for at in 0..merger.states.size {
    state = merger.states[at]
    if merger.try_merge(node, state) is some(evidence) and evidence > most_evidence {
      (best, most_evidence) = (state, evidence)
    }
  }

  best
}
