// Compares two machines by running them side by side.
//
// As in Hopcroft and Karp's method, a pair of states is skipped if a chain of queued pairs links
// them. An ending that tells it apart does the same for some pair in the chain, which is reached at
// least as soon. So there are about as many visits as states, and not one for each pair.

part compare_proof

import graph
import ./automaton { Machine, Sequence, first_step }

// A state of each machine.
data Pair { left: Size?, right: Size? }

// A pair, and the last step of a shortest sequence that leads to it.
data Visit { pair: Pair, length: Size, parent: Size, event: Size }

pub spec fn is_shortest_disagreement(sequence: [Text], a: Machine, b: Machine) -> Bool {
  a.accepts(sequence) != b.accepts(sequence) and every other: Sequence {
    if other.size < sequence.size { a.accepts(other) == b.accepts(other) }
  }
}

// Returns a shortest sequence that one machine accepts and the other rejects, or none if they
// accept exactly the same sequences.
pub fn shortest_disagreement(a: Machine, b: Machine) -> Sequence? {
  claim if result is some(found) { is_shortest_disagreement(found, a, b) }
  claim if result is none {
    every other: Sequence { a.accepts(other) == b.accepts(other) }
  }

  events = events_of_either(a, b)
  start = Pair { left: 0, right: 0 }
  var queue: List<Visit> = [Visit { pair: start, length: 0, parent: 0, event: 0 }]
  var linked = graph.UnionFind.new(), at: Size = 0
  while at < queue.size {
    invariant at <= queue.size and is_tree(a, b, events, queue)
    invariant are_linked_by(a, b, linked, queue)
    invariant is_by_length(queue)

    // The machines agree wherever the search has been, so the first disagreement is a shortest one.
    invariant every i in 0..at { is_done(a, b, events, queue, i) }

    visit = queue[at]
    if disagree(a, b, visit.pair) {
      prove every other: Sequence {
        if other.size < visit.length { not differ_on(a, b, start, other) }
      } by {
        agree_so_far(a, b, events, queue, at, 0, other)
      }

      return path_to(a, b, events, queue, at)
    }

    for event in 0..events.size {
      invariant at < queue.size and queue[at] == visit
      invariant is_tree(a, b, events, queue) and are_linked_by(a, b, linked, queue)
      invariant every later in queue { later.length <= visit.length + 1 }
      invariant every i in 0..at { is_done(a, b, events, queue, i) }
      invariant every e in 0..event {
        is_covered(a, b, queue, step_both(a, b, visit.pair, events[e]), visit.length + 1)
      }

      pair = step_both(a, b, visit.pair, events[event])
      if linked.union(left_number(pair.left), right_number(pair.right)) {
        queue.push(Visit { pair, length: visit.length + 1, parent: at, event })
      }
    }

    at += 1
  }

  prove every other: Sequence { not differ_on(a, b, start, other) } by {
    agree_so_far(a, b, events, queue, at, 0, other)
  }

  none
}

// The states of both machines are numbered together. Off either table is 0.
fn left_number(state: Size?) -> Size {
  if state is some(at) { 2 * at + 1 } else { 0 }
}

fn right_number(state: Size?) -> Size {
  if state is some(at) { 2 * at + 2 } else { 0 }
}

fn events_of_either(a: Machine, b: Machine) -> List<Text> {
  claim every event in a.events { result.has(event) }
  claim every event in b.events { result.has(event) }

  Set.of(a.events + b.events).keys()
}

fn step_both(a: Machine, b: Machine, pair: Pair, event: Str) -> Pair {
  Pair { left: a.step(pair.left, event), right: b.step(pair.right, event) }
}

fn disagree(a: Machine, b: Machine, pair: Pair) -> Bool {
  a.is_accepting(pair.left) != b.is_accepting(pair.right)
}

fn path_to(a: Machine, b: Machine, events: [Text], queue: [Visit], end: Size) -> Sequence {
  proved require end < queue.size and is_tree(a, b, events, queue)
  claim pair_after(a, b, result) == queue[end].pair and result.size == queue[end].length

  var backward = List<Text>(), at = end
  while at != 0 {
    invariant path(events, queue, at) + backward.reversed() == path(events, queue, end)
    decreases at

    backward.push(events[queue[at].event])
    at = queue[at].parent
  }

  proof path_arrives(a, b, events, queue, end)
  backward.reversed()
}
