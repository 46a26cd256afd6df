// Why the first disagreement that a breadth-first search meets is a shortest one.

part of compare

spec fn pair_after(a: Machine, b: Machine, sequence: [Text]) -> Pair {
  Pair { left: a.walk(0, sequence), right: b.walk(0, sequence) }
}

// Each visit but the first is one step on from an earlier one.
spec fn is_tree(a: Machine, b: Machine, events: [Text], queue: [Visit]) -> Bool {
  queue.size >= 1
    and queue[0].pair == Pair { left: 0, right: 0 }
    and queue[0].length == 0
    and every i in 1..queue.size {
      queue[i].parent < i
        and queue[i].event < events.size
        and queue[i].length == queue[queue[i].parent].length + 1
        and queue[i].pair == step_both(a, b, queue[queue[i].parent].pair, events[queue[i].event])
    }
}

spec fn is_by_length(queue: [Visit]) -> Bool {
  every j in 0..queue.size {
    every i in 0..j { queue[i].length <= queue[j].length }
  }
}

spec fn differ_on(a: Machine, b: Machine, pair: Pair, ending: [Text]) -> Bool {
  a.is_accepting(a.walk(pair.left, ending)) != b.is_accepting(b.walk(pair.right, ending))
}

// The verdict that an ending gets from the state with that number.
spec fn verdict(a: Machine, b: Machine, number: Int, ending: [Text]) -> Bool {
  if number % 2 == 1 {
    a.is_accepting(a.walk(Size.of(number / 2), ending))
  } else {
    b.is_accepting(b.walk(Size.of(number / 2 - 1), ending))
  }
}

// An ending that tells no queued pair apart gets one verdict from all the states in a set.
spec fn are_linked_by(a: Machine, b: Machine, linked: graph.UnionFind, queue: [Visit]) -> Bool {
  every ending: Sequence {
    (any visit in queue { differ_on(a, b, visit.pair, ending) }) or every number: Int {
      verdict(a, b, number, ending) == verdict(a, b, linked.smallest_in_set(number), ending)
    }
  }
}

// Each ending that tells the pair apart does the same for a queued one that's no further away.
spec fn is_covered(a: Machine, b: Machine, queue: [Visit], pair: Pair, max_length: Int) -> Bool {
  every ending: Sequence {
    if differ_on(a, b, pair, ending) {
      any visit in queue {
        visit.length <= max_length and differ_on(a, b, visit.pair, ending)
      }
    }
  }
}

// The machines agree at this visit, and every pair that's one step on is covered.
spec fn is_done(a: Machine, b: Machine, events: [Text], queue: [Visit], at: Int) -> Bool {
  0 <= at < queue.size and not disagree(a, b, queue[at].pair) and every e in 0..events.size {
    is_covered(a, b, queue, step_both(a, b, queue[at].pair, events[e]), queue[at].length + 1)
  }
}

// No ending tells a queued pair apart, if that would make a sequence shorter than the next visit's.
proof fn agree_so_far(
  a: Machine,
  b: Machine,
  events: [Text],
  queue: [Visit],
  at: Int,
  from: Int,
  ending: Sequence,
) {
  require every event in a.events { events.has(event) }
  require every event in b.events { events.has(event) }
  require 0 <= at <= queue.size, 0 <= from < queue.size, is_by_length(queue)
  require every i in 0..at { is_done(a, b, events, queue, i) }
  require at == queue.size or queue[from].length + ending.size < queue[at].length
  claim not differ_on(a, b, queue[from].pair, ending)
  decreases ending.size

  if ending.size == 0 { return }
  visit = queue[from]
  rest: Sequence = ending[1..]
  prove every i in 0..queue.size {
    if queue[i].length <= visit.length + 1 { not differ_on(a, b, queue[i].pair, rest) }
  } by {
    agree_so_far(a, b, events, queue, at, i, rest)
  }

  first_step(a, visit.pair.left, ending)
  first_step(b, visit.pair.right, ending)
}

spec fn path(events: [Text], queue: [Visit], at: Int) -> [Text] {
  decreases at

  if 0 < at < queue.size and queue[at].parent < at and queue[at].event < events.size {
    path(events, queue, queue[at].parent) + [events[queue[at].event]]
  } else {
    []
  }
}

proof fn path_arrives(a: Machine, b: Machine, events: [Text], queue: [Visit], at: Int) {
  require 0 <= at < queue.size, is_tree(a, b, events, queue)
  claim pair_after(a, b, path(events, queue, at)) == queue[at].pair
  claim path(events, queue, at).size == queue[at].length
  decreases at

  if at > 0 { path_arrives(a, b, events, queue, queue[at].parent) }
}
