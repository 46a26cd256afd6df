// Why the first disagreement that a breadth-first search meets is a shortest one.

part of compare

spec fn pair_after(a: Machine, b: Machine, sequence: [Text]) -> Pair {
  Pair { left: a.walk(0, sequence), right: b.walk(0, sequence) }
}

// Each visit but the first is one step on from an earlier one.
spec fn is_tree(a: Machine, b: Machine, events: [Text], queue: [Visit]) -> Bool {
  queue.size >= 1
    and queue[0].pair == Pair { left: 0, right: 0 }
    and queue[0].length == 0
    and every i in 1..queue.size {
      queue[i].parent < i
        and queue[i].event < events.size
        and queue[i].length == queue[queue[i].parent].length + 1
        and queue[i].pair == step_both(a, b, queue[queue[i].parent].pair, events[queue[i].event])
    }
}

spec fn is_index(places: Map<Pair, Size>, queue: [Visit]) -> Bool {
  every pair, place in places { place < queue.size and queue[place].pair == pair }
}

spec fn is_by_length(queue: [Visit]) -> Bool {
  every j in 0..queue.size {
    every i in 0..j { queue[i].length <= queue[j].length }
  }
}

spec fn is_queued(queue: [Visit], places: Map<Pair, Size>, pair: Pair, max_length: Int) -> Bool {
  places.get(pair) is some(place) and place < queue.size and queue[place].length <= max_length
}

// The machines agree at this visit, and every pair that's one step on has been queued.
spec fn is_done(
  a: Machine,
  b: Machine,
  events: [Text],
  queue: [Visit],
  places: Map<Pair, Size>,
  at: Int,
) -> Bool {
  0 <= at < queue.size and not disagree(a, b, queue[at].pair) and every e in 0..events.size {
    is_queued(queue, places, step_both(a, b, queue[at].pair, events[e]), queue[at].length + 1)
  }
}

// A sequence that's shorter than the next visit leads to a pair that's done, or off both tables.
proof fn is_reached(
  a: Machine,
  b: Machine,
  events: [Text],
  queue: [Visit],
  places: Map<Pair, Size>,
  at: Int,
  sequence: [Text],
) {
  require every event in a.events { events.has(event) }
  require every event in b.events { events.has(event) }
  require 0 <= at <= queue.size, is_index(places, queue), is_by_length(queue)
  require is_queued(queue, places, Pair { left: 0, right: 0 }, 0)
  require every i in 0..at { is_done(a, b, events, queue, places, i) }
  require at == queue.size or sequence.size < queue[at].length
  claim pair_after(a, b, sequence) == Pair { left: none, right: none }
    or is_queued(queue, places, pair_after(a, b, sequence), sequence.size)
  claim not disagree(a, b, pair_after(a, b, sequence))

  if sequence.size == 0 { return }
  before = sequence[..sequence.size - 1]
  last = sequence[sequence.size - 1]
  is_reached(a, b, events, queue, places, at, before)
  prove pair_after(a, b, sequence) == step_both(a, b, pair_after(a, b, before), last)
  if places.get(pair_after(a, b, before)) is some(place) and queue[place].length <= before.size {
    prove is_done(a, b, events, queue, places, place)
  }
}

spec fn path(events: [Text], queue: [Visit], at: Int) -> [Text] {
  decreases at

  if 0 < at < queue.size and queue[at].parent < at and queue[at].event < events.size {
    path(events, queue, queue[at].parent) + [events[queue[at].event]]
  } else {
    []
  }
}

proof fn path_arrives(a: Machine, b: Machine, events: [Text], queue: [Visit], at: Int) {
  require 0 <= at < queue.size, is_tree(a, b, events, queue)
  claim pair_after(a, b, path(events, queue, at)) == queue[at].pair
  claim path(events, queue, at).size == queue[at].length
  decreases at

  if at > 0 { path_arrives(a, b, events, queue, queue[at].parent) }
}
