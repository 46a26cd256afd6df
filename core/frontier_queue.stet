// Keeps a merger's frontier in order, so that finding the busiest node needs no pass over the
// table. It can't follow a merger that backs up past a change that it was told of.

import ./merging { Merger }

// Where a node stands in `Merger.frontier`, which lists the oldest state's edges first, and the
// newest of those first.
data Place { state_number: u32, arrival: u32 }

data Entry { node: u32, weight: Int, place: Place }

fn is_before(a: Entry, b: Entry) -> Bool { a.rank() > b.rank() }

fn Entry.rank(self) -> (Int, Int, u32) { (@weight, -Int(@place.state_number), @place.arrival) }

pub type FrontierQueue {
  // A node gets another entry whenever its weight grows, and only its heaviest one is used.
  entries: Heap<Entry> = Heap(),
  state_numbers: Map<u32, u32> = Map(),
  // Each edge that has joined a state's list, where it then stays.
  places: List<Place?>,
  arrival_count: u32 = 0,
}

pub fn FrontierQueue.new(merger: Merger, node_count: Size) -> FrontierQueue {
  var queue = FrontierQueue { places: List.filled(node_count, none) }
  queue.update(merger, merger.states)
  queue
}

// Takes in the nodes that a merge or a promotion has changed.
pub fn FrontierQueue.update(edit self, merger: Merger, changed: [u32]) {
  for number in @state_numbers.size..merger.states.size {
    @state_numbers[merger.states[number]] = u32(number)
  }

  for node in changed {
    if @state_numbers.get(node) is some(number) {
      @add_new_edges(merger, node, number)
    } else if @places[node] is some(place) {
      @add(merger, node, place)
    }
  }
}

fn FrontierQueue.add_new_edges(edit self, merger: Merger, state: u32, state_number: u32) {
  for edge in reverse merger.edges_while(state, each => @places[each] is none) {
    @arrival_count += 1
    place = Place { state_number, arrival: @arrival_count }
    @places[edge] = place
    @add(merger, edge, place)
  }
}

fn FrontierQueue.add(edit self, merger: Merger, node: u32, place: Place) {
  if merger.is_undecided(node) {
    @entries.push(Entry { node, weight: merger.weight(node), place }, is_before)
  }
}

// Returns the first of the busiest nodes in `Merger.frontier`, which the caller has to decide. If
// the start has become the dead end, its old edges still come up, and merging them changes nothing.
pub fn FrontierQueue.pop(edit self, merger: Merger) -> u32? {
  if merger.undecided_dead_end() is some(node) { return node }
  loop {
    entry = try @entries.pop(is_before)
    if merger.is_undecided(entry.node) { return entry.node }
  }
}
