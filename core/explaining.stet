// Says why a machine rejects a sequence.

part of automaton

// A rejected sequence is unfinished if some ending would get it accepted, and that case holds a
// shortest one. Of several, it's the first in the order of the machine's columns.
pub type Explanation = accepted | unfinished(Sequence) | doomed(Doom)

// Where a sequence went wrong.
pub data Doom {
  // The length of its shortest doomed beginning. It's 0 if the machine accepts nothing.
  length: Size,
  // The events that could have stood last in that beginning, in the order of the columns.
  alternatives: List<Text>,
}

// Takes one pass over the table, and one over the sequence.
pub fn Machine.explain(self, sequence: [Text]) -> Explanation {
  claim (result is :accepted) == @accepts(sequence)
  claim if result is :unfinished(ending) { @is_shortest_ending(@walk(0, sequence), ending) }
  claim if result is :doomed(doom) {
    doom.length <= sequence.size
      and @dooms(sequence[..doom.length])
      and every shorter in 0..doom.length { not @dooms(sequence[..shorter]) }
  }

  claim if result is :doomed(doom) {
    every other: Sequence {
      if sequence[..doom.length].is_prefix_of(other) { not @accepts(other) }
    }
  }

  claim if result is :doomed(doom) and doom.length == 0 { doom.alternatives.is_empty() }
  claim if result is :doomed(doom) and doom.length > 0 {
    @are_safe_events(@walk(0, sequence[..doom.length - 1]), doom.alternatives)
  }

  distances = @distances()
  proof dead_has_no_distance(self, distances, 0)
  if distances[0] is none { return :doomed(Doom { length: 0, alternatives: [] }) }

  var state: Size = 0
  for at, event in sequence {
    invariant @walk(0, sequence[..at]) == state
      and state < @states.size
      and distances[state] is not none

    state = @safe_step(state, event, distances) else {
      proof rejects_all_after(self, sequence, at + 1)
      return :doomed(Doom { length: at + 1, alternatives: @safe_events(state, distances) })
    }
  }

  if @states[state].is_accepting { :accepted } else { :unfinished(@ending(state, distances)) }
}

pub spec fn Machine.is_shortest_ending(self, from: Size?, ending: [Text]) -> Bool {
  @is_accepting(@walk(from, ending)) and every other: Sequence {
    if other.size < ending.size { not @is_accepting(@walk(from, other)) }
  }
}

// Whether these are just the events that don't lead from there to a dead state, in their order.
pub spec fn Machine.are_safe_events(self, from: Size?, events: [Text]) -> Bool {
  events == @events.filter(event => not @is_dead(@target(from, event)))
}

fn Machine.dooms_all(self, beginnings: [Sequence]) -> Bool {
  claim result == every beginning in beginnings { @dooms(beginning) }

  if beginnings.is_empty() { return true }  // That saves a pass over the table.
  distances = @distances()
  prove every state: Size? {
    @is_dead(state) != (state is some(at) and at < distances.size and distances[at] is not none)
  } by {
    dead_has_no_distance(self, distances, state)
  }

  beginnings.all(
    beginning => not (@state_after(beginning) is some(end) and distances[end] is not none)
  )
}

// Whether each of these events dooms a sequence, wherever it stands.
pub fn are_fatal(events: [Text], machine: Machine) -> Bool {
  claim if result {
    every event in events { is_fatal(event, machine) }
  }

  if events.is_empty() { return true }  // That saves a pass over the table.
  distances = machine.distances()
  for state in 0..machine.states.size {
    if events.any(event => machine.safe_step(state, event, distances) is not none) { return false }
  }

  true
}

pub spec fn is_fatal(event: Text, machine: Machine) -> Bool {
  every state: Size {
    if state < machine.states.size { machine.is_dead(machine.target(state, event)) }
  }
}

// Returns none if nothing can be accepted after that step.
fn Machine.safe_step(self, state: Size, event: Str, distances: Distances) -> Size? {
  proved require are_distances(distances, self)
  claim (result is none) == @is_dead(@target(state, event))
  claim if result is some(target) {
    @target(state, event) == target and distances[target] is not none
  }

  proof dead_has_no_distance(self, distances, @target(state, event))
  target = try @step(state, event)
  if distances[target] is none { none } else { target }
}

fn Machine.safe_events(self, state: Size, distances: Distances) -> List<Text> {
  proved require are_distances(distances, self)
  claim @are_safe_events(state, result)

  @events.filter(event => @safe_step(state, event, distances) is not none)
}

// Always takes the first column that leads closer to an accepting state.
fn Machine.ending(self, from: Size, distances: Distances) -> Sequence {
  proved require are_distances(distances, self)
  claim @is_shortest_ending(from, result)

  length = distances[from] else panic("the state can be finished")
  var ending = List<Text>(), state = from
  for left in reverse 0..length {
    invariant @walk(from, ending) == state and state < @states.size and distances[state] == left

    next = @states[state].next
    column = next.find_where(target => distances[target] == left) else panic("some step is closer")
    ending.push(@events[column])
    state = next[column]
  }

  prove every other: Sequence {
    if other.size < length { not @is_accepting(@walk(from, other)) }
  } by {
    no_ending_is_shorter(self, distances, from, other)
  }

  ending
}

// For each state, the fewest events that lead to an accepting one. It's none if no events do.
type Distances = List<Size?>

// Searches breadth first, backward from the accepting states.
fn Machine.distances(self) -> Distances {
  claim are_distances(result, self)

  sources = @sources()
  var distances = Distances.filled(@states.size, none), level = List<Size>()
  for state, row in @states {
    if row.is_accepting {
      distances[state] = 0
      level.push(state)
    }
  }

  var distance: Size = 0
  while not level.is_empty() {
    invariant are_reachable(distances, self) and is_level(level, distances, distance)
    invariant every target, known in distances {
      if known is some(steps) and steps < distance {
        are_within(distances, sources[target], steps + 1)
      }
    }

    distance += 1
    level = @next_level(level, sources, distance, edit distances)
  }

  distances
}

// Gives that distance to each state that has none, and has a transition into the level.
fn Machine.next_level(
  self,
  level: [Size],
  sources: [List<Size>],
  distance: Size,
  edit distances: Distances,
) -> List<Size> {
  proved require are_sources(sources, self), are_reachable(distances, self)
  proved require distance >= 1, is_level(level, distances, distance - 1)
  claim are_reachable(distances, self) and is_level(result, distances, distance)
  claim only_adds(old distances, distances, distance)
  claim every target in level { are_within(distances, sources[target], distance) }

  var next = List<Size>()
  for done, target in level {
    for at, source in sources[target] {
      invariant are_reachable(distances, self) and is_level(next, distances, distance)
      invariant only_adds(old distances, distances, distance)
      invariant every earlier in level[..done] { are_within(distances, sources[earlier], distance) }
      invariant are_within(distances, sources[target][..at], distance)

      if distances[source] is none {
        distances[source] = distance
        next.push(source)
      }
    }
  }

  next
}

// For each state, the states that have a transition to it.
fn Machine.sources(self) -> List<List<Size>> {
  claim are_sources(result, self)

  var sources = List<List<Size>>.filled(@states.size, [])
  for state, row in @states {
    invariant are_real_sources(sources, self)
    invariant every earlier in 0..state { is_source_of(earlier, @states[earlier].next, sources) }

    for target in row.next { sources[target].push(state) }
  }

  sources
}
