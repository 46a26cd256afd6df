// Says why a machine rejects a sequence.

part of automaton

// A rejected sequence is unfinished if some ending would get it accepted, and that case holds a
// shortest one. Of several, it's the first in the order of the machine's columns.
pub type Explanation = accepted | unfinished(Sequence) | doomed(Doom)

// Where a sequence went wrong.
pub data Doom {
  // The length of its shortest doomed beginning. It's 0 if the machine accepts nothing.
  length: Size,
  // The events that could have stood last in that beginning, in the order of the columns.
  alternatives: List<Text>,
}

// Takes one pass over the table, and one over the sequence.
pub fn Machine.explain(self, sequence: [Text]) -> Explanation {
  distances = @distances()
  if distances[0] is none { return :doomed(Doom { length: 0, alternatives: [] }) }

  var state: Size = 0
  for at, event in sequence {
    state = @safe_step(state, event, distances) else {
      alternatives = @events.filter(other => @safe_step(state, other, distances) is not none)
      return :doomed(Doom { length: at + 1, alternatives })
    }
  }

  if @states[state].is_accepting { :accepted } else { :unfinished(@ending(state, distances)) }
}

fn Machine.dooms_all(self, beginnings: [Sequence]) -> Bool {
  claim result == every beginning in beginnings { @dooms(beginning) }

  if beginnings.is_empty() { return true }  // That saves a pass over the table.
  distances = @distances()
  beginnings.all(
    beginning => not (@state_after(beginning) is some(end) and distances[end] is not none)
  )
}

// Returns none if nothing can be accepted after that step.
fn Machine.safe_step(self, state: Size, event: Str, distances: Distances) -> Size? {
  target = try @step(state, event)
  if distances[target] is none { none } else { target }
}

// Always takes the first column that leads closer to an accepting state.
fn Machine.ending(self, from: Size, distances: Distances) -> Sequence {
  length = distances[from] else panic("the state can be finished")
  var ending = List<Text>(), state = from
  for left in reverse 0..length {
    next = @states[state].next
    column = next.find_where(target => distances[target] == left) else panic("some step is closer")
    ending.push(@events[column])
    state = next[column]
  }

  ending
}

// For each state, the fewest events that lead to an accepting one. It's none if no events do.
type Distances = List<Size?>

// Searches breadth first, backward from the accepting states.
fn Machine.distances(self) -> Distances {
  sources = @sources()
  var distances = Distances.filled(@states.size, none), queue = List<Size>()
  for state, row in @states {
    if row.is_accepting {
      distances[state] = 0
      queue.push(state)
    }
  }

  var at: Size = 0
  while at < queue.size {
    target = queue[at]
    distance = distances[target] else panic("a queued state has a distance")
    for source in sources[target] {
      if distances[source] is none {
        distances[source] = distance + 1
        queue.push(source)
      }
    }

    at += 1
  }

  distances
}

// For each state, the states that have a transition to it.
fn Machine.sources(self) -> List<List<Size>> {
  var sources = List<List<Size>>.filled(@states.size, [])
  for state, row in @states {
    for target in row.next { sources[target].push(state) }
  }

  sources
}
