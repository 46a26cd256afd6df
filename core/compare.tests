import random
import ./automaton { State }
import ./helpers { every_sequence, random_machine }

fn multiples_of(period: Size) -> Machine {
  states = List.filled_by(period, at => State { is_accepting: at == 0, next: [(at + 1) % period] })
  Machine.new(["tick"], states)
}

test "a disagreement is found however deep it is" {
  expect shortest_disagreement(multiples_of(5001), multiples_of(5000))?.size == 5000
  expect shortest_disagreement(multiples_of(5000), multiples_of(5000)) is none
}

test "an event that only one machine knows can be the disagreement" {
  anything = Machine.new(["tock", "tick"], [State { is_accepting: true, next: [0, 0] }])
  expect shortest_disagreement(multiples_of(1), anything) == ["tock"]
}

// With the state that's off the table, these have seven states between them, so if they differ at
// all, they differ within five events.
test "it agrees with trying every sequence" (seed: u64, has_extra_event: Bool) {
  var rng = random.new(seed)
  a = random_machine(edit rng, ["a", "b"], 3)
  b = random_machine(edit rng, if has_extra_event { ["c", "b", "a"] } else { ["b", "a"] }, 3)
  sequences = every_sequence(b.events, 5)
  first = sequences.first_where(sequence => a.accepts(sequence) != b.accepts(sequence))
  expect shortest_disagreement(a, b)?.size == first?.size
}

// It accepts any number of ticks, and counts them as it goes.
fn idle_counter(period: Size) -> Machine {
  Machine.new(["tick"], multiples_of(period).states.map(row => State { ..row, is_accepting: true }))
}

test "two large machines that always agree are compared without trying each pair of states" {
  expect shortest_disagreement(idle_counter(20_000), idle_counter(20_001)) is none
}

// It gives the rule's verdicts, and runs another machine on the side to no purpose.
fn padded(rule: Machine, padding: Machine) -> Machine {
  size = rule.states.size
  states = padding.states.flat_map(extra => {
    rule.states.map(row => {
      State { ..row, next: List.filled_by(row.next.size, e => extra.next[e] * size + row.next[e]) }
    })
  })

  Machine.new(rule.events, states)
}

// Side by side, these reach a large share of their pairs of states, which is too many to visit.
test "thousands of needless states don't change the answer, or hold it up" {
  var rng = random.new(u64(each(0..10)))
  rule = random_machine(edit rng, ["a", "b"], 3)
  other = if each(true, false) { rule } else { random_machine(edit rng, rule.events, 3) }
  a = padded(rule, random_machine(edit rng, rule.events, 10_000))
  b = padded(other, random_machine(edit rng, rule.events, 10_000))
  expect shortest_disagreement(a, b) == shortest_disagreement(rule, other)
}
