import ./automaton { State }

fn at_least(count: Size) -> Machine {
  states =
    List.filled_by(count + 1, at => State { is_accepting: at == count, next: [min(at + 1, count)] })
  Machine.new(["a"], states)
}

test "an even split beats a shorter sequence" {
  candidates = [3, 0, 1, 2].map(count => at_least(count))
  expect best_split(at_least(3), candidates)
    == Suggestion { sequence: ["a"], rival: at_least(1), accepted_by: 2, rejected_by: 2 }
}

test "of two splits that are as even, the shorter wins" {
  expect best_split(at_least(3), [3, 2, 1].map(count => at_least(count)))?.rival == at_least(1)
}

test "a machine isn't its own rival" { expect best_split(at_least(3), [at_least(3)]) is none }
