// Why separate prefixes are a lower bound: a machine that fits leads each one to a different state.

part of lower_bound

proof fn each_needs_a_state(prefixes: [Sequence], examples: Examples) {
  require are_separate(prefixes, examples)
  claim is_lower_bound(prefixes.size, examples)

  prove every machine: Machine {
    if is_solution(machine, examples) { machine.states.size >= prefixes.size }
  } by {
    has_enough_states(machine, prefixes, examples)
  }
}

proof fn has_enough_states(machine: Machine, prefixes: [Sequence], examples: Examples) {
  require are_separate(prefixes, examples), is_solution(machine, examples)
  claim machine.states.size >= prefixes.size

  if prefixes.size <= 1 { return }
  prove every i in 0..prefixes.size {
    every j in 0..i { lead_apart(machine, prefixes[i], prefixes[j]) }
  } by {
    separated_lead_apart(machine, prefixes[i], prefixes[j], examples)
  }

  pigeonhole_in_range(prefixes, prefix => machine.walk(0, prefix) else -1, 0, machine.states.size)
}

spec fn lead_apart(machine: Machine, a: [Text], b: [Text]) -> Bool {
  machine.walk(0, a) is some(first)
    and machine.walk(0, b) is some(second)
    and first != second
    and first < machine.states.size
    and second < machine.states.size
}

proof fn separated_lead_apart(machine: Machine, a: [Text], b: [Text], examples: Examples) {
  require is_separated(a, b, examples), is_solution(machine, examples)
  claim lead_apart(machine, a, b)

  prove every accepted in examples.good {
    every rejected in examples.bad {
      if separates(accepted, rejected, a, b) { lead_apart(machine, a, b) }
    }
  } by {
    if share_ending(accepted, a, rejected, b) {
      ending_leads_apart(machine, accepted, a, rejected, b)
    } else {
      ending_leads_apart(machine, accepted, b, rejected, a)
    }
  }

  prove every accepted in examples.good {
    every beginning in examples.doomed {
      if separates_by_doom(accepted, beginning, a, b) { lead_apart(machine, a, b) }
    }
  } by {
    if ending_dooms(accepted, a, beginning, b) {
      doom_leads_apart(machine, accepted, a, beginning, b)
    } else {
      // Either prefix may be the good example's.
      doom_leads_apart(machine, accepted, b, beginning, a)
    }
  }
}

proof fn doom_leads_apart(
  machine: Machine,
  accepted: [Text],
  a: [Text],
  doomed: [Text],
  b: [Text],
) {
  require ending_dooms(accepted, a, doomed, b), machine.walk(0, doomed) is not none
  require machine.is_accepting(machine.walk(0, accepted)), machine.dooms(doomed)
  claim lead_apart(machine, a, b)

  ending = accepted[a.size..]
  walk_in_two(machine, accepted, a.size)
  walk_in_two(machine, doomed, b.size)
  walk_on(machine, 0, b, ending)
  stays_doomed(machine, doomed, b + ending)
}

proof fn ending_leads_apart(
  machine: Machine,
  accepted: [Text],
  a: [Text],
  rejected: [Text],
  b: [Text],
) {
  require share_ending(accepted, a, rejected, b), machine.walk(0, rejected) is not none
  require machine.is_accepting(machine.walk(0, accepted))
  require not machine.is_accepting(machine.walk(0, rejected))
  claim lead_apart(machine, a, b)

  walk_in_two(machine, accepted, a.size)
  walk_in_two(machine, rejected, b.size)
}

proof fn walk_in_two(machine: Machine, sequence: [Text], cut: Int) {
  require 0 <= cut <= sequence.size
  claim machine.walk(0, sequence) == machine.walk(machine.walk(0, sequence[..cut]), sequence[cut..])
  claim if machine.walk(0, sequence[..cut]) is none { machine.walk(0, sequence) is none }

  if cut < sequence.size { walk_in_two(machine, sequence[..sequence.size - 1], cut) }
}
