import ./automaton { State }
import ./helpers { Input, every_sequence, labeled_by }

test "the search uses the effort that's left, and then takes less than one more pass" {
  // It accepts when the number of a's is a multiple of 4, and these examples leave it no rival.
  states = List.filled_by(4, at => State { is_accepting: at == 0, next: [(at + 1) % 4, at] })
  machine = Machine.new(["a", "b"], states)
  tree = labeled_by(machine, every_sequence(machine.events, 8)).tree()

  var search = Search.new(tree)
  plan = Plan { strategy: :greedy(0), max_states: 4, max_steps: Int.max_value() }
  :found(own) = search.first(plan) else panic("the examples leave no other draft")
  one_pass = search.steps()
  expect larger_drafts(edit search, tree, own, Int.max_value())
    == Larger { drafts: [], are_ruled_out: true }

  for left in 0..search.steps() - 2 * one_pass by 500 {
    max_steps = search.steps() + left
    expect not larger_drafts(edit search, tree, own, max_steps).are_ruled_out
    expect max_steps <= search.steps() < max_steps + one_pass
  }
}
