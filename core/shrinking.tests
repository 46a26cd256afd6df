import ./helpers { noisy_examples }

test "the search uses all of its effort, and then takes less than one more greedy pass" {
  effort = each(0, 1000, 30_000, 300_000)
  var search = Search.new(noisy_examples(each(1, 2, 3), 200, 12).tree())
  plan = Plan { strategy: :greedy(0), max_states: Size.largest(), max_steps: Int.max_value() }
  :found(first) = search.first(plan) else panic("a node can always be promoted")
  one_pass = search.steps()
  findings = shrink(edit search, first, 1, effort)
  expect not findings.is_finished()
  expect effort <= search.steps() - one_pass < effort + one_pass
}
