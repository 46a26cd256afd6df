import ./helpers { Examples, noisy_examples }

test "the search uses all of its effort, and then takes less than one more greedy pass" {
  effort = each(0, 1000, 30_000, 300_000)
  Examples { good, bad, .. } = noisy_examples(each(1, 2, 3), 200, 12)
  var search = Search.new(PrefixTree.new(good, bad))
  first = first_draft(edit search)
  one_pass = search.work()
  findings = shrink(edit search, first, 1, effort)
  expect not findings.is_finished()
  expect effort <= search.work() - one_pass < effort + one_pass
}
