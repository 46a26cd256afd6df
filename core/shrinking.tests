import ./first_pass { first_draft }
import ./helpers { Input, all_spelled, noisy_examples }
import ./plain_search { every_draft }

test "the search uses all of its effort, and then takes less than one more greedy pass" {
  effort = each(0, 1000, 30_000, 300_000)
  var search = Search.new(noisy_examples(each(1, 2, 3), 200, 12).tree())
  plan = Plan { strategy: :greedy(0), max_states: Size.largest(), max_steps: Int.max_value() }
  :found(first) = search.first(plan) else panic("a node can always be promoted")
  one_pass = search.steps()
  findings = shrink(edit search, first, 1, effort)
  expect not findings.is_finished()
  expect effort <= search.steps() - one_pass < effort + one_pass
}

fn smallest_of(tree: PrefixTree) -> Findings {
  var search = Search.new(tree)
  shrink(edit search, first_draft(tree), 1, 100_000_000)
}

test "a dead end costs a state just when no draft of the smallest size has one" (seed: u64) {
  input = noisy_examples(seed, Size(seed % 30), 6)
  tree = input.tree()
  smallest = smallest_of(tree)
  size = smallest.size()
  is_free = every_draft(input, size).any(draft => draft.dead_end() is not none)

  WithDeadEnd { drafts, needs_extra_state } = smallest.with_dead_end_first(tree, 100_000_000)
  expect needs_extra_state == not is_free
  expect drafts[0].dead_end() is not none and Set.of(drafts).size == smallest.drafts.size
  for draft in drafts {
    expect draft.rows.size == if is_free { size } else { size + 1 }
    expect draft.complete(tree.events).fits(input.good, input.bad)
  }
}

// That's so for about one drawn input in 200, so these were picked from 3,000.
test "a dead end that none of the drafts so far has is searched for, if there's effort left" {
  (good, bad, size) = each(
    (all_spelled(["b", "bbaaa"]), all_spelled(["", "abb"]), 3),
    (all_spelled(["aaa", "baaba", "ba"]), all_spelled(["a", "abba", ""]), 4),
  )

  tree = Input { good, bad }.tree()
  smallest = smallest_of(tree)
  expect smallest.drafts.all(draft => draft.dead_end() is none)

  found = smallest.with_dead_end_first(tree, 10_000).drafts[0]
  expect found.rows.size == size and found.dead_end() is not none
  expect found.complete(tree.events).fits(good, bad)

  hurried = smallest.with_dead_end_first(tree, each(-1, 0, 1))
  expect hurried.drafts[0] == smallest.drafts[0].with_spare_row() and not hurried.needs_extra_state
}
