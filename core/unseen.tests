import ./first_pass { first_draft }
import ./helpers { Input, all_spelled, noisy_examples }
import ./plain_search { every_draft }
import ./shrinking { shrink }

test "each unseen event gets one blank column, sorted among the others" {
  columns = Columns.new(["b", "d"], ["c", "d", "a", "c"])
  expect columns.events == ["a", "b", "c", "d"] and columns.unseen.sorted() == ["a", "c"]

  rows: List<Row> = [Row { label: :good, next: [0, 1] }, Row { label: :doomed, next: [1, 1] }]
  expect columns.widen(Draft { rows }).rows
    == [Row { label: :good, next: [none, 0, none, 1] }, Row { label: :doomed, next: [1, 1, 1, 1] }]
}

fn smallest_of(tree: PrefixTree) -> Findings {
  var search = Search.new(tree)
  shrink(edit search, first_draft(tree), 1, 100_000_000)
}

test "a dead end costs a state just when no draft of the smallest size has one" (seed: u64) {
  input = noisy_examples(seed, Size(seed % 30), 6)
  tree = input.tree()
  smallest = smallest_of(tree)
  size = smallest.size()
  is_free = every_draft(input, size).any(draft => draft.dead_end() is not none)

  WithDeadEnd { drafts, needs_extra_state } = with_dead_end_first(smallest, tree, 100_000_000)
  expect needs_extra_state == not is_free
  expect drafts[0].dead_end() is not none and Set.of(drafts).size == smallest.drafts.size
  for draft in drafts {
    expect draft.rows.size == if is_free { size } else { size + 1 }
    expect draft.complete(tree.events).fits(input.good, input.bad)
  }
}

// That's so for about one drawn input in 200, so these were picked from 3,000.
test "a dead end that none of the drafts so far has is searched for, if there's effort left" {
  (good, bad, size) = each(
    (all_spelled(["b", "bbaaa"]), all_spelled(["", "abb"]), 3),
    (all_spelled(["aaa", "baaba", "ba"]), all_spelled(["a", "abba", ""]), 4),
  )

  tree = Input { good, bad }.tree()
  smallest = smallest_of(tree)
  expect smallest.drafts.all(draft => draft.dead_end() is none)

  found = with_dead_end_first(smallest, tree, 10_000).drafts[0]
  expect found.rows.size == size and found.dead_end() is not none
  expect found.complete(tree.events).fits(good, bad)

  hurried = with_dead_end_first(smallest, tree, each(-1, 0, 1))
  expect hurried.drafts[0] == smallest.drafts[0].with_spare_row() and not hurried.needs_extra_state
}
