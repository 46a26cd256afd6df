import random
import ./automaton { Machine, State }
import ./first_pass { first_draft }
import ./helpers {
  Answers, Input, all_spelled, every_fitting_machine, every_sequence, labeled_by, noisy_examples,
  random_protocol, random_sequence,
}
import ./plain_search { every_draft, every_rival_draft, examples_with_only_fit }

fn all_drafts(tree: PrefixTree, strategy: Strategy, max_states: Size) -> List<Draft> {
  plan = Plan { strategy, max_states, max_steps: Int.max_value() }
  var search = Search.new(tree), found = List<Draft>()
  var outcome = search.first(plan)
  while outcome is :found(draft) {
    found.push(draft)
    outcome = search.next(plan)
  }

  expect outcome is :exhausted
  found
}

// Whether the machine is the draft with its blanks filled in, under some numbering of its states.
fn fills_in(machine: Machine, draft: Draft) -> Bool {
  var numbers: List<Size> = [0]
  for at, row in draft.rows {
    state = machine.states[numbers[at]]
    if row.label != :unlabeled and state.is_accepting != (row.label == :good) { return false }
    for event, target in row.next {
      if target is none { continue }
      numbers.push_unique(state.next[event])
      if numbers.find(state.next[event]) != target { return false }
    }
  }

  true
}

test "an exhaustive search finds each machine that fits once" (drawn: List<(List<Bool>, Bool)>) {
  var input = Input {}
  for (bits, is_good) in drawn.first_items(8) {
    input.add(bits.first_items(5).map(bit => "{bit}"), is_good)
  }

  tree = input.tree()
  for size in 1..=3 {
    found = all_drafts(tree, :exhaustive, size)
    for draft in found {
      expect draft.rows.size <= size
      expect draft.complete(tree.events).fits(input.good, input.bad)
    }

    for machine in every_fitting_machine(input, size) {
      expect found.count(draft => fills_in(machine, draft)) == 1
    }
  }
}

// Returns how many there are.
fn expect_the_plain_drafts(input: Input, max_states: Size) -> Size {
  found = all_drafts(input.tree(), :exhaustive, max_states)
  plain = every_draft(input, max_states)
  expect found.size == plain.size and Set.of(found) == Set.of(plain)
  found.size
}

// These need up to a dozen states.
test "an exhaustive search finds the same drafts as a plain one" (seed: u64) {
  input = noisy_examples(seed, Size(seed % 61), 6)
  var size: Size = 1
  while expect_the_plain_drafts(input, size) == 0 { size += 1 }
}

test "with doomed examples, it finds the plain drafts of the smallest size and the next" (
  seed: u64,
) {
  input = noisy_examples(seed, Size(seed % 25), 5).with_doomed(seed)
  var size: Size = 1
  while expect_the_plain_drafts(input, size) == 0 { size += 1 }
  if size <= 5 { _ = expect_the_plain_drafts(input, size + 1) }
}

test "a node is tried in every state, however many it can merge into" {
  // Counting to 39 takes 40 states, and "b" may lead to any of them.
  good = all_spelled(["a".repeat(39), "bc"])
  bad = List.filled_by(39, length => List<Text>.filled(length, "a"))
  expect expect_the_plain_drafts(Input { good, bad }, 40) == 40
}

test "a search unlike a machine skips just the larger drafts that agree with it" (seed: u64) {
  (input, machine) = examples_with_only_fit(seed, each(Answers.all))
  tree = input.tree()
  size = machine.states.size + 1
  found = all_drafts(tree, :unlike(Placement.new(tree, machine)), size)
    .filter(draft => draft.rows.size == size)
  plain = every_rival_draft(input, machine)
  expect found.size == plain.size and Set.of(found) == Set.of(plain)
}

// It accepts every sequence but perhaps the empty one, so all transitions lead to the same state.
fn wide_machine(accepts_empty: Bool) -> Machine {
  events = List.filled_by(12, number => "{number}").sorted()
  verdicts: List<Bool> = if accepts_empty { [true] } else { [false, true] }
  next = List<Size>.filled(events.size, verdicts.size - 1)
  Machine.new(events, verdicts.map(is_accepting => State { is_accepting, next }))
}

test "a search unlike a machine doesn't try each way of splitting a state in two" {
  (accepts_empty, length) = each((false, 3), (true, 1), (true, 2))
  machine = wide_machine(accepts_empty)
  tree = labeled_by(machine, every_sequence(machine.events, length)).tree()
  strategy: Strategy = :unlike(Placement.new(tree, machine))
  plan = Plan { strategy, max_states: machine.states.size + 1, max_steps: 1_000_000 }

  var search = Search.new(tree)
  expect search.first(plan) is :found(draft) and draft.complete(tree.events) == machine
  expect search.next(plan) is :exhausted
}

test "a greedy search tries the merge with the most evidence first, and a new state last" {
  // "a" needs a state of its own. "b" can share the start's, but has more in common with "a".
  tree = Input { good: all_spelled(["a", "ac", "ad", "bc"]), bad: all_spelled([""]) }.tree()
  targets = all_drafts(tree, :greedy(1), 9).map(draft => draft.rows[0].next[1])
  expect targets.first() == 1 and targets.last() == 0
}

// The greedy pass as it's described, with no stack of choices.
fn plain_greedy_draft(tree: PrefixTree) -> Draft {
  var merger = Merger.new(tree)
  loop {
    frontier = merger.frontier()
    node = frontier.max_by(each => merger.weight(each)) else return merger.draft(tree.events.size)
    var best: Merger? = none, most_evidence = -1
    for state in merger.states {
      var merged = copy merger
      if merged.merge(node, state) is some(evidence) and evidence > most_evidence {
        best = merged
        most_evidence = evidence
      }
    }

    if best is some(merged) { merger = copy merged } else { merger.promote(node) }
  }
}

test "a greedy pass merges the busiest node into the oldest of the best states" (seed: u64) {
  tree = noisy_examples(seed, 40, 8).tree()
  plain = plain_greedy_draft(tree)
  expect all_drafts(tree, :greedy(0), tree.nodes.size) == [plain]
  expect first_draft(tree) == plain
}

test "the first pass is the greedy one with doomed examples and many events too" (seed: u64) {
  var rng = random.new(seed), input = Input {}
  events = List.filled_by(rng.between(1, 30), number => "{number}")
  rule = random_protocol(edit rng, events, rng.between(2, 12))
  for _ in 0..rng.below(80) {
    input.add_answer(random_sequence(edit rng, events, rng.below(8)), rule, :explanations)
  }

  tree = input.tree()
  expect first_draft(tree) == plain_greedy_draft(tree)
}

test "a greedy search finds more drafts as it's allowed more detours" {
  tree = Input { good: all_spelled(["ab", "ba"]), bad: all_spelled(["aa"]) }.tree()
  counts = [0, 1, 2, 99].map(detours => all_drafts(tree, :greedy(detours), 6).size)
  expect 1 == counts[0] and counts[0] < counts[1] < counts[2] < counts[3]
  expect counts[3] == all_drafts(tree, :exhaustive, 6).size
}

test "a search that runs out of effort doesn't say that it's exhausted" {
  var search =
    Search.new(Input { good: all_spelled(["aaa"]), bad: all_spelled(["", "a", "aa"]) }.tree())
  expect search.first(Plan { strategy: :exhaustive, max_states: 3, max_steps: 0 }) is :out_of_effort
  expect search.first(Plan { strategy: :exhaustive, max_states: 3, max_steps: 999 }) is :exhausted
  expect search.first(Plan { strategy: :exhaustive, max_states: 4, max_steps: 999 }) is :found(_)
}

test "an exhaustive search stops looking for a better node when its effort runs out" {
  tree = Input { good: List.filled_by(100, number => ["{number}"]) }.tree()
  steps = [Strategy.greedy(0), :exhaustive].map(strategy => {
    var search = Search.new(tree)
    _ = search.first(Plan { strategy, max_states: 2, max_steps: 0 })
    search.steps()
  })

  expect steps[1] == steps[0]
}
