// Tests `learn` as a caller sees it. The helpers come first, and then a section for each rule.

import random
import ./core/helpers {
  Answers, Input, Letter, all_spelled, every_fitting_machine, every_sequence, examples_of,
  labeled_by, noisy_examples, random_machine, random_protocol, random_sequence, spelled,
  tiny_examples,
}
import ./core/plain_search { every_draft, every_rival_draft, examples_with_only_fit }

// ---- Helpers ----

fn Input.learn(self, effort: Size = default_effort) -> Learned {
  learn(@good, @bad, effort, @doomed, @listed)
}

// Adds the rule's answer to each suggestion, and returns what's learned when the questions end.
fn Input.answer_every_question(
  edit self,
  rule: Machine,
  answers: Answers,
  max_questions: Size,
) -> Learned {
  for _ in 0..=max_questions {
    learned = @learn()
    :ask(suggestion) = learned.advice else return learned
    expect not @doomed.any(beginning => suggestion.sequence.starts_with(beginning))
    @add_answer(suggestion.sequence, rule, answers)
  }

  panic("the questions didn't end")
}

// How many more states the rival has than the machine, if there's a rival.
fn Learned.extra_states(self) -> Int? {
  :ask(suggestion) = @advice else return none
  suggestion.rival.states.size - @machine.states.size
}

// Whether the advice says that the machine is smallest, and that no other of its size fits.
fn Learned.rules_out_its_size(self) -> Bool { @advice is :only_fit or @extra_states() == 1 }

// What more effort could improve.
fn Learned.progress(self) -> (Size, Bool, Bool) {
  (@machine.states.size, @is_smallest(), @advice is :ask(_))
}

// How many of the machines either label is sure to rule out.
fn ruled_out_by(sequence: Sequence, candidates: [Machine]) -> Int {
  accepted_by = candidates.count(candidate => candidate.accepts(sequence))
  min(accepted_by, candidates.size - accepted_by)
}

// Two machines of up to three states that differ at all differ within four events.
fn has_rival_table(input: Input, machine: Machine, size: Size) -> Bool {
  sequences = every_sequence(machine.events, 4)
  every_fitting_machine(input, size).any(other => {
    sequences.any(sequence => other.accepts(sequence) != machine.accepts(sequence))
  })
}

fn expect_the_plain_answer(input: Input) {
  best = input.learn()
  size = best.machine.states.size
  expect best.is_smallest() and every_draft(input, size - 1).is_empty()

  is_only_fit = every_draft(input, size) is [only]
    and only.rows.all(row => row.label != :unlabeled and not row.next.has(none))
  if not is_only_fit {
    expect best.extra_states() == 0
  } else if every_rival_draft(input, best.machine).is_empty() {
    expect best.advice is :only_fit
  } else {
    expect best.extra_states() == 1
  }

  for effort in [0, 1000, 3000, 10_000, 30_000] {
    learned = input.learn(effort)
    expect learned.fewest_possible <= size <= learned.machine.states.size
    expect not learned.is_smallest() or learned.machine.states.size == size
    expect not learned.rules_out_its_size() or (is_only_fit and learned.machine == best.machine)
  }
}

// Raises the effort by about a fifth at a time, and ends with far more than enough.
fn expect_no_gain_once_told_so(input: Input) {
  best = input.learn(Size.largest())
  expect not best.more_effort_could_help

  var effort: Size = 0, is_settled = false
  while effort < 30_000 {
    learned = input.learn(effort)
    if not learned.more_effort_could_help { is_settled = true }
    if is_settled { expect learned.progress() == best.progress() }
    effort += effort / 5 + 7
  }
}

fn sparse_examples(seed: u64, size: Size, count: Size) -> Input {
  var rng = random.new(seed)
  hidden = random_machine(edit rng, ["a", "b"], size)
  labeled_by(
    hidden,
    List.filled_by(count, _ => random_sequence(edit rng, hidden.events, rng.below(12))),
  )
}

// An order is "create", then any number of "add", and then either "cancel", or "pay" and "ship".
fn order_rule() -> Machine {
  (created, paid, done, invalid) = (1, 2, 3, 4)
  Machine.new(
    ["create", "add", "cancel", "pay", "ship"],
    [
      State { is_accepting: false, next: [created, invalid, invalid, invalid, invalid] },
      State { is_accepting: false, next: [invalid, created, done, paid, invalid] },
      State { is_accepting: false, next: [invalid, invalid, invalid, invalid, done] },
      State { is_accepting: true, next: [invalid, invalid, invalid, invalid, invalid] },
      State { is_accepting: false, next: [invalid, invalid, invalid, invalid, invalid] },
    ],
  )
}

const good_orders: List<Sequence> = [
  ["create", "cancel"],
  ["create", "pay", "ship"],
  ["create", "add", "cancel"],
  ["create", "add", "add", "pay", "ship"],
]

// An order is valid just when it's "create cancel" or "create pay pack ship".
fn packing_rule() -> Machine {
  (created, paid, packed, done, invalid) = (1, 2, 3, 4, 5)
  Machine.new(
    ["create", "cancel", "pay", "pack", "ship"],
    [
      State { is_accepting: false, next: [created, invalid, invalid, invalid, invalid] },
      State { is_accepting: false, next: [invalid, done, paid, invalid, invalid] },
      State { is_accepting: false, next: [invalid, invalid, invalid, packed, invalid] },
      State { is_accepting: false, next: [invalid, invalid, invalid, invalid, done] },
      State { is_accepting: true, next: [invalid, invalid, invalid, invalid, invalid] },
      State { is_accepting: false, next: [invalid, invalid, invalid, invalid, invalid] },
    ],
  )
}

// ---- Sequences that are labeled both ways ----

test "a sequence that's labeled both ways is reported" {
  _ = learn([["a"], ["a", "b"]], [["a", "b"]]) catch e {
    expect e.conflicts == [Conflict { sequence: ["a", "b"], good_index: 1, bad_index: 0 }]
    return
  }

  panic("a machine was built")
}

test "a good example that begins with a doomed one is reported apart from the other conflicts" {
  good = all_spelled(["abc", "x", "abc", "a"])
  _ = learn(good, [["x"]], doomed: all_spelled(["ab", "y", "a", "a"])) catch e {
    expect e.conflicts == [Conflict { sequence: ["x"], good_index: 1, bad_index: 0 }]
    expect e.doomed_conflicts == [
      DoomedConflict { sequence: spelled("abc"), good_index: 0, doomed: ["a"], doomed_index: 2 },
      DoomedConflict { sequence: ["a"], good_index: 3, doomed: ["a"], doomed_index: 2 },
    ]

    return
  }

  panic("a machine was built")
}

test "a sequence can be in both lists of conflicts" {
  sequence = spelled("ab")
  _ = learn([sequence], [sequence], doomed: [sequence, ["a"]], events: ["z"]) catch e {
    expect e.conflicts == [Conflict { sequence, good_index: 0, bad_index: 0 }]
    expect e.doomed_conflicts
      == [DoomedConflict { sequence, good_index: 0, doomed: ["a"], doomed_index: 1 }]
    return
  }

  panic("a machine was built")
}

// ---- The table's states and columns ----

test "the empty sequence alone gives one state and no columns" {
  is_good = each(true, false)
  learned = if is_good { learn([[]], []) } else { learn([], [[]]) }
  expect learned.machine == Machine.new([], [State { is_accepting: is_good, next: [] }])
  expect learned.is_smallest() and learned.advice is :only_fit
  expect not learned.more_effort_could_help and learned.events_without_good_example.is_empty()
  expect learned.machine.explain(["a"])
    == :doomed(Doom { length: if is_good { 1 } else { 0 }, alternatives: [] })
}

test "states are numbered along the examples' transitions, and not the filled-in ones" {
  machine = learn(all_spelled(["", "b", "bb"]), all_spelled(["bbb", "bbba"])).machine
  expect machine.events == ["a", "b"]
  expect machine.states.map(state => state.next) == [[3, 1], [3, 2], [3, 3], [3, 3]]
}

test "events that differ only in case have their own columns" {
  learned = learn([[], ["open"]], [["Open"]], events: ["OPEN"])
  expect learned.machine.events == ["OPEN", "Open", "open"] and learned.minimality == :meets_bound
  expect learned.machine.states == [
    State { is_accepting: true, next: [1, 1, 0] },
    State { is_accepting: false, next: [1, 1, 1] },
  ]

  expect learned.advice is :ask(suggestion) and suggestion.sequence == ["OPEN"]
  expect learned.events_without_good_example == ["OPEN", "Open"]
}

test "an event gets a column even if it only occurs after a doomed beginning" {
  machine = learn([[]], all_spelled(["ax"]), doomed: all_spelled(["a", "ay"])).machine
  expect machine.events == ["a", "x", "y"]
  expect machine.states.map(state => state.next) == [[1, 1, 1], [1, 1, 1]]
}

// ---- Order and repeats ----

test "order and repeats don't matter" (drawn: List<(List<Letter>, Bool)>, effort: u16) {
  Input { good, bad, .. } = examples_of(drawn)
  expect learn(good, bad, effort) == learn(good.reversed() + good, bad.reversed(), effort)
}

test "order, repeats and examples that begin with a doomed one don't matter" (
  seed: u64,
  effort: u16,
) {
  input = noisy_examples(seed, 30, 6).with_doomed(seed)
  Input { good, bad, doomed, .. } = input
  endings = every_sequence(input.events(), 2)
  needless: List<Sequence> = doomed.flat_map(beginning => endings.map(ending => beginning + ending))
  learned = learn(good, bad, effort, doomed)
  expect learn(good, needless + bad, effort, doomed.reversed() + doomed) == learned
  expect learn(good, bad, effort, needless.reversed()) == learned
}

test "the list's order, its repeats and the examples' own events don't matter" (
  drawn: List<(List<Letter>, Bool)>,
  effort: u16,
) {
  input = examples_of(drawn)
  seen = input.events()
  expect Input { ..input, listed: seen.reversed() }.learn(effort) == input.learn(effort)
  expect Input { ..input, listed: ["z"] + seen + ["ab", "z"] }.learn(effort)
    == Input { ..input, listed: ["ab", "z"] }.learn(effort)
}

// ---- The smallest machine, and the bounds ----

test "it learns to count to three, and that meets the bound" {
  learned = learn(all_spelled(["", "aaa"]), all_spelled(["a", "aa"]))
  expect learned.machine.states.map(state => state.next[0]) == [1, 2, 0]
  expect learned.minimality == :meets_bound and learned.lower_bound() == 3
}

test "above the bound, a machine is smallest only once the smaller sizes are ruled out" {
  good = all_spelled(["aaaaaa"])
  bad = all_spelled(["aaaaaaaaaaaa"])
  learned = learn(good, bad)
  expect learned.lower_bound() == 2 and learned.machine.states.size == 4
  expect learned.minimality == :smaller_ruled_out and learned.is_smallest()

  hurried = learn(good, bad, effort: 0)
  expect hurried.machine.states.size == 4 and not hurried.is_smallest()
}

test "one state is enough when a kind of example is missing" {
  some_words = all_spelled(["", "ab", "b"])
  for learned in [learn([], []), learn(some_words, []), learn([], some_words)] {
    expect learned.machine.states.size == 1 and learned.minimality == :meets_bound
  }
}

test "whatever the effort, no machine fits in a size that was ruled out" (seed: u64) {
  input = each(tiny_examples(seed), tiny_examples(seed).with_doomed(seed))
  best = input.learn()
  size = best.machine.states.size
  expect best.is_smallest()
  if size > 1 {
    expect every_fitting_machine(input, min(size - 1, 3)).is_empty()
  }

  for effort in 0..3000 by 100 {
    learned = input.learn(effort)
    expect learned.lower_bound() <= learned.fewest_possible <= size <= learned.machine.states.size
    expect learned.is_smallest() == (learned.machine.states.size == learned.fewest_possible)
  }
}

test "it recovers a hidden machine from all the short sequences" (seed: u64) {
  var rng = random.new(seed)
  hidden = random_machine(edit rng, ["a", "b"], 5)
  learned = labeled_by(hidden, every_sequence(hidden.events, 8)).learn()
  expect learned.is_smallest() and shortest_disagreement(learned.machine, hidden) is none
}

test "it needs no more states than the machine that labeled the examples" (seed: u64) {
  learned = sparse_examples(seed, 7, 60).learn()
  expect learned.is_smallest() and learned.machine.states.size <= 7
}

// ---- Doomed examples ----

test "a doomed example gets a dead end, and what follows it changes nothing" {
  learned = learn([["a"]], [], doomed: [["b"]])
  expect learned.minimality == :meets_bound
  expect learned.machine.states
    == [State { is_accepting: true, next: [0, 1] }, State { is_accepting: false, next: [1, 1] }]
  expect learned.advice is :ask(suggestion)
    and suggestion.rival.states.size == 3
    and all_spelled(["", "aa", "ab"]).has(suggestion.sequence)
  expect learn([["a"]], all_spelled(["b", "ba"]), doomed: all_spelled(["b", "bba"])) == learned
}

test "a doomed example says more than a bad one" {
  good = all_spelled(["", "aa"])
  learned = learn(good, [["a"]], doomed: all_spelled(["aaa"]))
  expect learned.machine.states.map(state => state.next[0]) == [1, 2, 3, 3]
  expect learned.machine.states.map(state => state.is_accepting) == [true, false, true, false]
  expect learned.lower_bound() == 4 and learned.advice is :only_fit
  expect not learned.more_effort_could_help and learned.events_without_good_example.is_empty()
  expect learn(good, all_spelled(["a", "aaa"])).machine.states.size == 2
}

test "if the empty sequence is doomed, nothing is accepted" {
  learned = learn([], [["a"]], doomed: [[]])
  expect learned.machine == Machine.new(["a"], [State { is_accepting: false, next: [0] }])
  expect learned.advice is :only_fit
  expect learned.machine.explain(["a", "a"]) == :doomed(Doom { length: 0, alternatives: [] })
}

test "with no good examples, the start is the dead end, but a rival's needn't be" {
  learned = learn([], [], doomed: [["a"]])
  expect learned.machine.states.size == 1 and learned.minimality == :meets_bound
  expect learned.advice is :ask(suggestion) and suggestion.sequence.is_empty()
  expect learn([], [[]], doomed: [["a"]]).advice is :only_fit
}

test "it learns the rule for files from three doomed examples, and explains logs by it" {
  learned = learn([[], ["open", "close"], ["open", "read", "close"]], [["open"]], doomed: [
    ["read"],
    ["close"],
    ["open", "open"],
  ])

  machine = learned.machine
  expect learned.minimality == :meets_bound and learned.extra_states() == 1
  expect "{machine}" == """
    state  verdict  close  open  read
    0      accept   1      2     1
    1      reject   1      1     1
    2      reject   0      1     2
    """
  expect machine.explain(["open", "read", "close"]) == :accepted
  expect machine.explain(["open", "read"]) == :unfinished(["close"])
  expect machine.explain(["open", "close", "read", "open"])
    == :doomed(Doom { length: 3, alternatives: ["open"] })
  expect machine.explain(["open", "seek", "close"])
    == :doomed(Doom { length: 2, alternatives: ["close", "read"] })
}

test "whatever the effort, nothing that begins with a doomed example is accepted or suggested" (
  seed: u64,
) {
  input = noisy_examples(seed, Size(seed % 20), 5).with_doomed(seed)
  learned = input.learn(each(0, 300, 3000, default_effort))
  expect input.are_fit_by(learned.machine)
  :ask(suggestion) = learned.advice else return
  expect input.are_fit_by(suggestion.rival)
  expect not input.doomed.any(beginning => suggestion.sequence.starts_with(beginning))
}

// ---- Unseen events ----

test "an unseen event leads to the dead end, and is asked about" {
  learned = learn([["a"]], [], doomed: [["b"]], events: ["c", "a", "c"])
  dead_end = State { is_accepting: false, next: [1, 1, 1] }
  expect learned.machine.events == ["a", "b", "c"] and learned.minimality == :meets_bound
  expect learned.machine.states == [State { is_accepting: true, next: [0, 1, 1] }, dead_end]
  expect learned.advice is :ask(suggestion)
    and suggestion.sequence == ["c"]
    and suggestion.rival.events == ["a", "b", "c"]
    and suggestion.rival.states == [State { is_accepting: true, next: [0, 1, 0] }, dead_end]
  expect learn([["a"]], [], doomed: [["b"]], events: ["c"]) == learned
}

test "bad examples can give the dead end for an unseen event" {
  learned = learn([[]], all_spelled(["a", "aa"]), events: ["b"])
  expect learned.minimality == :meets_bound and learned.extra_states() == 0
  expect learned.machine.states
    == [State { is_accepting: true, next: [1, 1] }, State { is_accepting: false, next: [1, 1] }]
  expect learned.advice is :ask(suggestion) and all_spelled(["b", "ab"]).has(suggestion.sequence)
}

test "a log with an unseen event is doomed at that event" {
  machine = learn(
    [[], ["open", "close"], ["open", "read", "close"]],
    [["open"]],
    doomed: [["read"], ["close"], ["open", "open"]],
    events: ["write", "flush"],
  ).machine

  expect machine.states.size == 3 and machine.events == ["close", "flush", "open", "read", "write"]
  expect machine.explain(["open", "write", "close"])
    == :doomed(Doom { length: 2, alternatives: ["close", "read"] })
}

test "a machine that needs an extra state to reject an unseen event isn't called smallest" {
  learned = learn(all_spelled(["", "a"]), [], each(0, default_effort), events: ["b"])
  expect learned.machine.states
    == [State { is_accepting: true, next: [0, 1] }, State { is_accepting: false, next: [1, 1] }]
  expect learned.minimality == :unknown and learned.fewest_possible == 1
  expect learned.extra_states() == 0
  expect learned.advice is :ask(suggestion) and suggestion.sequence == ["b"]
}

test "whatever the effort, an unseen event dooms a log and leaves the bounds alone" (seed: u64) {
  drawn = noisy_examples(seed, Size(seed % 20), 5)
  unlisted = each(drawn, drawn.with_doomed(seed))
  input = Input { ..unlisted, listed: ["z", "", "ab"] }
  for effort in [0, 300, 3000, default_effort] {
    learned = input.learn(effort)
    machine = learned.machine
    expect machine.events == input.events()
    expect machine.fits(input.good, input.bad, input.doomed)
    for sequence in input.good + every_sequence(["a", "b"], 2) {
      expect input.listed.all(event => machine.explain(sequence + [event]) is :doomed(_))
    }

    before = unlisted.learn(effort)
    expect learned.separate_prefixes == before.separate_prefixes
    expect learned.fewest_possible == before.fewest_possible
    expect 0 <= machine.states.size - before.machine.states.size <= 1
    if not input.good.is_empty() { expect learned.extra_states() == 0 }
    if learned.advice is :ask(suggestion) { expect suggestion.rival.events == machine.events }
  }
}

test "a plain search finds no smaller machine that rejects an unseen event" (seed: u64) {
  // The last two need a dead end that none of the first 16 ways of merging has.
  drawn = noisy_examples(seed, Size(seed % 25), 5)
  input = each(drawn, drawn.with_doomed(seed), noisy_examples(9, 6, 5), noisy_examples(483, 6, 5))
  learned = Input { ..input, listed: ["z"] }.learn()
  smaller = learned.machine.states.size - 1
  expect every_draft(Input { ..input, doomed: input.doomed + [["z"]] }, smaller).is_empty()
  expect learned.is_smallest() == every_draft(input, smaller).is_empty()
}

// ---- Rivals and the only fit ----

test "with no examples, it asks about the empty sequence" {
  expect learn([], []).advice is :ask(suggestion) and suggestion.sequence.is_empty()
}

test "with only a list of events, it asks about the empty sequence" {
  learned = learn([], [], events: ["b", "a"])
  expect learned.machine == Machine.new(["a", "b"], [State { is_accepting: false, next: [0, 0] }])
  expect learned.is_smallest() and not learned.more_effort_could_help
  expect learned.advice is :ask(suggestion)
    and suggestion.sequence.is_empty()
    and suggestion.rival.states == [State { is_accepting: true, next: [0, 0] }]
  expect learned.events_without_good_example == ["a", "b"]
}

test "it asks about a transition that no example takes" {
  learned = learn([[], ["open", "close"]], [["open"], ["close"], ["open", "open"]])
  expect learned.machine.states.size == 2 and learned.extra_states() == 1

  // Either event leads to the rejecting state, and "close" sorts first. No example opens there.
  unsure = learn([[], ["open", "close"]], [["open"], ["close"]])
  expect unsure.advice is :ask(suggestion) and suggestion.sequence == ["close", "open"]
}

test "a rival of the machine's own size comes first" {
  learned = learn(
    [[], ["open", "close"], ["open", "read", "close"]],
    [["open"], ["read"], ["open", "open", "close"], ["read", "close"]],
  )

  expect "{learned.machine}" == """
    state  verdict  close  open  read
    0      accept   0      1     2
    1      reject   0      2     1
    2      reject   1      2     2
    """
  expect learned.advice is :ask(suggestion)
    and suggestion.sequence == ["close"]
    and suggestion.rival.states.size == 3
}

test "it asks about a machine with one more state, once no other of its size fits" {
  (good, bad, size, question, rival_accepts) = each(
    (all_spelled(["a"]), all_spelled([]), 1, "", false),
    (all_spelled(["", "aa"]), all_spelled(["a"]), 2, "aaa", true),
    (all_spelled(["", "aaa"]), all_spelled(["a", "aa", "aaaa"]), 3, "aaaaa", true),
  )

  learned = learn(good, bad)
  expect learned.machine.states.size == size and learned.minimality == :meets_bound
  expect learned.advice is :ask(suggestion)
    and suggestion.sequence == spelled(question)
    and suggestion.rival.states.size == size + 1
    and suggestion.rival.accepts(suggestion.sequence) == rival_accepts
}

test "a table with a needless state is no rival" {
  learned = learn(all_spelled(["", "a"]), [])
  expect learned.machine.states.size == 1 and learned.advice is :only_fit
}

test "a machine with two more states is no rival" {
  good = all_spelled(["", "aa"])
  learned = learn(good, all_spelled(["a", "aaa"]))
  expect learned.machine == learn(good, all_spelled(["a"])).machine and learned.advice is :only_fit
  expect learn(good, all_spelled(["a", "aaa", "aaaa"])).machine.states.size == 4
}

test "a machine is the only fit just when trying every table finds no other" (seed: u64) {
  input = each(tiny_examples(seed), tiny_examples(seed).with_doomed(seed))
  best = input.learn()
  size = best.machine.states.size
  if size > 3 { return }  // There would be a million tables to try.

  has_rival = has_rival_table(input, best.machine, size)
  expect if has_rival { best.extra_states() == 0 } else { best.rules_out_its_size() }
  if not has_rival and size < 3 {
    expect (best.advice is :ask(_)) == has_rival_table(input, best.machine, size + 1)
  }

  for effort in 0..3000 by 100 {
    learned = input.learn(effort)
    if learned.rules_out_its_size() {
      expect learned.is_smallest() and not has_rival
    } else {
      expect learned.extra_states() == 0 or learned.advice is :none_found
    }
  }
}

// ---- Rivals with an unseen event ----

test "an unseen event gives the only fit a rival, and a seen one doesn't" {
  (good, bad, doomed) = (all_spelled(["", "aa"]), all_spelled(["a"]), all_spelled(["aaa"]))
  learned = learn(good, bad, doomed: doomed, events: ["b"])
  expect learned.machine.states.size == 4 and learned.minimality == :meets_bound
  expect labeled_by(learned.machine, every_sequence(["a", "b"], 8)).good == good
  expect learned.extra_states() == 0
  expect learned.advice is :ask(suggestion) and suggestion.sequence.has("b")

  seen = learn(good, bad, doomed: doomed, events: ["a"])
  expect seen.machine.events == ["a"] and seen.advice is :only_fit
  expect seen == learn(good, bad, doomed: doomed)
}

test "it takes effort to call a table the only fit, and an unseen event gives it a rival" {
  input = Input { good: [["a"]], bad: [[]], doomed: [["a", "a"]] }
  learned = input.learn()
  expect learned.machine.states.size == 3 and learned.minimality == :meets_bound
  expect labeled_by(learned.machine, every_sequence(["a"], 6)).good == input.good
  expect learned.advice is :only_fit and not learned.more_effort_could_help

  hurried = input.learn(effort: 0)
  expect hurried.machine == learned.machine and not hurried.is_smallest()
  expect hurried.advice is :none_found and hurried.more_effort_could_help

  listed = Input { ..input, listed: ["b"] }.learn()
  expect listed.machine.states.size == 3 and listed.minimality == :meets_bound
  expect listed.advice is :ask(suggestion)
    and suggestion.sequence == ["b"]
    and suggestion.rival.states.size == 3
}

test "if the empty sequence is doomed, there's nothing to ask about an unseen event" {
  learned = learn([], [], doomed: [[]], events: ["a"])
  expect learned.machine == Machine.new(["a"], [State { is_accepting: false, next: [0] }])
  expect learned.advice is :only_fit
}

test "a machine that accepts nothing has a rival whose extra state only an unseen event reaches" {
  learned = learn([], each(all_spelled([""]), all_spelled(["", "b", "bb"])), events: ["a"])
  expect learned.machine.states.size == 1 and learned.extra_states() == 1
  expect learned.advice is :ask(suggestion) and suggestion.sequence == ["a"]

  // A start that rejects, a dead end and a state that accepts are two more than the machine has.
  expect learn([], [[]], doomed: [["b"]], events: ["a"]).advice is :only_fit
}

// Each run of up to two a's gets any label or none.
test "with an unseen event, the advice is what trying every table gives" {
  var input = Input { listed: ["b"] }
  for sequence in every_sequence(["a"], 2) {
    match each("none", "good", "bad", "doomed") {
      "good" if input.doomed.is_empty() => input.good.push(sequence)
      "good" => return
      "bad" => input.bad.push(sequence)
      "doomed" => input.doomed.push(sequence)
      else => {}
    }
  }

  learned = input.learn()
  size = learned.machine.states.size
  if has_rival_table(input, learned.machine, size) {
    expect learned.extra_states() == 0
  } else if has_rival_table(input, learned.machine, size + 1) {
    expect learned.extra_states() == 1
  } else {
    expect learned.advice is :only_fit
  }
}

// ---- The smallest size and the rivals, against a plain search ----

// These need up to a dozen states.
test "the smallest size and the only fit are those that a plain search finds" (seed: u64) {
  expect_the_plain_answer(noisy_examples(seed, 35 + Size(seed % 26), 6))
}

test "a larger rival is found just when a plain search finds one" (seed: u64) {
  expect_the_plain_answer(examples_with_only_fit(seed, :verdicts).0)
}

test "with doomed examples, the smallest size and the rivals are those of a plain search" (
  seed: u64,
) {
  expect_the_plain_answer(noisy_examples(seed, Size(seed % 50), 6).with_doomed(seed))
  expect_the_plain_answer(examples_with_only_fit(seed, :explanations).0)
}

// A missed machine seldom changes the answer, so these were picked from 40,000 seeds. A search that
// tried only five merges for each node got them wrong.
test "a rival or a smaller machine is found, even if it takes an unlikely merge" {
  has_rival = noisy_examples(16_931, 40, 9)
  expect has_rival.learn().extra_states() == 0
  expect_the_plain_answer(has_rival)

  needs_seven = noisy_examples(23_816, 35, 9)
  expect needs_seven.learn().machine.states.size == 7
  expect_the_plain_answer(needs_seven)
}

// ---- Which sequence is suggested ----

test "a suggestion is chosen among 16 ways of merging, with 8 ways of filling in each" {
  // Counting to 19 takes 20 states. "b" may lead to any of them, and most moves are left blank.
  good = all_spelled(["a".repeat(19), "bc"])
  bad = List.filled_by(19, length => List<Text>.filled(length, "a"))
  expect every_draft(Input { good, bad }, 20).size == 20
  expect learn(good, bad).advice is :ask(suggestion)
    and suggestion.accepted_by + suggestion.rejected_by == 128
}

test "a larger rival is chosen among at most 127 of them and the machine" {
  // "a" adds 1, "b" adds 2 and so on, and a multiple of 8 is good. All but "a" occur at most once
  // in an example, so a new state can have blanks, and many transitions can lead to it.
  var input = Input {}
  for at, event in ["a", "b", "c", "d", "e", "f", "g"] {
    for before in 0..8 {
      for after in 0..=8 {
        word = "a".repeat(before) + event + "a".repeat(after)
        input.add(spelled(word), (before + at + 1 + after) % 8 == 0)
      }
    }
  }

  learned = input.learn()
  expect learned.machine.states.size == 8 and learned.extra_states() == 1
  expect learned.advice is :ask(suggestion)
    and suggestion.accepted_by + suggestion.rejected_by == 128
}

test "with up to 16 ways of merging, no rival's sequence splits them all better" (seed: u64) {
  input = each(noisy_examples(seed, Size(seed % 30), 5), examples_with_only_fit(seed, :verdicts).0)
  learned = input.learn()
  :ask(suggestion) = learned.advice else return
  is_larger = learned.extra_states() == 1
  drafts = if is_larger {
    every_rival_draft(input, learned.machine)
  } else {
    every_draft(input, learned.machine.states.size)
  }

  if drafts.size > 16 { return }  // Which of them are used is up to the search.

  var candidates: List<Machine> = if is_larger { [learned.machine] } else { [] }
  for draft in drafts {
    for variant in 0..8 {
      other = draft.complete(input.events(), variant)
      if is_larger and shortest_disagreement(learned.machine, other) is none { continue }
      candidates.push_unique(other)
    }
  }

  if candidates.size > 128 { return }  // So is which larger rival is left out.

  chosen = suggestion.sequence
  expect candidates.has(suggestion.rival)
  expect suggestion.accepted_by == candidates.count(candidate => candidate.accepts(chosen))
  expect suggestion.rejected_by == candidates.count(candidate => not candidate.accepts(chosen))
  for rival in candidates {
    other = shortest_disagreement(learned.machine, rival) else continue
    gain = ruled_out_by(other, candidates) - ruled_out_by(chosen, candidates)
    expect gain < 0 or (gain == 0 and other.size >= chosen.size)
  }
}

// ---- Effort, and whether more could help ----

test "effort shrinks the machine even where it can't show that it's smallest" {
  input = sparse_examples(1, 40, 200)
  learned = input.learn(effort: 1_000_000)
  expect not learned.is_smallest()
  expect learned.machine.states.size < input.learn(effort: 0).machine.states.size
}

// A worse search still gives true answers, so no proof would notice one. These are the results that
// it reached when this was written. Tighten them if it gets better.
test "the same effort gets as far as it used to" {
  (seed, size, count, effort, bound, fewest, states) = each(
    (1, 40, 200, 100_000, 11, 14, 22),
    (1, 40, 200, 3_000_000, 12, 17, 20),
    (2, 40, 200, 1_000_000, 10, 15, 18),
    (2, 40, 200, 3_000_000, 10, 16, 17),
    (4, 16, 100, 1_000_000, 6, 10, 10),
    (5, 30, 600, 1_000_000, 16, 22, 25),
  )

  learned = sparse_examples(u64(seed), size, count).learn(effort)
  expect learned.lower_bound() >= bound and learned.fewest_possible >= fewest
  expect learned.machine.states.size <= states
}

test "if the effort runs out before a larger rival is found, it's the only fit, but more could help" {
  good = all_spelled(["", "aaa"])
  bad = all_spelled(["a", "aa", "aaaa"])
  var stages = List<Text>()
  for effort in 0..1000 {
    learned = learn(good, bad, effort)
    expect learned.more_effort_could_help == (learned.advice is not :ask(_))
    stages.push(match learned.advice {
      :none_found => "none found"
      :only_fit => "only fit"
      :ask(suggestion) => "a rival of {suggestion.rival.states.size}"
    })
  }

  stages.dedup()
  expect stages == ["none found", "only fit", "a rival of 4"]
}

test "more effort can't help a machine that has to have an added dead end" {
  learned = learn([["a"]], [], events: ["b"])
  expect learned.machine.states.size == 2 and not learned.is_smallest()
  expect not learned.more_effort_could_help and learned.events_without_good_example == ["b"]
}

test "more effort can't help where accepting anything would take two more states" {
  listed: List<Text> = ["ship", "pay", "create", "cancel", "pay"]
  learned = learn([], [[]], doomed: [["add"]], events: listed)
  expect learned.machine.states == [State { is_accepting: false, next: [0, 0, 0, 0, 0] }]
  expect learned.advice is :only_fit and not learned.more_effort_could_help
}

test "once more effort can't help, none does, and with enough it can't" (seed: u64) {
  drawn = noisy_examples(seed, Size(seed % 16), 5)
  unlisted = each(
    drawn,
    drawn.with_doomed(seed),
    Input { ..drawn.with_doomed(seed), good: [] },
    examples_with_only_fit(seed, :verdicts).0,
    examples_with_only_fit(seed, :explanations).0,
  )

  listed: List<Text> = if seed % 3 == 0 { ["z"] } else { [] }
  expect_no_gain_once_told_so(Input { ..unlisted, listed })
}

test "more effort could help while the search for a dead end has been cut short" {
  // These need a dead end that none of the first 16 ways of merging has.
  expect_no_gain_once_told_so(Input { ..noisy_examples(each(9, 483), 6, 5), listed: ["z"] })
}

// ---- Events without a good example ----

test "with no good example, each event lacks one, and is given once" {
  input = Input { bad: [[]], doomed: [["add"]], listed: ["ship", "pay", "create", "cancel", "pay"] }

  expect input.learn(each(0, default_effort)).events_without_good_example
    == ["add", "cancel", "create", "pay", "ship"]
}

test "only a good example takes an event off the list, and what follows a doomed one counts" {
  learned = learn([["c"]], [["c", "d"]], doomed: [["b"], ["b", "e"]], events: ["c", "a"])
  expect learned.events_without_good_example == ["a", "b", "d", "e"]
}

test "the machine can accept an event that lacks a good example" {
  learned = learn(all_spelled(["", "aa"]), all_spelled(["a", "ab"]))
  expect learned.machine.states
    == [State { is_accepting: true, next: [1, 0] }, State { is_accepting: false, next: [0, 1] }]
  expect learned.machine.accepts(["b"]) and learned.events_without_good_example == ["b"]
  expect learned.advice is :ask(suggestion)
    and suggestion.sequence == ["b"]
    and (suggestion.accepted_by, suggestion.rejected_by) == (1, 1)
}

// ---- Answering the suggestions ----

test "answering the suggestions leaves one machine" (seed: u64) {
  var rng = random.new(seed)
  hidden = random_machine(edit rng, ["a", "b"], 4)
  var known =
    labeled_by(hidden, List.filled_by(8, _ => random_sequence(edit rng, hidden.events, 5)))
  expect known.answer_every_question(hidden, :verdicts, 60).advice is :only_fit
}

test "answering the suggestions never leaves a machine that's one state short" (seed: u64) {
  var rng = random.new(seed)
  hidden = random_machine(edit rng, ["a", "b"], 4)
  var known = labeled_by(hidden, every_sequence(hidden.events, 1))
  learned = known.answer_every_question(hidden, :verdicts, 200)
  expect learned.advice is :only_fit
  if shortest_disagreement(learned.machine, hidden) is not none {
    expect learned.machine.states.size <= 2
  }
}

test "saying where each suggestion went wrong never leaves a machine that's one state short" (
  seed: u64,
) {
  var rng = random.new(seed), known = Input {}
  hidden = random_protocol(edit rng, ["a", "b"], 5)
  for sequence in every_sequence(hidden.events, 1) {
    known.add_answer(sequence, hidden, :explanations)
  }

  learned = known.answer_every_question(hidden, :explanations, 200)
  expect learned.advice is :only_fit
  if shortest_disagreement(learned.machine, hidden) is not none {
    expect learned.machine.states.size <= 3
  }
}

test "answering the suggestions finds the rule for orders, even from no bad examples" {
  bad: List<Sequence> = [
    ["create"],
    ["pay", "ship"],
    ["create", "pay"],
    ["create", "pay", "cancel"],
  ]
  var known = each(Input { good: good_orders, bad }, Input { good: good_orders })
  learned = known.answer_every_question(order_rule(), :verdicts, 999)
  expect learned.advice is :only_fit and learned.machine.states.size == 5
  expect shortest_disagreement(learned.machine, order_rule()) is none
}

test "saying where each suggestion went wrong finds the rule for orders in under 50 questions" {
  var known = Input { good: good_orders }
  learned = known.answer_every_question(order_rule(), :explanations, 49)
  expect learned.advice is :only_fit and learned.machine.states.size == 5
  expect shortest_disagreement(learned.machine, order_rule()) is none
}

test "listing the events finds the rule for orders, though no example has \"add\"" {
  start = Input { good: [["create", "cancel"], ["create", "pay", "ship"]], doomed: [["pay"]] }
  var known = Input { ..start, listed: order_rule().events }
  learned = known.answer_every_question(order_rule(), :explanations, 49)
  expect learned.advice is :only_fit and learned.machine.states.size == 5
  expect shortest_disagreement(learned.machine, order_rule()) is none

  known = copy start
  unlisted = known.answer_every_question(order_rule(), :explanations, 49)
  expect unlisted.advice is :only_fit and not unlisted.machine.accepts(["create", "add", "cancel"])
}

test "from one good example, the questions end only when each listed event has come up" (
  seed: u64,
) {
  var rng = random.new(seed)
  hidden = random_protocol(edit rng, ["a", "b", "c"], 4)
  shortest: Sequence = match hidden.explain([]) {
    :accepted => []
    :unfinished(ending) => ending
    :doomed(_) => return
  }

  var known = Input { good: [shortest], listed: hidden.events }
  expect known.answer_every_question(hidden, :explanations, 200).advice is :only_fit
  expect Input { ..known, listed: [] }.events() == hidden.events
}

test "when the questions end too soon, a valid log with the missing events finds the rule" {
  rule = packing_rule()
  var known = Input { good: [["create", "cancel"]], listed: rule.events }
  early = known.answer_every_question(rule, :explanations, 49)
  expect early.advice is :only_fit and early.machine.states.size == 4
  expect early.events_without_good_example == ["pack", "pay", "ship"]

  known.good.push(["create", "pay", "pack", "ship"])
  learned = known.answer_every_question(rule, :explanations, 99)
  expect learned.machine.states.size == 6 and shortest_disagreement(learned.machine, rule) is none
  expect learned.events_without_good_example.is_empty()
}
