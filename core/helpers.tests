import random
import ./automaton { Machine, Sequence, State }
import ./examples { Examples }
import ./prefix_tree { PrefixTree }

// Each letter is an event.
pub fn spelled(word: Str) -> Sequence { word.char_list().map(letter => "{letter}") }

pub fn all_spelled(words: [Str]) -> List<Sequence> { words.map(word => spelled(word)) }

// With so few events, generated examples often share a prefix or an ending.
pub type Letter = a | b | c

// All that a caller gives `learn`, apart from the effort.
pub data Input {
  good: List<Sequence> = [],
  bad: List<Sequence> = [],
  doomed: List<Sequence> = [],
  listed: List<Text> = [],
}

pub fn Input.examples(self) -> Examples { Examples { good: @good, bad: @bad, doomed: @doomed } }

pub fn Input.tree(self) -> PrefixTree { PrefixTree.new(@examples()) }

// A sequence keeps the first label that it's given.
pub fn Input.add(edit self, sequence: Sequence, is_good: Bool) {
  if is_good and not @bad.has(sequence) { @good.push(sequence) }
  if not is_good and not @good.has(sequence) { @bad.push(sequence) }
}

pub fn Input.events(self) -> List<Text> {
  Set.of((@good + @bad + @doomed).flat_map(sequence => sequence) + @listed).keys().sorted()
}

// It tries each ending of a doomed example. A shortest one that's accepted visits no state twice.
pub fn Input.are_fit_by(self, machine: Machine) -> Bool {
  machine.fits(@good, @bad) and @doomed.all(beginning => {
    every_sequence(machine.events, machine.states.size - 1)
      .all(ending => not machine.accepts(beginning + ending))
  })
}

// Dooms up to three short sequences, and drops the good examples that begin with them.
pub fn Input.with_doomed(take self, seed: u64) -> Input {
  var rng = random.new(~seed)
  for _ in 0..rng.between(1, 3) {
    length = if rng.chance(0.02) { 0 } else { rng.between(1, 4) }
    beginning = random_sequence(edit rng, ["a", "b"], length)
    @good.retain(sequence => not sequence.starts_with(beginning))
    @doomed.push(beginning)
  }

  self
}

// What a rule says of a sequence: just whether it's good or bad, or also where it's doomed.
pub type Answers = verdicts | explanations

pub fn Input.add_answer(edit self, sequence: Sequence, rule: Machine, answers: Answers) {
  if answers == :verdicts { return @add(sequence, rule.accepts(sequence)) }
  match rule.explain(sequence) {
    :accepted => @good.push(sequence)
    :unfinished(_) => @bad.push(sequence)
    :doomed(doom) => @doomed.push(sequence[..doom.length])
  }
}

pub fn examples_of(drawn: [(List<Letter>, Bool)]) -> Input {
  var input = Input {}
  for (letters, is_good) in drawn { input.add(letters.map(letter => "{letter}"), is_good) }
  input
}

// The plain model of the search: it tries every table of that size, and keeps those that fit.
pub fn every_fitting_machine(input: Input, size: Size) -> List<Machine> {
  events = input.events()
  var fitting = List<Machine>()
  for code in 0..(2 * size.pow(events.size)).pow(size) {
    var digits = code, states = List<State>()
    for _ in 0..size {
      next = List<Size>.filled_by(events.size, _ => pop_digit(edit digits, size))
      states.push(State { is_accepting: pop_digit(edit digits, 2) == 1, next })
    }

    machine = Machine.new(events, states)
    if input.are_fit_by(machine) { fitting.push(machine) }
  }

  fitting
}

fn pop_digit(edit digits: Int, base: Int) -> Size {
  digit = digits % base
  digits /= base
  digit
}

pub fn random_machine(edit rng: random.Rng, events: [Text], size: Size) -> Machine {
  states = List.filled_by(size, _ => {
    next = List<Size>.filled_by(events.size, _ => rng.below(size))
    State { is_accepting: rng.chance(0.5), next }
  })

  Machine.new(events, states)
}

// Its last state is a dead end.
pub fn random_protocol(edit rng: random.Rng, events: [Text], size: Size) -> Machine {
  var states = copy random_machine(edit rng, events, size).states
  states[size - 1] = State { is_accepting: false, next: List.filled(events.size, size - 1) }
  Machine.new(events, states)
}

// The shortest come first.
pub fn every_sequence(events: [Text], max_length: Size) -> List<Sequence> {
  var sequences: List<Sequence> = [[]], at = 0
  while at < sequences.size and sequences[at].size < max_length {
    for event in events { sequences.push(sequences[at] + [event]) }
    at += 1
  }

  sequences
}

// Short sequences of two events, for which it's quick to try every machine.
pub fn tiny_examples(seed: u64) -> Input {
  var rng = random.new(seed), input = Input {}
  for _ in 0..rng.below(14) {
    input.add(random_sequence(edit rng, ["a", "b"], rng.below(6)), rng.chance(0.5))
  }

  input
}

// Labels that follow no rule, so that few examples need many states.
pub fn noisy_examples(seed: u64, count: Size, max_length: Size) -> Input {
  var rng = random.new(seed), input = Input {}
  for _ in 0..count {
    input.add(random_sequence(edit rng, ["a", "b"], rng.below(max_length + 1)), rng.chance(0.5))
  }

  input
}

pub fn random_sequence(edit rng: random.Rng, events: [Text], length: Size) -> Sequence {
  List.filled_by(length, _ => events[rng.below(events.size)])
}

pub fn labeled_by(machine: Machine, sequences: [Sequence]) -> Input {
  Input {
    good: sequences.filter(sequence => machine.accepts(sequence)),
    bad: sequences.filter(sequence => not machine.accepts(sequence)),
  }
}
