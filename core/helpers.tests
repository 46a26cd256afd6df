import ./automaton { Sequence }

// Each letter is an event.
pub fn spelled(word: Str) -> Sequence { word.char_list().map(letter => "{letter}") }

pub fn all_spelled(words: [Str]) -> List<Sequence> { words.map(word => spelled(word)) }

// With so few events, generated examples often share a prefix or an ending.
pub type Letter = a | b | c

pub data Examples { good: List<Sequence> = [], bad: List<Sequence> = [] }

// A sequence keeps the first label that it's given.
pub fn Examples.add(edit self, sequence: Sequence, is_good: Bool) {
  if is_good and not @bad.has(sequence) { @good.push(sequence) }
  if not is_good and not @good.has(sequence) { @bad.push(sequence) }
}

pub fn examples_of(drawn: [(List<Letter>, Bool)]) -> Examples {
  var examples = Examples {}
  for (letters, is_good) in drawn { examples.add(letters.map(letter => "{letter}"), is_good) }
  examples
}
