import ./automaton { Sequence }

// Each letter is an event.
pub fn spelled(word: Str) -> Sequence { word.char_list().map(letter => "{letter}") }

pub fn all_spelled(words: [Str]) -> List<Sequence> { words.map(word => spelled(word)) }
