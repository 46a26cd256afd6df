// Searches for a small finite automaton that accepts good example sequences and rejects bad ones.

pub module

import ./core/automaton

pub type Sequence = automaton.Sequence
pub type Machine = automaton.Machine
pub type State = automaton.State
pub type InvalidTable = automaton.InvalidTable
