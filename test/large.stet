// Learns from large inputs of several shapes.

import machines { Doom, Learned, Machine, Sequence, State }
import random

fn hidden_machine(size: Size, event_count: Size) -> Machine {
  var rng = random.new(1)
  states = List.filled_by(size, at => {
    State { is_accepting: at % 2 == 0, next: List.filled_by(event_count, _ => rng.below(size)) }
  })

  Machine.new(List.filled_by(event_count, number => "event {number}"), states)
}

fn learn_from(hidden: Machine, count: Size, max_length: Size, listed: [Text] = []) -> Learned {
  var rng = random.new(2), good = List<Sequence>(), bad = List<Sequence>()
  events = hidden.events
  for _ in 0..count {
    sequence: Sequence =
      List.filled_by(rng.between(0, max_length), _ => events[rng.below(events.size)])
    if hidden.accepts(sequence) { good.push(sequence) } else { bad.push(sequence) }
  }

  machines.learn(good, bad, events: listed)
}

// Only the last of the states accepts, and "tick" leads from each one to the next.
fn explain_long_logs() {
  size = 1_000_000
  states = List.filled_by(size + 1, at => {
    State { is_accepting: at == size, next: [at, min(at + 1, size)] }
  })

  counter = Machine.new(["wait", "tick"], states)
  ticks = List<Text>.filled(size, "tick")
  doom = Doom { length: size + 1, alternatives: counter.events }
  if counter.explain(ticks) != :accepted
      or counter.explain([]) != :unfinished(ticks)
      or counter.explain(ticks + ["crash", "tick"]) != :doomed(doom) {
    panic("a long log or a long ending should be explained")
  }
}

// Each log of a protocol is labeled by how that explains it. Its last state is a dead end.
fn learn_from_doomed_logs() {
  var states = copy hidden_machine(20, 10).states
  states[19] = State { is_accepting: false, next: List.filled(10, 19) }
  hidden = Machine.new(hidden_machine(20, 10).events, states)
  var rng = random.new(2)
  var good = List<Sequence>()
  var bad = List<Sequence>()
  var doomed = List<Sequence>()
  for _ in 0..200_000 {
    log: Sequence = List.filled_by(rng.between(0, 10), _ => hidden.events[rng.below(10)])
    match hidden.explain(log) {
      :accepted => good.push(log)
      :unfinished(_) => bad.push(log)
      :doomed(doom) => doomed.push(log[..doom.length])
    }
  }

  learned = machines.learn(good, bad, doomed: doomed)
  if not learned.is_smallest()
      or machines.shortest_disagreement(learned.machine, hidden) is not none {
    panic("many explained logs should give back the protocol")
  }
}

fn learn_from_long_doomed_logs() {
  ticks = List<Text>.filled(1_000_000, "tick")
  learned = machines.learn([ticks], [], doomed: [ticks + ["crash"]])
  if learned.machine.states.size != 2 { panic("a crash should lead to a dead end") }

  _ = machines.learn([ticks + ["tick"]], [], doomed: [ticks]) catch e {
    if e.doomed_conflicts.size == 1 { return }
    panic("the conflict should be listed once")
  }

  panic("a good log began with a doomed one")
}

fn learn_with_unseen_events() {
  // This machine has no dead end, so the learned one needs another state.
  hidden = hidden_machine(20, 10)
  unseen = List.filled_by(10_000, number => "unseen {number}")
  learned = learn_from(hidden, 200_000, 10, unseen + hidden.events)
  if learned.machine.events.size != 10_010
      or learned.machine.states.size != 21
      or machines.shortest_disagreement(learned.machine, hidden) is not none {
    panic("each unseen event should have a column that leads to the dead end")
  }

  if not (learned.advice is :ask(suggestion)
      and suggestion.sequence.any(event => unseen.has(event))) {
    panic("only the unseen events are left to ask about")
  }
}

fn main() {
  explain_long_logs()
  learn_from_doomed_logs()
  learn_from_long_doomed_logs()
  learn_with_unseen_events()

  hidden = hidden_machine(20, 10)
  many = learn_from(hidden, 200_000, 10)
  if not many.is_smallest() or machines.shortest_disagreement(many.machine, hidden) is not none {
    panic("many examples should give back the hidden machine")
  }

  // A tenth of the default effort isn't enough for this one.
  few = learn_from(hidden_machine(20, 2), 200, 14)
  if not few.is_smallest() {
    panic("the default effort should rule out the smaller sizes")
  }

  ticks = List<Text>.filled(1_000_000, "tick")
  long = machines.learn([ticks], [ticks + ["tick"]])
  if long.machine.states.size != 2 { panic("two states tell an even run from an odd one") }
  if not (long.advice is :ask(suggestion) and suggestion.rival.states.size == 3) {
    panic("a third state could treat the empty sequence differently")
  }

  wide = learn_from(hidden_machine(5, 1000), 10_000, 10)
  if wide.machine.events.size != 1000 { panic("each event should have a column") }

  // So large a machine labels the examples as if at random, and the effort has to end the search.
  noise = learn_from(hidden_machine(100_000, 2), 20_000, 30)
  if noise.is_smallest() { panic("no search could have ruled out the smaller sizes") }
}
