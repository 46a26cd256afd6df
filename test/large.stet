// Learns from large inputs of several shapes.

import machines { Doom, Learned, Machine, State }
import random
import ../bench/inputs { Input, drawn_machine, logs_of, numbered, random_log }

// Every other state accepts.
fn hidden_machine(size: Size, event_count: Size) -> Machine {
  drawn_machine(size, numbered("event ", event_count), state => state % 2 == 0)
}

fn learn_from(hidden: Machine, count: Size, max_length: Size, listed: [Text] = []) -> Learned {
  Input { ..logs_of(hidden, count, 0, max_length, is_balanced: false), listed }.learn()
}

// Only the last of the states accepts, and "tick" leads from each one to the next.
fn explain_long_logs() {
  size = 1_000_000
  states = List.filled_by(size + 1, at => {
    State { is_accepting: at == size, next: [at, min(at + 1, size)] }
  })

  counter = Machine.new(["wait", "tick"], states)
  ticks = List<Text>.filled(size, "tick")
  doom = Doom { length: size + 1, alternatives: counter.events }
  if counter.explain(ticks) != :accepted
      or counter.explain([]) != :unfinished(ticks)
      or counter.explain(ticks + ["crash", "tick"]) != :doomed(doom) {
    panic("a long log or a long ending should be explained")
  }
}

// Each log of a protocol is labeled by how that explains it. Its last state is a dead end.
fn learn_from_doomed_logs() {
  var states = copy hidden_machine(20, 10).states
  states[19] = State { is_accepting: false, next: List.filled(10, 19) }
  hidden = Machine.new(hidden_machine(20, 10).events, states)
  var rng = random.new(2), input = Input {}
  for _ in 0..200_000 {
    log = random_log(edit rng, hidden.events, rng.between(0, 10))
    match hidden.explain(log) {
      :accepted => input.good.push(log)
      :unfinished(_) => input.bad.push(log)
      :doomed(doom) => input.doomed.push(log[..doom.length])
    }
  }

  learned = input.learn()
  if not learned.is_smallest()
      or machines.shortest_disagreement(learned.machine, hidden) is not none {
    panic("many explained logs should give back the protocol")
  }
}

fn learn_from_long_doomed_logs() {
  ticks = List<Text>.filled(1_000_000, "tick")
  learned = machines.learn([ticks], [], doomed: [ticks + ["crash"]])
  if learned.machine.states.size != 2 { panic("a crash should lead to a dead end") }

  _ = machines.learn([ticks + ["tick"]], [], doomed: [ticks]) catch e {
    if e.doomed_conflicts.size == 1 { return }
    panic("the conflict should be listed once")
  }

  panic("a good log began with a doomed one")
}

fn learn_with_unseen_events() {
  // This machine has no dead end, so the learned one needs another state.
  hidden = hidden_machine(20, 10)
  unseen = numbered("unseen ", 10_000)
  learned = learn_from(hidden, 200_000, 10, unseen + hidden.events)
  if learned.machine.events.size != 10_010
      or learned.machine.states.size != 21
      or machines.shortest_disagreement(learned.machine, hidden) is not none {
    panic("each unseen event should have a column that leads to the dead end")
  }

  if not (learned.advice is :ask(suggestion)
      and suggestion.sequence.any(event => unseen.has(event))) {
    panic("only the unseen events are left to ask about")
  }
}

fn main() {
  explain_long_logs()
  learn_from_doomed_logs()
  learn_from_long_doomed_logs()
  learn_with_unseen_events()

  hidden = hidden_machine(20, 10)
  many = learn_from(hidden, 200_000, 10)
  if not many.is_smallest() or machines.shortest_disagreement(many.machine, hidden) is not none {
    panic("many examples should give back the hidden machine")
  }

  // A tenth of the default effort isn't enough for this one.
  few = learn_from(hidden_machine(20, 2), 200, 14)
  if not few.is_smallest() {
    panic("the default effort should rule out the smaller sizes")
  }

  ticks = List<Text>.filled(1_000_000, "tick")
  long = machines.learn([ticks], [ticks + ["tick"]])
  if long.machine.states.size != 2 { panic("two states tell an even run from an odd one") }
  if not (long.advice is :ask(suggestion) and suggestion.rival.states.size == 3) {
    panic("a third state could treat the empty sequence differently")
  }

  wide = learn_from(hidden_machine(5, 1000), 10_000, 10)
  if wide.machine.events.size != 1000 { panic("each event should have a column") }

  // So large a machine labels the examples as if at random, and the effort has to end the search.
  noise = learn_from(hidden_machine(100_000, 2), 20_000, 30)
  if noise.is_smallest() { panic("no search could have ruled out the smaller sizes") }
}
