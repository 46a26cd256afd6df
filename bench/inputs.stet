// Draws the inputs that README.md gives times for. The scripts in test/ use some of them too.

import machines { Learned, Machine, Sequence, State }
import random

pub data Input {
  good: List<Sequence> = [],
  bad: List<Sequence> = [],
  doomed: List<Sequence> = [],
  listed: List<Text> = [],
}

pub fn Input.learn(self, effort: Size = machines.default_effort) -> Learned {
  machines.learn(@good, @bad, effort, @doomed, @listed)
}

pub fn numbered(name: Str, count: Size) -> List<Text> {
  List.filled_by(count, number => "{name}{number}")
}

pub fn random_log(edit rng: random.Rng, events: [Text], length: Size) -> Sequence {
  List.filled_by(length, _ => events[rng.below(events.size)])
}

type Phase = new | connected | in_transaction | closed

fn Phase.after(self, event: Str) -> Phase? {
  match (self, event) {
    (:new, "connect") | (:in_transaction, "commit" | "rollback") => :connected
    (:connected, "begin") => :in_transaction
    (:connected, "close") => :closed
    (:connected | :in_transaction, _) if event.starts_with("query") => self
    (:in_transaction, _) if event.starts_with("update") => self
    else => none
  }
}

// Each event is drawn evenly among those that are allowed, but "close" waits for that many events.
fn database_session(edit rng: random.Rng, events: [Text], min_length: Size) -> Sequence {
  var log: Sequence = [], phase = Phase.new
  while phase != :closed {
    event = events[rng.below(events.size)]
    if event == "close" and log.size < min_length { continue }
    phase = phase.after(event) else continue
    log.push(event)
  }

  log
}

// Logs of a rule with 5 states and 305 events. For every ten good ones, there's a bad one that was
// cut short, and a doomed one that ends with a wrong step.
pub fn database_logs(count: Size, seed: u64 = 1) -> Input {
  var rng = random.new(seed), input = Input {}
  events = numbered("query", 150)
    + numbered("update", 150)
    + ["connect", "begin", "commit", "rollback", "close"]
  for _ in 0..count {
    input.good.push(database_session(edit rng, events, rng.between(50, 100)))
  }

  for at in 0..count / 5 {
    var log = database_session(edit rng, events, 100), phase = Phase.new
    log.truncate(rng.below(log.size))
    if at % 2 == 0 {
      input.bad.push(log)
      continue
    }

    for event in log {
      phase = phase.after(event) else panic("the session was valid")
    }

    wrong = events.filter(event => phase.after(event) is none)
    input.doomed.push(log + random_log(edit rng, wrong, 1))
  }

  input
}

// Each transition is drawn evenly among the states.
pub fn drawn_machine(size: Size, events: [Text], is_accepting: fn(Size) -> Bool) -> Machine {
  var rng = random.new(1)
  states = List.filled_by(size, at => {
    State {
      is_accepting: is_accepting(at),
      next: List.filled_by(events.size, _ => rng.below(size)),
    }
  })

  Machine.new(events, states)
}

// The first half of its states accept, rounded down.
pub fn drawn_rule(size: Size, event_count: Size) -> Machine {
  drawn_machine(size, numbered("event", event_count), state => state < size / 2)
}

// Each length and each event is drawn evenly. To be balanced, half of the logs are good.
pub fn logs_of(
  rule: Machine,
  count: Size,
  min_length: Size,
  max_length: Size,
  is_balanced: Bool = true,
) -> Input {
  var rng = random.new(2), input = Input {}
  while input.good.size + input.bad.size < count {
    log = random_log(edit rng, rule.events, rng.between(min_length, max_length))
    edit kind = if rule.accepts(log) { input.good } else { input.bad }
    if not is_balanced or 2 * kind.size < count { kind.push(log) }
  }

  input
}

pub fn repeated(round: [Text], count: Size) -> Sequence {
  List.filled_by(count * round.size, at => round[at % round.size])
}

// A good log opens and closes a file that many times, and a doomed one opens it twice, halfway.
pub fn file_loop(count: Size) -> Input {
  round: Sequence = ["open", "close"]
  Input { good: [repeated(round, count)], doomed: [repeated(round, count / 2) + ["open", "open"]] }
}

pub fn repeat_limit(limit: Size) -> Input {
  Input { good: [repeated(["a"], limit)], doomed: [repeated(["a"], limit + 1)] }
}

// Only good logs, so one state that accepts everything fits.
pub fn login_logs(count: Size) -> Input {
  var rng = random.new(1)
  operations = numbered("op", 300)
  good = List.filled_by(count, _ => ["login"] + random_log(edit rng, operations, 100) + ["logout"])
  Input { good, listed: operations + ["login", "logout"] }
}

// A good log of ten kinds of event, and a bad one that differs only in the middle.
pub fn twin_logs(length: Size) -> Input {
  var rng = random.new(1)
  good = random_log(edit rng, numbered("event", 10), length)
  var bad = good
  bad[length / 2] = if good[length / 2] == "event0" { "event1" } else { "event0" }
  Input { good: [good], bad: [bad] }
}

// Each log is an event of its own, and half of them are good.
pub fn lone_events(count: Size) -> Input {
  logs: List<Sequence> = numbered("event", count).map(event => [event])
  Input { good: logs[..count / 2], bad: logs[count / 2..] }
}
