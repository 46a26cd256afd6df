// Learns from long logs, each of which should take seconds.

import machines { Learned }
import tasks
import ../bench/inputs {
  Input, database_logs, drawn_rule, file_loop, login_logs, logs_of, repeat_limit,
}

// The limit leaves room for a slow computer.
fn learn_in_seconds(input: Input, effort: Size = machines.default_effort) -> Learned {
  learned = tasks.isolated(limits: tasks.Limits { cpu: :total(30s) }, () => input.learn(effort))
  if not learned.machine.fits(input.good, input.bad, input.doomed) {
    panic("the machine should fit")
  }

  learned
}

fn learn_from_hundreds_of_events() {
  sessions = database_logs(1000)
  if learn_in_seconds(sessions).machine.states.size > 100 {
    panic("a hundred states should be enough for the database")
  }

  if not learn_in_seconds(sessions, effort: 0).more_effort_could_help {
    panic("no search has had any effort")
  }

  _ = learn_in_seconds(logs_of(drawn_rule(5, 300), 2000, 1, 1000), effort: 0)
}

fn learn_from_repetitive_logs() {
  learned = learn_in_seconds(file_loop(4000))
  if learned.machine.states.size != 3 or not learned.is_smallest() {
    panic("a file is open, closed or misused")
  }

  _ = learn_in_seconds(file_loop(4000), effort: 0)
  if learn_in_seconds(repeat_limit(4096)).machine.states.size != 4098 {
    panic("each count and the dead end should have a state")
  }
}

fn learn_from_logins(count: Size) {
  logins = login_logs(count)
  for factor in [0, 1, 10, 100] {
    learned = learn_in_seconds(logins, factor * machines.default_effort)
    if learned.machine.states.size != 1 { panic("one state accepts everything") }
    if learned.advice is :ask(suggestion) and suggestion.rival.states.size == 2 { continue }
    if factor == 100 { panic("that's enough effort to find a rival") }
    if not learned.more_effort_could_help { panic("a rival could accept only after a logout") }
  }
}

fn main() {
  learn_from_logins(1000)
  learn_from_logins(10_000)
  learn_from_repetitive_logs()
  learn_from_hundreds_of_events()
}
