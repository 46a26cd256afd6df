// Prints the results and times in README.md's tables. Build it, since `stet run` doesn't optimize.

import ./inputs {
  Input, database_logs, drawn_rule, file_loop, login_logs, logs_of, lone_events, numbered,
  repeat_limit, twin_logs,
}

fn report(name: Str, input: Input) {
  start = Clock.monotonic()
  learned = input.learn()
  seconds = (Clock.monotonic() - start).float_seconds().to_fixed(1)
  smallest = if learned.is_smallest() { "the smallest" } else { "not called smallest" }
  Console.print("{name}: {learned.machine.states.size} states, {smallest}, {seconds} s")
}

fn main() {
  report("few short logs", logs_of(drawn_rule(20, 2), 200, 0, 14))
  report("many short logs", logs_of(drawn_rule(20, 10), 200_000, 0, 10))
  report("few long logs", logs_of(drawn_rule(3, 10), 100, 50, 150))
  report("many events", logs_of(drawn_rule(5, 300), 2000, 1, 1000))
  report("database", database_logs(1000))
  report("logins", login_logs(10_000))
  report("file loop", file_loop(4000))
  report("repeat limit", repeat_limit(4096))
  report("twins", twin_logs(16_000))
  report("lone events", lone_events(100_000))
  report("unseen events", Input { ..file_loop(2), listed: numbered("unseen", 1_000_000) })

  report("no small rule", logs_of(drawn_rule(100_000, 2), 150_000, 0, 40))
  report("large database", database_logs(10_000))
  report("long file loop", file_loop(500_000))
  report("large table", Input { ..repeat_limit(4096), listed: numbered("unseen", 10_000) })
}
