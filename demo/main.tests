import system { FakeLog, FakeStdout }

test "the answers lead to the rule for using a file" {
  var stdout = FakeStdout.new()
  code = with Console = edit stdout, Log = FakeLog.new() { main() }
  expect code == 0
  expect stdout.out.utf8_lossy().contains(`Is "open open" valid? No, it goes wrong at step 2.`)
  expect stdout.out.utf8_lossy().count("valid?") < 10
  expect stdout.out.utf8_lossy().contains("More effort can't help.")
  expect stdout.out.utf8_lossy().ends_with("""
    state  verdict  close  open  read
    0      accept   1      2     1
    1      reject   1      1     1
    2      reject   0      1     2

    It's the smallest, since 3 prefixes can never merge.

    """)
}

const valid_orders: List<Sequence> = [["create", "cancel"], ["create", "pay", "pack", "ship"]]

fn judge_order(sequence: [Text]) -> Answer {
  for at in 0..sequence.size {
    if not valid_orders.any(order => order.starts_with(sequence[..=at])) { return :wrong_at(at) }
  }

  if valid_orders.any(order => order == sequence) { :valid } else { :unfinished }
}

fn find_valid_order(event: Str) -> Sequence? { valid_orders.first_where(order => order.has(event)) }

test "when the questions end, it adds a valid log or more effort, and goes on" {
  var stdout = FakeStdout.new()
  var known = Known {
    events: ["create", "cancel", "pay", "pack", "ship", "refund"],
    good: [["create", "cancel"]],
  }

  effort = each(100, machines.default_effort)
  learned = with Console = edit stdout {
    interview(edit known, judge_order, find_valid_order, effort)
  }

  output = stdout.out.utf8_lossy()
  expect output.count(`Adding "create pay pack ship".`) == 1
  expect output.contains("Trying ten times the effort.") == (effort == 100)
  expect learned.machine.states.size == 6 and learned.machine.fits(valid_orders, [])
  expect learned.advice is :only_fit and not learned.more_effort_could_help
  expect learned.events_without_good_example == ["refund"]
}
