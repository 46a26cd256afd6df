fn door() -> Machine {
  Machine.new(
    ["open", "close"],
    [
      State { is_accepting: true, next: [1, 2] },
      State { is_accepting: false, next: [2, 0] },
      State { is_accepting: false, next: [2, 2] },
    ],
  )
}

test "a sequence gets the verdict of the state that it ends in" {
  expect door().accepts([]) and door().accepts(["open", "close"])
  expect not door().accepts(["open"]) and not door().accepts(["close", "open", "close"])
  expect door().state_after(["open", "open"]) == 2
}

test "an unknown event is rejected, whatever follows it" {
  expect door().state_after(["kick", "open", "close"]) is none
  expect not door().accepts(["kick"])
}

test "a machine fits only if it gets both kinds of example right" {
  expect door().fits([["open", "close"]], [["open"]])
  expect not door().fits([[], ["open"]], [])
  expect not door().fits([], [["open"], []])
}

test "a broken table is refused" {
  stay = State { is_accepting: true, next: [0, 0] }
  expect Machine.new(["a"], []) fails :no_states
  expect Machine.new(["a", "a"], [stay]) fails :repeated_event("a")
  expect Machine.new(["a"], [stay]) fails :bad_row(0)
  expect Machine.new(["a", "b"], [stay, State { ..stay, next: [0, 2] }]) fails :bad_row(1)
}

test "a refusal says what's wrong with the table" {
  expect "{InvalidTable.no_states}" == "a machine needs a state to start in"
  expect "{InvalidTable.repeated_event("a")}" == `the event "a" has two columns`
  expect "{InvalidTable.bad_row(1)}" == "state 1 doesn't lead to one of the states for each event"
}

test "a machine prints as its transition table" {
  expect "{door()}" == """
    state  verdict  open  close
    0      accept   1     2
    1      reject   2     0
    2      reject   2     2
    """
}
