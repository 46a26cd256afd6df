import random
import ./helpers { every_sequence, random_machine, spelled }

fn door() -> Machine {
  Machine.new(
    ["open", "close"],
    [
      State { is_accepting: true, next: [1, 2] },
      State { is_accepting: false, next: [2, 0] },
      State { is_accepting: false, next: [2, 2] },
    ],
  )
}

test "a sequence gets the verdict of the state that it ends in" {
  expect door().accepts([]) and door().accepts(["open", "close"])
  expect not door().accepts(["open"]) and not door().accepts(["close", "open", "close"])
  expect door().state_after(["open", "open"]) == 2
}

test "an unknown event is rejected, whatever follows it" {
  expect door().state_after(["kick", "open", "close"]) is none
  expect not door().accepts(["kick"])
}

test "a machine fits only if it gets both kinds of example right" {
  expect door().fits([["open", "close"]], [["open"]])
  expect not door().fits([[], ["open"]], [])
  expect not door().fits([], [["open"], []])
}

test "a machine fits a doomed example only if it rejects all that begins with it" {
  expect door().fits([[]], [], [["close"], ["open", "open"], ["kick"]])
  expect not door().fits([], [], [["close"], ["open"]])
  expect not door().fits([], [], [[]])
}

test "a broken table is refused" {
  stay = State { is_accepting: true, next: [0, 0] }
  expect Machine.new(["a"], []) fails :no_states
  expect Machine.new(["a", "a"], [stay]) fails :repeated_event("a")
  expect Machine.new(["a"], [stay]) fails :bad_row(0)
  expect Machine.new(["a", "b"], [stay, State { ..stay, next: [0, 2] }]) fails :bad_row(1)
}

test "a refusal says what's wrong with the table" {
  expect "{InvalidTable.no_states}" == "a machine needs a state to start in"
  expect "{InvalidTable.repeated_event("a")}" == `the event "a" has two columns`
  expect "{InvalidTable.bad_row(1)}" == "state 1 doesn't lead to one of the states for each event"
}

test "a machine prints as its transition table" {
  expect "{door()}" == """
    state  verdict  open  close
    0      accept   1     2
    1      reject   2     0
    2      reject   2     2
    """
}

fn doomed_at(length: Size, alternatives: [Text]) -> Explanation {
  :doomed(Doom { length, alternatives })
}

test "a sequence is explained as accepted, unfinished or doomed" {
  expect door().explain(["open", "close"]) == :accepted
  expect door().explain(["open"]) == :unfinished(["close"])
  expect door().explain(["open", "open", "close"]) == doomed_at(2, ["close"])
  expect door().explain(["open", "close", "kick", "open"]) == doomed_at(3, ["open"])
}

test "an explanation goes by the order of the columns, and a dead end may have several states" {
  machine = Machine.new(
    ["b", "a"],
    [
      State { is_accepting: false, next: [1, 1] },
      State { is_accepting: true, next: [2, 1] },
      State { is_accepting: false, next: [3, 3] },
      State { is_accepting: false, next: [2, 2] },
    ],
  )

  expect machine.explain([]) == :unfinished(["b"])
  expect machine.explain(spelled("abaz")) == doomed_at(2, ["a"])
  expect machine.explain(["z"]) == doomed_at(1, ["b", "a"])
}

test "a machine that accepts nothing dooms the empty sequence" {
  // Its accepting state can't be reached.
  states = [State { is_accepting: false, next: [0] }, State { is_accepting: true, next: [0] }]
  expect Machine.new(["a"], states).explain(spelled(each("", "aa", "z"))) == doomed_at(0, [])
}

// It tries each ending in turn. A shortest one never visits a state twice.
fn plain_explanation(machine: Machine, sequence: Sequence) -> Explanation {
  if machine.accepts(sequence) { return :accepted }
  endings = every_sequence(machine.events, machine.states.size - 1)
  if endings.first_where(ending => machine.accepts(sequence + ending)) is some(ending) {
    return :unfinished(ending)
  }

  var length: Size = 0
  while endings.any(ending => machine.accepts(sequence[..length] + ending)) { length += 1 }
  if length == 0 { return doomed_at(0, []) }
  alternatives = machine.events.filter(event => {
    endings.any(ending => machine.accepts(sequence[..length - 1] + [event] + ending))
  })

  doomed_at(length, alternatives)
}

test "an explanation is the one that trying every ending gives" (seed: u64) {
  var rng = random.new(seed)
  events: List<Text> = ["c", "a", "b"]
  drawn = random_machine(edit rng, events[..rng.below(4)], rng.between(1, 6))

  // With few accepting states, endings get long and dead ends common.
  states = drawn.states.map(state => State { ..state, is_accepting: rng.chance(0.25) })
  machine = Machine.new(drawn.events, states)
  for sequence in every_sequence(drawn.events + ["z"], 3) {
    plain = plain_explanation(machine, sequence)
    expect machine.explain(sequence) == plain
    expect machine.fits([], [], [sequence]) == (plain is :doomed(_))
  }
}

test "an event is fatal only if it leads every state to a dead one, or has no column" {
  machine = Machine.new(
    ["go", "crash", "retry"],
    [
      State { is_accepting: true, next: [1, 2, 2] },
      State { is_accepting: false, next: [0, 2, 1] },
      State { is_accepting: false, next: [2, 2, 2] },
    ],
  )

  expect are_fatal([], machine) and are_fatal(["crash", "unknown"], machine)
  expect not are_fatal(["go"], machine) and not are_fatal(["crash", "retry"], machine)
}
