// Learns how a file may be used from a few examples, and then from answers to its suggestions.

import machines { Learned, Sequence }

// Ruling everything out can take longer than anyone would wait.
const max_effort = 100 * machines.default_effort

data Known {
  events: List<Text>,
  good: List<Sequence>,
  bad: List<Sequence> = [],
  doomed: List<Sequence> = [],
}

// The event at that index was wrong, whatever follows it.
type Answer = valid | unfinished | wrong_at(Size)

// These two stand in for the engineer, who can judge a sequence or find a log, but has no written
// rule.
fn judge(sequence: [Text]) -> Answer {
  var is_open = false
  for at, event in sequence {
    if is_open == (event == "open") { return :wrong_at(at) }
    is_open = event != "close"
  }

  if is_open { :unfinished } else { :valid }
}

// Returns none if the event is never valid.
fn find_valid_log(event: Str) -> Sequence? {
  match event {
    "open" | "close" => ["open", "close"]
    "read" => ["open", "read", "close"]
    else => none
  }
}

// Goes on until there's no question, no valid log to add, and no use in more effort.
fn interview(
  edit known: Known,
  answer_to: fn([Text]) -> Answer,
  valid_log_with: fn(Str) -> Sequence?,
  first_effort: Size = machines.default_effort,
) -> Learned {
  var effort = first_effort
  loop {
    learned = machines.learn(known.good, known.bad, effort, known.doomed, known.events)
    if learned.advice is :ask(suggestion) {
      known.add(suggestion.sequence, answer_to(suggestion.sequence))
    } else if learned.events_without_good_example.filter_map(valid_log_with) is [log, ..] {
      Console.print("Some events are in no good example. Adding \"{log.join(" ")}\".")
      known.good.push(log)
    } else if learned.more_effort_could_help and effort < max_effort {
      Console.print("The search gave up. Trying ten times the effort.")
      effort *= 10
    } else {
      return learned
    }
  }
}

fn Known.add(edit self, sequence: Sequence, answer: Answer) {
  question = "Is \"{sequence.join(" ")}\" valid?"
  match answer {
    :valid => {
      Console.print("{question} Yes.")
      @good.push(sequence)
    }
    :unfinished => {
      Console.print("{question} No, it's unfinished.")
      @bad.push(sequence)
    }
    :wrong_at(at) => {
      Console.print("{question} No, it goes wrong at step {at + 1}.")
      @doomed.push(sequence[..=at])
    }
  }
}

fn main() {
  var known = Known {
    events: ["open", "read", "close"],
    good: [[], ["open", "close"], ["open", "read", "close"]],
    bad: [["open"], ["read"], ["open", "open", "close"], ["read", "close"]],
  }

  learned = interview(edit known, judge, find_valid_log)
  if learned.more_effort_could_help {
    Console.print("The search gave up, so another machine may fit too.")
  } else {
    Console.print(
      "More effort can't help. Any other rule that fits needs at least two more states."
    )
  }

  for event in learned.events_without_good_example {
    Console.print("No good example has \"{event}\".")
  }

  Console.print("\n{learned.machine}\n")
  Console.print(match learned.minimality {
    :meets_bound => "It's the smallest, since {learned.lower_bound()} prefixes can never merge."
    :smaller_ruled_out => "It's the smallest, since every smaller size was ruled out."
    :unknown => "A machine with {learned.fewest_possible} states might fit too."
  })
}
