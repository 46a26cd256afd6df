// Learns how a file may be used from a few examples, and then from answers to its suggestions.

import machines { Sequence }

// The event at that index was wrong, whatever follows it.
type Answer = valid | unfinished | wrong_at(Size)

// This stands in for the engineer, who can judge a sequence but has no written rule.
fn judge(sequence: [Text]) -> Answer {
  var is_open = false
  for at, event in sequence {
    if is_open == (event == "open") { return :wrong_at(at) }
    is_open = event != "close"
  }

  if is_open { :unfinished } else { :valid }
}

fn main() {
  var good: List<Sequence> = [[], ["open", "close"], ["open", "read", "close"]]
  var bad: List<Sequence> = [["open"], ["read"], ["open", "open", "close"], ["read", "close"]]
  var doomed = List<Sequence>()

  var learned = machines.learn(good, bad)
  while learned.advice is :ask(suggestion) {
    sequence = suggestion.sequence
    question = "Is \"{sequence.join(" ")}\" valid?"
    match judge(sequence) {
      :valid => {
        Console.print("{question} Yes.")
        good.push(sequence)
      }
      :unfinished => {
        Console.print("{question} No, it's unfinished.")
        bad.push(sequence)
      }
      :wrong_at(at) => {
        Console.print("{question} No, it goes wrong at step {at + 1}.")
        doomed.push(sequence[..=at])
      }
    }

    learned = machines.learn(good, bad, doomed: doomed)
  }

  Console.print("\n{learned.machine}\n")
  Console.print(match learned.minimality {
    :meets_bound => "It's the smallest, since {learned.lower_bound()} prefixes can never merge."
    :smaller_ruled_out => "It's the smallest, since every smaller size was ruled out."
    :unknown => "A machine with {learned.fewest_possible} states might fit too."
  })
}
