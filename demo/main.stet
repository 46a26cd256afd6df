// Learns how a file may be used from a few examples, and then from answers to its suggestions.

import machines { Sequence }

// This stands in for the engineer, who can label a sequence but has no written rule.
fn is_valid(sequence: [Text]) -> Bool {
  var is_open = false
  for event in sequence {
    if is_open == (event == "open") { return false }
    is_open = event != "close"
  }

  not is_open
}

fn main() {
  var good: List<Sequence> = [[], ["open", "close"], ["open", "read", "close"]]
  var bad: List<Sequence> = [["open"], ["read"], ["open", "open", "close"], ["read", "close"]]

  var learned = machines.learn(good, bad)
  while learned.advice is :ask(suggestion) {
    sequence = suggestion.sequence
    is_good = is_valid(sequence)
    Console.print("Is \"{sequence.join(" ")}\" valid? {if is_good { "Yes" } else { "No" }}.")
    if is_good { good.push(sequence) } else { bad.push(sequence) }
    learned = machines.learn(good, bad)
  }

  Console.print("\n{learned.machine}\n")
  Console.print(match learned.minimality {
    :meets_bound => "It's the smallest, since {learned.lower_bound()} prefixes can never merge."
    :smaller_ruled_out => "It's the smallest, since every smaller size was ruled out."
    :unknown => "A machine with {learned.fewest_possible} states might fit too."
  })
}
