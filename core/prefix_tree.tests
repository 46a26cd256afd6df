import ./helpers { Input, Letter, all_spelled, examples_of }

test "examples share the nodes of their common prefix" {
  tree = Input { good: all_spelled(["ba", "ab", "ab"]), bad: all_spelled(["aa"]) }.tree()
  prefixes = List.filled_by(tree.nodes.size, node => tree.prefix(u32(node)).join(""))
  expect tree.events == ["a", "b"]
  expect prefixes == ["", "a", "aa", "ab", "b", "ba"]
  expect tree.nodes.map(node => node.weight) == [3, 2, 1, 1, 1, 1]
}

test "the labeled nodes are exactly the examples" (drawn: List<(List<Letter>, Bool)>) {
  input = examples_of(drawn)
  Input { good, bad, .. } = input
  tree = input.tree()
  expect tree.nodes.count(node => node.label != :unlabeled) == Set.of(good + bad).size
  for at, node in tree.nodes {
    prefix = tree.prefix(u32(at))
    match node.label {
      :good => expect good[node.example] == prefix
      :bad => expect bad[node.example] == prefix
      :doomed => panic("no example was doomed")
      :unlabeled => expect not good.has(prefix) and not bad.has(prefix)
    }
  }
}

test "the tree ends at a doomed example, and keeps only the events of what follows" {
  tree = Input {
    good: all_spelled(["a"]),
    bad: all_spelled(["bx", "b"]),
    doomed: all_spelled(["bby", "b", "ab"]),
  }.tree()

  prefixes = List.filled_by(tree.nodes.size, node => tree.prefix(u32(node)).join(""))
  expect tree.events == ["a", "b", "x", "y"] and prefixes == ["", "a", "ab", "b"]
  expect tree.nodes.map(node => node.label) == [:unlabeled, :good, :doomed, :doomed]
  expect tree.nodes.map(node => node.weight) == [3, 2, 1, 1]
  expect tree.nodes[3].example == 1 and tree.dead_end() == 2
}
