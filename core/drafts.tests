test "a blank transition goes to the dead end" {
  rows: List<Row> = [Row { label: :good, next: [1, none] }, Row { label: :bad, next: [none, 1] }]
  expect Draft { rows }.complete(["a", "b"]).states.map(state => state.next) == [[1, 1], [1, 1]]
}

test "with no dead end, a blank transition stays put, and a blank verdict rejects" {
  rows: List<Row> = [
    Row { label: :good, next: [1, none] },
    Row { label: :unlabeled, next: [none, 0] },
  ]
  expect Draft { rows }.complete(["a", "b"]).states
    == [State { is_accepting: true, next: [1, 0] }, State { is_accepting: false, next: [1, 0] }]
}

test "a dead end needn't have a label, but a state that accepts isn't one" {
  rows: List<Row> = [
    Row { label: :bad, next: [1, 2, none] },
    Row { label: :good, next: [1, none, none] },
    Row { label: :unlabeled, next: [2, none, none] },
  ]

  expect Draft { rows }.complete(["a", "b", "c"]).states.map(state => state.next)
    == [[1, 2, 2], [1, 2, 2], [2, 2, 2]]
}

test "each variant fills the blanks in another way, and leaves the rest alone" {
  rows: List<Row> = [
    Row { label: :good, next: [1, none] },
    Row { label: :unlabeled, next: [2, 0] },
    Row { label: :bad, next: [2, 2] },
  ]

  variants = [0, 1, 2].map(variant => Draft { rows }.complete(["a", "b"], variant).states)
  expect variants.map(states => states[0].next) == [[1, 2], [1, 0], [1, 1]]
  expect variants.map(states => states[1].is_accepting) == [false, true, false]
  expect variants.all(states => states[0].is_accepting and not states[2].is_accepting)
}
