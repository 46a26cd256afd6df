test "a blank transition goes to the dead end" {
  rows: List<Row> = [Row { label: :good, next: [1, none] }, Row { label: :bad, next: [none, 1] }]
  expect Draft { rows }.complete(["a", "b"]).states.map(state => state.next) == [[1, 1], [1, 1]]
}

test "with no dead end, a blank transition stays put, and a blank verdict rejects" {
  rows: List<Row> = [
    Row { label: :good, next: [1, none] },
    Row { label: :unlabeled, next: [none, 0] },
  ]
  expect Draft { rows }.complete(["a", "b"]).states
    == [State { is_accepting: true, next: [1, 0] }, State { is_accepting: false, next: [1, 0] }]
}
