test "each unseen event gets one blank column, sorted among the others" {
  columns = Columns.new(["b", "d"], ["c", "d", "a", "c"])
  expect columns.events == ["a", "b", "c", "d"] and columns.unseen.sorted() == ["a", "c"]

  rows: List<Row> = [Row { label: :good, next: [0, 1] }, Row { label: :doomed, next: [1, 1] }]
  expect columns.widen(Draft { rows }).rows
    == [Row { label: :good, next: [none, 0, none, 1] }, Row { label: :doomed, next: [1, 1, 1, 1] }]
}
