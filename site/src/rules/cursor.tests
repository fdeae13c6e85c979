test "the arrows cross from each pane to the next, and stop at the ends" {
  far = Target.cell(Cell { depth: :far, column: 0, row: 5 })
  expect moved(far, Offset { x: -1 }, :small, :left)
    == :cell(Cell { depth: :middle, column: 4, row: 2 })
  expect moved(far, Offset { y: 1 }, :small, :left) == far

  var cursor = far
  for _ in 0..30 { cursor = moved(cursor, Offset { x: 1 }, :small, :left) }
  expect cursor == :spot(Spot { lamp: :left, column: 7, row: 5 })
  for _ in 0..30 { cursor = moved(cursor, Offset { x: -1 }, :small, :left) }
  expect cursor == :cell(Cell { depth: :near, column: 0, row: 1 })
}
