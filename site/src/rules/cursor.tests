import ./examples { far, middle, near, spot_at }

test "the arrows cross from each pane to the next, and stop at the ends" {
  corner = Target.cell(far(1, 6))
  expect moved(corner, Offset { x: -1 }, :small, :left) == :cell(middle(5, 3))
  expect moved(corner, Offset { y: 1 }, :small, :left) == corner

  var cursor = corner
  for _ in 0..30 { cursor = moved(cursor, Offset { x: 1 }, :small, :left) }
  expect cursor == :spot(spot_at(:left, 8, 6))
  for _ in 0..30 { cursor = moved(cursor, Offset { x: -1 }, :small, :left) }
  expect cursor == :cell(near(1, 2))
}

test "a hidden cursor keeps its place when the pointer leaves, and one that shows doesn't" {
  target = Target.cell(far(7, 4))
  var cursor = Cursor.shown(target)
  cursor.hide()
  cursor.point_at(none)
  cursor.hide()
  expect cursor == :hidden(target) and cursor.place() == target

  cursor.point_at(target)
  expect cursor == :shown(target)
  cursor.point_at(none)
  cursor.hide()
  expect cursor.place() is none
}
