test "a crossing leaves the wall on the right, and comes back from the left" {
  // Under the center lamp, this square shades columns 3 and 4 of the eight.
  panes = Panes.from_pictures("", "..#..", "#")
  expect Motion.cross.path(panes, :small).map(lamp => lamp.x) == [0, -1, -2, -3, -4, -5, 4, 3, 2, 1]
}

test "every play starts from the solved picture, even if nothing in it can move" {
  for motion in Motion.all {
    expect motion.path(Panes.from_pictures("", "", "#"), :small).first() == Offset {}
  }
}
