test "a crossing leaves the wall on the right, and comes back from the left" {
  // Under the center lamp, this square shades columns 3 and 4 of the eight.
  panes = Panes.from_pictures("", "..#..", "#")
  expect Motion.cross.path(panes, :small).map(lamp => lamp.x) == [0, -1, -2, -3, -4, -5, 4, 3, 2, 1]
}

test "every play starts from the solved picture, even if nothing in it can move" {
  for motion in Motion.all {
    expect motion.path(Panes.from_pictures("", "", "#"), :small).first() == Offset {}
  }
}

fn moves(motion: Motion, panes: Panes, wall: Wall) -> Bool {
  Set.of(motion.path(panes, wall).map(lamp => panes.silhouette(wall, lamp))).size > 1
}

test "a square that only the right lamp shows still takes part in a play that rises" {
  expect moves(:rise, Panes.from_pictures("", "......#", ""), :medium)
}
