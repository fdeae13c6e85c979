import ./optics { Cell }
import ./setter { trimmed }

test "a crossing leaves the wall on the right, and comes back from the left" {
  // Under the center lamp, this square shades columns 3 and 4 of the eight.
  panes = Panes.from_pictures("", "..#..", "#")
  expect Motion.cross.path(panes, :small).map(lamp => lamp.x) == [0, -1, -2, -3, -4, -5, 4, 3, 2, 1]
}

test "every play starts from the solved picture, even if nothing in it can move" {
  for motion in Motion.all {
    expect motion.path(Panes.from_pictures("", "", "#"), :small).first() == Offset {}
  }
}

fn moves(motion: Motion, panes: Panes, wall: Wall) -> Bool {
  Set.of(motion.path(panes, wall).map(lamp => panes.silhouette(wall, lamp))).size > 1
}

test "a square that only the right lamp shows still takes part in a play that rises" {
  expect moves(:rise, Panes.from_pictures("", "......#", ""), :medium)
}

// Far squares stand still wherever the lamp is, so a play needs one that's nearer.
test "any near or middle square makes a play that moves, alone or behind scenery" {
  wall = each(Wall.small, Wall.medium, Wall.large)
  for actor in wall.pane(:near) + wall.pane(:middle) {
    // This scenery hides the actor for as long as the lamp only goes up and down.
    shadow = actor.shadow(Offset {})
    scenery = wall.pane(:far).filter(cell => shadow.covers(cell.column, shadow.top))
    for panes in [Panes.with_paper([actor]), Panes.with_paper(scenery + [actor])] {
      if panes.is_hidden(actor, wall.spots()) { continue }
      for motion in Motion.all { expect moves(motion, panes, wall) }
    }
  }
}

test "so does any puzzle that has one" (squares: List<Cell>, wall: Wall, motion: Motion) {
  panes = trimmed(Panes.with_paper(squares), wall)
  expect moves(motion, panes, wall) == panes.squares(wall).any(cell => cell.depth != :far)
}
