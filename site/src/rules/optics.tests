import ./examples { far, near }

// A block's left and top are its distances from the wall's corner.
test "a near square shades a block of nine, which moves two cells for each step of the lamp" {
  cell = near(2, 2)
  expect cell.shadow(Lamp.left.offset()) == Block { left: 3, top: 3, size: 3 }
  expect cell.shadow(Lamp.center.offset()) == Block { left: 1, top: 3, size: 3 }
  expect cell.shadow(Lamp.right.offset()) == Block { left: -1, top: 3, size: 3 }
  expect cell.shadow(Offset { y: 1 }) == Block { left: 1, top: 1, size: 3 }
}

test "a far square shades the cell behind it, wherever the lamp is" (x: i8, y: i8) {
  cell = far(6, 3)
  expect cell.shadow(Offset { x, y }) == Block { left: 5, top: 2, size: 1 }
}

// This follows a straight line through a real room, in which the small wall is centered on the lamp
// and the panes are made of cells as large as the wall's.
test "a ray is a straight line from the lamp to the middle of its spot" {
  for spot in Wall.small.spots() {
    for (depth, distance) in [(Depth.near, 1.0 / 3.0), (Depth.middle, 0.5), (Depth.far, 1.0)] {
      lamp_x = F64(spot.lamp.x)
      x = lamp_x + (F64(spot.column) + 0.5 - 4.0 - lamp_x) * distance
      y = (F64(spot.row) + 0.5 - 3.0) * distance
      cell = spot.crossing(depth)
      expect F64(cell.column) == (x + F64(Wall.small.pane_columns(depth)) / 2.0).floor()
      expect F64(cell.row) == (y + F64(Wall.small.pane_rows(depth)) / 2.0).floor()
    }
  }
}

test "some ray crosses every cell of every pane" {
  for wall in Wall.all {
    spots = wall.spots()
    expect wall.cells().all(cell => spots.any(spot => spot.crosses(cell)))
  }

  expect Depth.all.map(depth => Wall.large.pane(depth).size) == [18, 40, 126]
}
