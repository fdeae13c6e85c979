import ./examples { far, spot_at }
import ./optics { Lamp }

fn picture(panes: Panes, lamp: Offset) -> List<Text> {
  letters = panes.silhouette(:small, lamp).map(is_dark => if is_dark { "#" } else { "." })
  letters.chunks(8).map(row => row.join(""))
}

test "one square on each pane casts shadows of three sizes" {
  panes = Panes.from_pictures(".#..", "..... ..... ...#.", ".......#")
  expect picture(panes, Lamp.center.offset())
    == [".###...#", ".###....", ".###....", "........", ".....##.", ".....##."]
  expect picture(panes, Lamp.left.offset())
    == ["...###.#", "...###..", "...###..", "........", "......##", "......##"]
  expect Depth.all.map(depth => panes.paper_count(depth)) == [1, 1, 1]
}

test "overlapping shadows look the same as a single one" {
  alone = Panes.from_pictures(".#..", "", "")
  stacked = Panes.from_pictures(".#..", ".#...", "..#.....")
  expect picture(stacked, Offset {}) == picture(alone, Offset {})
}

test "a square shades a spot alone only if no other is on that ray" {
  panes = Panes.from_pictures(".#..", "", "..#.....")
  square = far(3, 1)
  expect panes.shades_alone(square, spot_at(:left, 3, 1))
  expect not panes.shades_alone(square, spot_at(:center, 3, 1))
  expect not panes.shades_alone(square, spot_at(:left, 4, 1))
}

test "following rays and casting shadows give the same wall" (
  squares: List<Cell>,
  wall: Wall,
  lamp: Lamp,
) {
  panes = Panes.with_paper(squares)
  expect wall.spots_under(lamp).map(spot => panes.shades(spot))
    == panes.silhouette(wall, lamp.offset())
}

// This follows straight lines through a real room, as optics.tests does, and uses no shadows.
fn is_ray_stopped(panes: Panes, lamp: Offset, column: Int, row: Int) -> Bool {
  [(Depth.near, 1.0 / 3.0), (Depth.middle, 0.5), (Depth.far, 1.0)].any(((depth, distance)) => {
    x = F64(lamp.x) + (F64(column) + 0.5 - 4.0 - F64(lamp.x)) * distance
    y = F64(lamp.y) + (F64(row) + 0.5 - 3.0 - F64(lamp.y)) * distance
    across = (x + F64(Wall.small.pane_columns(depth)) / 2.0).floor()
    down = (y + F64(Wall.small.pane_rows(depth)) / 2.0).floor()
    Wall.small.pane(depth).any(cell => {
      panes.has_paper(cell) and F64(cell.column) == across and F64(cell.row) == down
    })
  })
}

test "a play's wall is what straight rays give, wherever the lamp can be carried" {
  panes = Panes.from_pictures("#..# .#..", "#...# ..#.. .#..#", "#....... ........ .....#.#")
  for x in -14..=14 {
    for y in -14..=14 {
      lamp = Offset { x, y }
      expect panes.silhouette(:small, lamp)
        == List.filled_by(48, i => is_ray_stopped(panes, lamp, i % 8, i / 8))
    }
  }
}
