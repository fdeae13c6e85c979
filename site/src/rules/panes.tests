import ./optics { Lamp }

fn picture(panes: Panes, lamp: Offset) -> List<Text> {
  letters = panes.silhouette(:small, lamp).map(is_dark => if is_dark { "#" } else { "." })
  letters.chunks(8).map(row => row.join(""))
}

test "one square on each pane casts shadows of three sizes" {
  panes = Panes.from_pictures(".#..", "..... ..... ...#.", ".......#")
  expect picture(panes, Lamp.center.offset())
    == [".###...#", ".###....", ".###....", "........", ".....##.", ".....##."]
  expect picture(panes, Lamp.left.offset())
    == ["...###.#", "...###..", "...###..", "........", "......##", "......##"]
  expect Depth.all.map(depth => panes.paper_count(depth)) == [1, 1, 1]
}

test "overlapping shadows look the same as a single one" {
  alone = Panes.from_pictures(".#..", "", "")
  stacked = Panes.from_pictures(".#..", ".#...", "..#.....")
  expect picture(stacked, Offset {}) == picture(alone, Offset {})
}

test "a square shades a spot alone only if no other is on that ray" {
  panes = Panes.from_pictures(".#..", "", "..#.....")
  far = Cell { depth: :far, column: 2, row: 0 }
  expect panes.shades_alone(far, Spot { lamp: :left, column: 2, row: 0 })
  expect not panes.shades_alone(far, Spot { lamp: :center, column: 2, row: 0 })
  expect not panes.shades_alone(far, Spot { lamp: :left, column: 3, row: 0 })
}

test "following rays and casting shadows give the same wall" (
  squares: List<Cell>,
  wall: Wall,
  lamp: Lamp,
) {
  panes = Panes.with_paper(squares)
  expect wall.spots_under(lamp).map(spot => panes.shades(spot))
    == panes.silhouette(wall, lamp.offset())
}
