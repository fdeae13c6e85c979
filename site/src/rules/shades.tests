import ./optics { Lamp }

// A digit says how many quarters of the light get through a shadow.
fn picture(cast: Panes, lamp: Offset) -> List<Text> {
  letters = light_on_wall(cast, :small, lamp).map(light => match light {
    0 => "0"
    25 => "1"
    50 => "2"
    100 => "."
    else => "?"
  })

  letters.chunks(8).map(row => row.join(""))
}

test "a near shadow lets no light through, a middle one a quarter, and a far one half" {
  cast = Panes.from_pictures(".#..", "..... ..... ...#.", ".......#")
  expect picture(cast, Offset {})
    == [".000...2", ".000....", ".000....", "........", ".....11.", ".....11."]
}

test "where shadows overlap, the cell has the nearest square's shade" {
  cast = Panes.from_pictures(".#..", "..#..", "..####..")
  expect picture(cast, Offset {})[..3] == [".00012..", ".0001...", ".000...."]
  expect picture(cast, Offset { x: 1 })[..3] == ["001122..", "0011....", "00......"]
}

test "a cell's light is that of the first square on its ray" (
  squares: List<Cell>,
  wall: Wall,
  lamp: Lamp,
) {
  cast = Panes.with_paper(squares)
  expect light_on_wall(cast, wall, lamp.offset()) == wall.spots_under(lamp).map(spot => {
    [(Depth.near, 0), (Depth.middle, 25), (Depth.far, 50)].first_where(
      ((depth, _)) => cast.has_paper(spot.crossing(depth))
    )?.1 else 100
  })
}
