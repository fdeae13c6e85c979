// How much light reaches the wall in a shadow play, where the further panes' paper seems thinner.
// A puzzle's walls don't use this, since a shade would tell which pane casts it.
import ./optics { Cell, Depth, Offset, Wall }
import ./panes { Panes }

// Light is measured in hundredths of what a lit cell gets.
pub const full_light = 100

table light_through(depth: Depth) -> Int {
  :near   => 0
  :middle => 25
  :far    => 50
}

// Overlapping shadows look like the nearest of them alone.
spec fn rightful_light(squares: [Cell], lamp: Offset, column: Int, row: Int) -> Int {
  if any cell in squares {
    cell.depth == :near and cell.shadow(lamp).covers(column, row)
  } {
    0
  } else if any cell in squares {
    cell.depth == :middle and cell.shadow(lamp).covers(column, row)
  } {
    25
  } else if any cell in squares { cell.depth == :far and cell.shadow(lamp).covers(column, row) } {
    50
  } else {
    100
  }
}

// The light on each cell of the wall, in reading order.
pub fn light_on_wall(cast: Panes, wall: Wall, lamp: Offset) -> List<Int> {
  claim result.size == wall.rows * wall.columns
  claim every row in 0..wall.rows {
    every column in 0..wall.columns {
      result[row * wall.columns + column] == rightful_light(cast.squares(wall), lamp, column, row)
    }
  }

  // No shadow is lost in the light, and nothing else is dimmed.
  claim every row in 0..wall.rows {
    every column in 0..wall.columns {
      light = result[row * wall.columns + column]
      if cast.silhouette(wall, lamp)[row * wall.columns + column] {
        0 <= light <= full_light / 2
      } else {
        light == full_light
      }
    }
  }

  squares = cast.squares(wall)
  wall.spots_under(:center).map(spot => light_at(squares, lamp, spot.column, spot.row))
}

fn light_at(squares: [Cell], lamp: Offset, column: Int, row: Int) -> Int {
  claim result == rightful_light(squares, lamp, column, row)

  var light = full_light
  for i, cell in squares {
    invariant light == rightful_light(squares[..i], lamp, column, row)

    if cell.shadow(lamp).covers(column, row) { light = min(light, light_through(cell.depth)) }
  }

  light
}
