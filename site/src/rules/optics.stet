// Where shadows fall, and which cells a ray of light crosses. Every length is a whole number of
// wall cells, so a shadow can't cover just part of one.
pub const most_columns = 14
pub const most_rows = 9

pub type Column = Int where 0 <= it < most_columns
pub type Row = Int where 0 <= it < most_rows

// The panes stand a third of the way to the wall, half of the way, and right against it. So a
// square's shadow is `scale` wall cells wide.
pub table Depth | scale: Int | label: Str {
  near          | 3          | "Near"
  middle        | 2          | "Middle"
  far           | 1          | "Far"
}

// The three places on its rail from which the lamp lights a puzzle.
pub table Lamp | x: Int | label: Str {
  left         | -1     | "Left"
  center       | 0      | "Center"
  right        | 1      | "Right"
}

// How many steps the lamp is to the right of the rail's center, and below it. A shadow play takes
// it further than a puzzle does.
pub data Offset { x: Int = 0, y: Int = 0 }

// A place on a pane that can hold a square of paper.
pub data Cell { depth: Depth, column: Column, row: Row }

// A cell of the wall under one of the lamp's positions, and so the end of one ray.
pub data Spot { lamp: Lamp, column: Column, row: Row }

// A square of wall cells, which may reach past the wall's edges.
pub data Block { left: Int, top: Int, size: Int }

pub fn Lamp.offset(self) -> Offset { Offset { x: @x } }

pub fn Block.covers(self, column: Int, row: Int) -> Bool {
  @left <= column < @left + @size and @top <= row < @top + @size
}

// The shadow of a square in this cell. With the lamp on the left, every pane's first cell shades
// the wall's top left corner.
pub fn Cell.shadow(self, lamp: Offset) -> Block {
  claim result.size == match @depth {
    :near => 3
    :middle => 2
    :far => 1
  }

  scale = @depth.scale
  Block {
    left: scale * @column - (scale - 1) * (lamp.x + 1),
    top: scale * @row - (scale - 1) * lamp.y,
    size: scale,
  }
}

// The cell in which the ray to this spot crosses a pane.
pub fn Spot.crossing(self, depth: Depth) -> Cell {
  // It's the only cell of that pane whose shadow falls on the spot.
  claim every cell: Cell {
    (cell == result) == (cell.depth == depth and cell.shadow(@lamp.offset()).covers(@column, @row))
  }

  scale = depth.scale
  Cell { depth, column: (@column + (scale - 1) * (@lamp.x + 1)) / scale, row: @row / scale }
}

pub fn Spot.crosses(self, cell: Cell) -> Bool { @crossing(cell.depth) == cell }

// A shadow moves against the lamp, and further the nearer its square is.
pub proof fn shadows_shift(cell: Cell, from: Offset, to: Offset) {
  spec pace = match cell.depth {
    :near => 2
    :middle => 1
    :far => 0
  }

  claim cell.shadow(to).left - cell.shadow(from).left == pace * (from.x - to.x)
  claim cell.shadow(to).top - cell.shadow(from).top == pace * (from.y - to.y)
}

pub table Wall | columns: Int | rows: Int | label: Str {
  small        | 8            | 6         | "Small"
  medium       | 11           | 9         | "Medium"
  large        | 14           | 9         | "Large"
}

// Each pane is just large enough to catch every ray, from all three of the lamp's positions.
pub fn Wall.pane_columns(self, depth: Depth) -> Int {
  (@columns + 2 * (depth.scale - 1)).ceil_div(depth.scale)
}

pub fn Wall.pane_rows(self, depth: Depth) -> Int { @rows.ceil_div(depth.scale) }

pub spec fn Wall.has_cell(self, cell: Cell) -> Bool {
  cell.column < @pane_columns(cell.depth) and cell.row < @pane_rows(cell.depth)
}

pub spec fn Wall.has_spot(self, spot: Spot) -> Bool { spot.column < @columns and spot.row < @rows }

pub proof fn panes_catch_every_ray(wall: Wall, spot: Spot, depth: Depth) {
  require wall.has_spot(spot)
  claim wall.has_cell(spot.crossing(depth))
}

// No pane is larger than it needs to be, so every square casts a shadow in some view.
pub proof fn rays_reach_every_cell(wall: Wall, cell: Cell) {
  require wall.has_cell(cell)
  claim any spot: Spot { wall.has_spot(spot) and spot.crosses(cell) }

  spec scale = cell.depth.scale
  spec spot = if scale * cell.column < wall.columns {
    Spot { lamp: :left, column: scale * cell.column, row: scale * cell.row }
  } else {
    Spot { lamp: :right, column: scale * cell.column - 2 * (scale - 1), row: scale * cell.row }
  }

  prove wall.has_spot(spot) and spot.crosses(cell)
}

// One pane's cells, in reading order.
pub fn Wall.pane(self, depth: Depth) -> List<Cell> {
  claim every cell: Cell {
    result.has(cell) == (cell.depth == depth and @has_cell(cell))
  }

  var cells = List<Cell>()
  for row in 0..@pane_rows(depth) {
    for column in 0..@pane_columns(depth) {
      invariant every cell: Cell {
        cells.has(cell)
          == (cell.depth == depth and @has_cell(cell) and (cell.row, cell.column) < (row, column))
      }

      cells.push(Cell { depth, column, row })
    }
  }

  cells
}

// The wall's spots under one lamp, in reading order.
pub fn Wall.spots_under(self, lamp: Lamp) -> List<Spot> {
  claim result.size == @rows * @columns
  claim every i, spot in result {
    spot.lamp == lamp and spot.column < @columns and i == spot.row * @columns + spot.column
  }

  claim every spot: Spot { result.has(spot) == (spot.lamp == lamp and @has_spot(spot)) }

  var spots = List<Spot>()
  for row in 0..@rows {
    for column in 0..@columns { spots.push(Spot { lamp, column, row }) }
  }

  spots
}

pub fn Wall.cells(self) -> List<Cell> {
  claim every cell: Cell { result.has(cell) == @has_cell(cell) }

  @pane(:near) + @pane(:middle) + @pane(:far)
}

pub fn Wall.spots(self) -> List<Spot> {
  claim every spot: Spot { result.has(spot) == @has_spot(spot) }

  @spots_under(:left) + @spots_under(:center) + @spots_under(:right)
}
