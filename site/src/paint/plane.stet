// A grid as it appears on the stage. Its columns stand upright, and its rows may slope, which makes
// it look turned toward the lamp.
import ../rules/optics { Block }

pub data Point { x: F64 = 0.0, y: F64 = 0.0 }
pub Point is vector

pub fn Point.toward(self, other: Point, share: F64) -> Point { self + (other - self) * share }

pub fn Point.distance_to(self, other: Point) -> F64 { (other - self).squared().sqrt() }

// The distance to the nearest point that's between the line's ends.
pub fn Point.distance_to_line(self, from: Point, to: Point) -> F64 {
  (line, reach) = (to - from, self - from)
  share = (reach.x * line.x + reach.y * line.y) / line.squared()
  @distance_to(from.toward(to, share.clamp(0.0, 1.0)))
}

fn Point.squared(self) -> F64 { @x * @x + @y * @y }

pub data Plane {
  origin: Point,
  // How far one cell reaches along a row, and down a column.
  across: Point,
  down: F64,
  columns: Int,
  rows: Int,
}

// The point that's this many cells from the top left corner.
pub fn Plane.at(self, column: F64, row: F64) -> Point {
  @origin + @across * column + Point { y: @down * row }
}

pub fn Plane.middle_of(self, column: Int, row: Int) -> Point {
  @at(F64(column) + 0.5, F64(row) + 0.5)
}

pub fn Plane.center(self) -> Point { @at(F64(@columns) / 2.0, F64(@rows) / 2.0) }

pub fn Plane.centered_on(self, center: Point) -> Plane {
  Plane { ..self, origin: @origin + center - @center() }
}

// How many cells a point is from the top left corner.
fn Plane.place_of(self, point: Point) -> (F64, F64) {
  column = (point.x - @origin.x) / @across.x
  (column, (point.y - @origin.y - column * @across.y) / @down)
}

// Moves a point within its cell, to no less than `margin` from the edges. Both are in cells.
pub fn Plane.nudged(self, point: Point, by: Point, margin: F64) -> Point {
  (column, row) = @place_of(point)
  (left, top) = (column.floor(), row.floor())
  @at(
    (column + by.x).clamp(left + margin, left + 1.0 - margin),
    (row + by.y).clamp(top + margin, top + 1.0 - margin),
  )
}

// The column and row that a point is in, if it's on the grid.
pub fn Plane.locate(self, point: Point) -> (Int, Int)? {
  (column, row) = @place_of(point)
  (try column.floor().to_int(0, @columns - 1), try row.floor().to_int(0, @rows - 1))
}

// Whether any of the block is on the grid.
pub fn Plane.shows(self, block: Block) -> Bool {
  -block.size < block.left < @columns and -block.size < block.top < @rows
}

// The corners of a square of cells, clockwise from its top left. Whatever is off the grid is cut
// off, and so is a `margin` all round, which is measured in cells.
pub fn Plane.patch(self, left: Int, top: Int, size: Int, margin: F64 = 0.0) -> List<Point> {
  x1 = F64(left.clamp(0, @columns)) + margin
  x2 = F64((left + size).clamp(0, @columns)) - margin
  y1 = F64(top.clamp(0, @rows)) + margin
  y2 = F64((top + size).clamp(0, @rows)) - margin
  [@at(x1, y1), @at(x2, y1), @at(x2, y2), @at(x1, y2)]
}

// The corners of the whole grid, with a border of this width on the stage.
pub fn Plane.outline(self, border: F64 = 0.0) -> List<Point> {
  @patch(0, 0, max(@columns, @rows), margin: -border / @down)
}

// The same grid, part of the way to another place.
pub fn Plane.toward(self, other: Plane, share: F64) -> Plane {
  Plane {
    ..self,
    origin: @origin.toward(other.origin, share),
    across: @across.toward(other.across, share),
    down: @down + (other.down - @down) * share,
  }
}
