// What the player is pointing at, and where the arrow keys go. The three panes and the wall are one
// strip, in the order that light reaches them, so running off one's side leads onto the next.
import ./moves { Target }
import ./optics { Cell, Depth, Lamp, Offset, Spot, Wall }

// The grids are numbered along the strip, and the wall comes after the panes.
const wall_grid = 3

// The pointer and the arrow keys move the same cursor. Hint hides it, to leave the stage to its
// rays, and the next arrow goes on from where it was.
pub type Cursor = nowhere | shown(Target) | hidden(Target)

pub fn Cursor.place(self) -> Target? {
  match self {
    :shown(target) | :hidden(target) => target
    :nowhere => none
  }
}

pub fn Cursor.point_at(edit self, target: Target?) {
  if target is some(pointed) {
    self = :shown(pointed)
  } else if self is :shown(_) {
    // A hidden one stays, since a hint's words can push the stage out from under the mouse.
    self = :nowhere
  }
}

pub fn Cursor.hide(edit self) {
  if self is :shown(target) { self = :hidden(target) }
}

pub fn moved(from: Target?, by: Offset, wall: Wall, lamp: Lamp) -> Target {
  // The keys can't put paper off the panes, where it would count but never be drawn.
  claim if result is :cell(cell) { wall.has_cell(cell) }

  (grid, column, row) = match from {
    some(:cell(cell)) => (Int(cell.depth), cell.column + by.x, cell.row + by.y)
    some(:spot(spot)) => (wall_grid, spot.column + by.x, spot.row + by.y)
    none => (0, 0, 0)
  }

  if column < 0 and grid > 0 { return nearest(grid - 1, wall.columns, row, wall, lamp) }
  if column >= size_of(grid, wall).0 and grid < wall_grid {
    return nearest(grid + 1, 0, row, wall, lamp)
  }

  nearest(grid, column, row, wall, lamp)
}

fn size_of(grid: Int, wall: Wall) -> (Int, Int) {
  depth = Depth.all.get(grid) else return (wall.columns, wall.rows)
  (wall.pane_columns(depth), wall.pane_rows(depth))
}

fn nearest(grid: Int, x: Int, y: Int, wall: Wall, lamp: Lamp) -> Target {
  (columns, rows) = size_of(grid, wall)
  (column, row) = (x.clamp(0, columns - 1), y.clamp(0, rows - 1))
  depth = Depth.all.get(grid) else return :spot(Spot { lamp, column, row })
  :cell(Cell { depth, column, row })
}
