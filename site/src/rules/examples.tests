// The cells and spots that tests use as examples. Tests count columns and rows from 1, as the
// page's words do. Only a Cell's or a Spot's own fields count from 0.
import ./optics { Cell, Depth, Lamp, Spot }

pub fn near(column: Int, row: Int) -> Cell { cell_at(:near, column, row) }
pub fn middle(column: Int, row: Int) -> Cell { cell_at(:middle, column, row) }
pub fn far(column: Int, row: Int) -> Cell { cell_at(:far, column, row) }

fn cell_at(depth: Depth, column: Int, row: Int) -> Cell {
  Cell { depth, column: column - 1, row: row - 1 }
}

pub fn spot_at(lamp: Lamp, column: Int, row: Int) -> Spot {
  Spot { lamp, column: column - 1, row: row - 1 }
}
