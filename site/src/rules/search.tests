// A helper for the tests that try every arrangement of paper.
import ./optics { Cell }

// Every way to choose this many of the cells.
pub fn choices(cells: [Cell], count: Int) -> List<List<Cell>> {
  if count == 0 { return [[]] }
  first = cells.first() else return []
  choices(cells[1..], count - 1).map(rest => rest + [first]) + choices(cells[1..], count)
}
