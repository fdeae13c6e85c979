// What's on the three panes, and the shadows that it casts.
import ./optics { Cell, Depth, Offset, Spot, Wall, most_columns, most_rows }

const cells_per_pane = most_columns * most_rows

// Only paper casts a shadow. `clear` is a note that the cell has been ruled out.
pub type Mark = blank | clear | paper

pub type Panes { marks: [[Mark; cells_per_pane]; 3] }

fn slot(cell: Cell) -> Int { cell.row * most_columns + cell.column }

pub fn Panes.new() -> Panes {
  claim every cell: Cell { result.at(cell) == :blank }
  claim every depth: Depth { result.paper_count(depth) == 0 }

  Panes { marks: [[Mark.blank; cells_per_pane]; 3] }
}

pub fn Panes.with_paper(squares: [Cell]) -> Panes {
  claim every cell: Cell {
    result.at(cell) == if squares.has(cell) { :paper } else { :blank }
  }

  var panes = Panes()
  for cell in squares { panes.set(cell, :paper) }
  panes
}

pub fn Panes.at(self, cell: Cell) -> Mark { @marks[Int(cell.depth)][slot(cell)] }
pub fn Panes.has_paper(self, cell: Cell) -> Bool { @at(cell) == :paper }

pub fn Panes.set(edit self, cell: Cell, mark: Mark) {
  claim @at(cell) == mark
  claim every other: Cell { other == cell or @at(other) == old @at(other) }

  // A pane's count starts at zero and follows each square, so it's the number that the pane holds.
  spec gain = Int(mark == :paper) - Int(old @has_paper(cell))
  claim every depth: Depth {
    @paper_count(depth) == old @paper_count(depth) + if depth == cell.depth { gain } else { 0 }
  }

  @marks[Int(cell.depth)][slot(cell)] = mark
}

pub fn Panes.without(self, cell: Cell) -> Panes {
  var rest = copy self
  rest.set(cell, :blank)
  rest
}

pub fn Panes.clear_ray(edit self, spot: Spot) {
  claim every cell: Cell {
    @at(cell) == if spot.crosses(cell) { :clear } else { old @at(cell) }
  }

  @set(spot.crossing(:near), :clear)
  @set(spot.crossing(:middle), :clear)
  @set(spot.crossing(:far), :clear)
}

pub fn Panes.paper_count(self, depth: Depth) -> Int {
  @marks[Int(depth)].count(mark => mark == :paper)
}

pub spec fn Panes.total(self) -> Int {
  @paper_count(:near) + @paper_count(:middle) + @paper_count(:far)
}

// How many more squares there's room for.
pub spec fn Panes.room(self) -> Int { 3 * cells_per_pane - @total() }

pub fn Panes.squares(self, wall: Wall) -> List<Cell> {
  claim every cell: Cell {
    result.has(cell) == (wall.has_cell(cell) and @has_paper(cell))
  }

  wall.cells().filter(cell => @has_paper(cell))
}

// Whether paper stops the ray to this spot. It makes no difference how many squares do.
pub fn Panes.shades(self, spot: Spot) -> Bool {
  claim every cell: Cell {
    if @has_paper(cell) and cell.shadow(spot.lamp.offset()).covers(spot.column, spot.row) { result }
  }

  claim if result {
    any depth: Depth { @has_paper(spot.crossing(depth)) }
  }

  @has_paper(spot.crossing(:near))
    or @has_paper(spot.crossing(:middle))
    or @has_paper(spot.crossing(:far))
}

// Whether the spot is dark, and would be lit without this one square.
pub fn Panes.shades_alone(self, cell: Cell, spot: Spot) -> Bool {
  claim result == (@shades(spot) and not @without(cell).shades(spot))

  spot.crosses(cell)
    and @has_paper(spot.crossing(:near)) == (cell.depth == :near)
    and @has_paper(spot.crossing(:middle)) == (cell.depth == :middle)
    and @has_paper(spot.crossing(:far)) == (cell.depth == :far)
}

// Whether these spots would all look the same without this square.
pub fn Panes.is_hidden(self, cell: Cell, spots: [Spot]) -> Bool {
  not spots.any(spot => @shades_alone(cell, spot))
}

// Whether each cell of the wall is in shadow, in reading order, with the lamp anywhere at all.
pub fn Panes.silhouette(self, wall: Wall, lamp: Offset) -> List<Bool> {
  claim result.size == wall.rows * wall.columns

  // A cell is dark just when some square's shadow falls on it, however many do.
  claim every row in 0..wall.rows {
    every column in 0..wall.columns {
      result[row * wall.columns + column] == any cell: Cell {
        wall.has_cell(cell) and @has_paper(cell) and cell.shadow(lamp).covers(column, row)
      }
    }
  }

  shadows = @squares(wall).map(cell => cell.shadow(lamp))
  wall.spots_under(:center).map(spot => shadows.any(block => block.covers(spot.column, spot.row)))
}

// From the puzzle's three positions, a shadow play shows the walls that the player was solving.
pub proof fn play_matches_puzzle(panes: Panes, wall: Wall, spot: Spot) {
  require wall.has_spot(spot)
  claim panes.silhouette(wall, spot.lamp.offset())[spot.row * wall.columns + spot.column]
    == panes.shades(spot)
}

// Panes can be written as three pictures, near to far, with a space between rows and a # for paper.
pub fn Panes.from_pictures(near: Str, middle: Str, far: Str) -> Panes {
  var panes = Panes()
  for (depth, picture) in [(Depth.near, near), (Depth.middle, middle), (Depth.far, far)] {
    for row, line in picture.words().list() {
      for column, letter in line.bytes {
        if letter == '#' { panes.set(Cell { depth, column, row }, :paper) }
      }
    }
  }

  panes
}

pub spec fn Panes.has_same_paper(self, other: Panes) -> Bool {
  every cell: Cell { @has_paper(cell) == other.has_paper(cell) }
}

// Whether these marks are all true of an arrangement of paper. A blank is true of anything.
pub spec fn Panes.are_true_of(self, other: Panes) -> Bool {
  every cell: Cell {
    @at(cell) == :blank or @has_paper(cell) == other.has_paper(cell)
  }
}

// Whether all of this paper is in the other arrangement too.
pub spec fn Panes.is_part_of(self, other: Panes) -> Bool {
  every cell: Cell {
    if @has_paper(cell) { other.has_paper(cell) }
  }
}

pub spec fn Panes.pane_is_part_of(self, other: Panes, depth: Depth) -> Bool {
  every cell: Cell {
    if cell.depth == depth and @has_paper(cell) { other.has_paper(cell) }
  }
}

// Whether all of the paper is on this wall's panes. There's room in a Panes for more.
pub spec fn Panes.is_within(self, wall: Wall) -> Bool {
  every cell: Cell {
    if @has_paper(cell) { wall.has_cell(cell) }
  }
}

// If one pane's squares are all in another arrangement, there can't be more of them than it has
// there. If there are as many, they're all that it has.
pub proof fn true_marks_count(marks: Panes, other: Panes, depth: Depth) {
  require marks.pane_is_part_of(other, depth)
  claim marks.paper_count(depth) <= other.paper_count(depth)
  claim if marks.paper_count(depth) == other.paper_count(depth) {
    every cell: Cell {
      if cell.depth == depth { marks.has_paper(cell) == other.has_paper(cell) }
    }
  }

  prove every i in 0..cells_per_pane {
    if marks.marks[Int(depth)][i] == :paper { other.marks[Int(depth)][i] == :paper }
  } by {
    cell = Cell { depth, column: i % most_columns, row: i / most_columns }
    prove if marks.has_paper(cell) { other.has_paper(cell) }
  }

  count_within(marks.marks[Int(depth)], other.marks[Int(depth)])
}

pub proof fn same_paper_counts(panes: Panes, other: Panes) {
  require panes.has_same_paper(other)
  claim every depth: Depth { panes.paper_count(depth) == other.paper_count(depth) } by {
    true_marks_count(panes, other, depth)
    true_marks_count(other, panes, depth)
  }
}

proof fn count_within(part: [Mark], whole: [Mark]) {
  require part.size == whole.size
  require every i, mark in part {
    if mark == :paper { whole[i] == :paper }
  }

  spec missing = whole.count(mark => mark == :paper) - part.count(mark => mark == :paper)
  claim missing >= 0
  claim if missing == 0 {
    every i, mark in whole {
      if mark == :paper { part[i] == :paper }
    }
  }

  if part.size > 0 { count_within(part[..part.size - 1], whole[..whole.size - 1]) }
}
