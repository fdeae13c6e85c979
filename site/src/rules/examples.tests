// The cells, panes and puzzles that tests use as examples. Tests count columns and rows from 1, as
// the page's words do. Only a Cell's or a Spot's own fields count from 0.
import random
import ./clues { Clues }
import ./hint_order { next_hint }
import ./hints { Hint }
import ./optics { Cell, Depth, Lamp, Spot, Wall }
import ./panes { Panes }
import ./puzzle { Puzzle }
import ./scenes { scenes }
import ./setter { Level, scatter, set_puzzle }

pub fn near(column: Int, row: Int) -> Cell { cell_at(:near, column, row) }
pub fn middle(column: Int, row: Int) -> Cell { cell_at(:middle, column, row) }
pub fn far(column: Int, row: Int) -> Cell { cell_at(:far, column, row) }

fn cell_at(depth: Depth, column: Int, row: Int) -> Cell {
  Cell { depth, column: column - 1, row: row - 1 }
}

pub fn spot_at(lamp: Lamp, column: Int, row: Int) -> Spot {
  Spot { lamp, column: column - 1, row: row - 1 }
}

pub fn marked(paper: [Cell], ruled_out: [Cell] = []) -> Panes {
  var board = Panes.with_paper(paper)
  for cell in ruled_out { board.set(cell, :clear) }
  board
}

pub fn scene(number: Int) -> Puzzle { scenes[number - 1].puzzle() }

// Scene 1's squares.
pub const first_answer: List<Cell> = [near(2, 2), middle(4, 3), far(6, 1), far(1, 2), far(8, 3)]

pub fn first_answer_without(square: Cell) -> List<Cell> { first_answer.filter(it => it != square) }

// A shared puzzle that takes counting, though it's Gentle.
pub const friends_link = "cut-small-gentle-sway-dusk-720040088861000000"

// The twelve scenes, and then an improvisation for each wall and level.
pub const sample_count = 21

pub fn sample(index: Int) -> Puzzle {
  if index < scenes.size { return scenes[index].puzzle() }
  wall = Wall.all[index % 3]
  set_puzzle(scatter(wall, index), wall, Level.all[index / 3 % 3], index)
}

// Some of the answer's squares, with a few marks of each kind anywhere.
pub fn muddle(puzzle: Puzzle, seed: Int) -> Panes {
  var rng = random.new(seed)
  (cells, squares) = (puzzle.clues.wall.cells(), puzzle.solution.squares(puzzle.clues.wall))
  unlit = cells.filter(
    cell => puzzle.clues.quota(cell.depth) == 0
      or not puzzle.clues.lit.any(ray => ray.crosses(cell))
  )

  paper = rng.sample(squares, rng.below(squares.size + 1))
    + rng.sample(unlit, rng.below(3))
    + rng.sample(cells, rng.below(2))
  marked(paper, rng.sample(unlit, rng.below(4)) + rng.sample(cells, rng.below(4)))
}

pub fn hint_on(board: Panes, puzzle: Puzzle) -> Hint {
  next_hint(puzzle, board) else panic("no hint")
}

// The hints that lead from empty panes to the answer.
pub fn hints_of(puzzle: Puzzle) -> List<Hint> {
  var board = Panes(), hints = List<Hint>()
  while next_hint(puzzle, board) is some(hint) {
    hint.apply(edit board)
    hints.push(hint)
  }

  hints
}

pub const near_square = near(2, 1)
pub const far_square = far(8, 6)

// A puzzle of those two squares, and perhaps a third, in which just these spots can be seen.
pub fn puzzle_showing(spots: [Spot], also: Cell? = none) -> Puzzle {
  var panes = Panes.with_paper([near_square, far_square])
  if also is some(cell) { panes.set(cell, :paper) }
  Puzzle.of(panes, Clues.of(panes, :small, spots), true) else panic("not a puzzle")
}
