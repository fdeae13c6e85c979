// Which cell Hint rings: a wrong mark that it can prove, or else the first square of the solver's
// that the panes lack.
import ./answers { answer_for, shortcuts_find_all }
import ./clues { Clues }
import ./hint_rays { hint_from }
import ./hints { Hint }
import ./optics { Cell, Depth }
import ./panes { Panes, same_paper_counts }
import ./puzzle { Puzzle }
import ./rests_on { cell_rests_on }
import ./steps { is_found_by }

part proofs/hint_order

pub fn next_hint(puzzle: Puzzle, board: Panes) -> Hint? {
  // A hint is never wrong, and never asks for what's there already.
  claim if result is some(hint) { hint.holds_paper == puzzle.solution.has_paper(hint.cell) }
  claim if result is some(hint) { hint.holds_paper != board.has_paper(hint.cell) }

  // There's a hint for as long as the puzzle is unsolved.
  claim if board.is_within(puzzle.clues.wall) { (result is none) == puzzle.clues.fit(board) }
  claim never panics

  // Its rays show what the player can see on the wall, and with the counts they justify it.
  claim if result is some(hint) {
    hint.quotes(puzzle.clues) and hint.is_justified(puzzle.clues)
  }

  // It has a bright ray, unless it takes a square off a pane that has none to spare. Then it has
  // none, and outlines the pane's own squares.
  claim if result is some(hint) {
    (hint.dark.is_empty() and hint.lit.is_empty()) == hint.is_cleared_by_quota()
  }

  claim if result is some(hint) and hint.is_cleared_by_quota() {
    not hint.holds_paper and hint.outlines_pane_of(puzzle.solution)
  }

  // A square that has to go isn't buried. At most one ray is bright: a gold one that it's stopping.
  claim if result is some(hint) and not hint.holds_paper {
    hint.dark.is_empty() and hint.lit.size <= 1 and every ray in hint.lit { ray.crosses(hint.cell) }
  }

  // No gold ray is there only to clear a cell on a pane whose count is zero.
  claim if result is some(hint) { hint.wastes_no_light(puzzle.clues) }

  // Whatever the player has done, it only argues by counting in a puzzle that's said to take that.
  claim if result is some(hint) and hint.reason is :counting(_) { puzzle.takes_counting() }

  // Every square that it rests on is on the player's panes.
  claim if result is some(hint) {
    every cell in hint.rests_on { board.has_paper(cell) }
  }

  // If Ask would show a mark to be wrong at once, it rings a wrong mark.
  claim if any cell: Cell { is_provable_mistake(cell, puzzle, board) } {
    result is some(hint) and is_mistake(hint.cell, puzzle, board)
  }

  if paper_on_lit_ray(puzzle.clues, board) is some(cell) { return answer_for(cell, puzzle) }
  if provable_mistake(puzzle, board) is some(hint) { return hint }
  for i, step in puzzle.steps {
    // So any square that a hint rests on is already on the board.
    invariant every cell: Cell {
      if is_found_by(puzzle.steps[..i], cell) { board.has_paper(cell) }
    }

    if board.has_paper(step.square() else continue) { continue }
    return hint_from(step, puzzle.steps[..i], puzzle.clues)
  }

  proof nothing_left_to_mend(puzzle, board)
  none
}

// The square to take off first, of those that stop a lit ray. They go in the order of their rays,
// but those on panes whose count is zero come last, from the nearest pane's top left.
fn paper_on_lit_ray(clues: Clues, board: Panes) -> Cell? {
  claim if result is some(cell) {
    board.has_paper(cell) and clues.lit.any(ray => ray.crosses(cell))
  }

  var last = List<Cell>()
  for ray in clues.lit {
    for depth in Depth.all {
      cell = ray.crossing(depth)
      if not board.has_paper(cell) { continue }
      if clues.quota(depth) != 0 { return cell }
      last.push(cell)
    }
  }

  last.min_by(cell => (Int(cell.depth), cell.row, cell.column))
}

// The answer for the first wrong mark that can be answered at once.
fn provable_mistake(puzzle: Puzzle, board: Panes) -> Hint? {
  claim if result is some(hint) {
    is_provable_mistake(hint.cell, puzzle, board) and hint.answers(hint.cell, puzzle)
  } else {
    every cell: Cell { not is_provable_mistake(cell, puzzle, board) }
  }

  wrong = puzzle.clues.wall.cells().filter(cell => is_mistake(cell, puzzle, board))
  for i, cell in wrong {
    invariant every passed in wrong[..i] { not is_provable_mistake(passed, puzzle, board) }

    answer = answer_for(cell, puzzle)
    if answer.missing_from(board).is_empty() { return answer }
    proof still_missing(answer.rests_on, board)
  }

  none
}

fn is_mistake(cell: Cell, puzzle: Puzzle, board: Panes) -> Bool {
  board.at(cell) == if puzzle.solution.has_paper(cell) { :clear } else { :paper }
}

spec fn is_provable_mistake(cell: Cell, puzzle: Puzzle, board: Panes) -> Bool {
  puzzle.clues.wall.has_cell(cell)
    and is_mistake(cell, puzzle, board)
    and every square in cell_rests_on(cell, puzzle) { board.has_paper(square) }
}
