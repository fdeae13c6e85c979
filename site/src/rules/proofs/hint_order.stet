part of hint_order

// Taking hints leads from any muddle to the answer, and needs no more of them than there are wrong
// cells. Only its proof and the tests call this, which returns how many it took.
pub fn take_every_hint(puzzle: Puzzle, edit board: Panes) -> Int {
  proved require board.is_within(puzzle.clues.wall)
  claim terminates
  claim puzzle.clues.fit(board) and result <= count_mistakes(puzzle, old board)

  var taken = 0
  while next_hint(puzzle, board) is some(hint) {
    invariant board.is_within(puzzle.clues.wall)
    invariant taken + count_mistakes(puzzle, board) <= count_mistakes(puzzle, old board)
    decreases count_mistakes(puzzle, board)

    spec before = board
    hint.apply(edit board)
    proof count_falls(puzzle.clues.wall.cells(), hint.cell, puzzle.solution, before, board)
    taken += 1
  }

  taken
}

spec fn count_mistakes(puzzle: Puzzle, board: Panes) -> Int {
  puzzle.clues.wall.cells().count(cell => board.has_paper(cell) != puzzle.solution.has_paper(cell))
}

// If one cell is mended and none is spoiled, there are fewer mistakes.
proof fn count_falls(cells: [Cell], mended: Cell, answer: Panes, before: Panes, after: Panes) {
  require before.has_paper(mended) != answer.has_paper(mended)
  require every cell: Cell {
    if cell == mended or before.has_paper(cell) == answer.has_paper(cell) {
      after.has_paper(cell) == answer.has_paper(cell)
    }
  }

  claim cells.count(cell => after.has_paper(cell) != answer.has_paper(cell))
      + Int(cells.has(mended))
    <= cells.count(cell => before.has_paper(cell) != answer.has_paper(cell))

  if cells.size > 0 {
    count_falls(cells[..cells.size - 1], mended, answer, before, after)
  }
}

// With every square on the board, any extra one would be a mistake that can be proved.
proof fn nothing_left_to_mend(puzzle: Puzzle, board: Panes) {
  require every cell: Cell {
    if is_found_by(puzzle.steps, cell) { board.has_paper(cell) }
  }

  require every cell: Cell { not is_provable_mistake(cell, puzzle, board) }
  claim if board.is_within(puzzle.clues.wall) { puzzle.clues.fit(board) }

  shortcuts_find_all(puzzle)
  if board.is_within(puzzle.clues.wall) {
    prove every cell: Cell { board.has_paper(cell) == puzzle.solution.has_paper(cell) } by {
      prove every square in cell_rests_on(cell, puzzle) { is_found_by(puzzle.shortcuts, square) }
      prove not is_provable_mistake(cell, puzzle, board)
    }

    same_paper_counts(board, puzzle.solution)
  }
}

proof fn still_missing(squares: [Cell], board: Panes) {
  require not squares.filter(cell => not board.has_paper(cell)).is_empty()
  claim any square in squares { not board.has_paper(square) }
}
