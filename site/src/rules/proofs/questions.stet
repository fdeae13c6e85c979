part of questions

// Presses Do it until the cell is answered and marked, and returns the last answer and the squares
// that were shown on the way. Only its proof and the tests call this.
pub fn follow_question(cell: Cell, puzzle: Puzzle, edit board: Panes) -> (Hint, List<Cell>) {
  // Whatever the player's marks, it ends with the cell answered, and marked rightly.
  claim terminates
  claim result.0.cell == cell and result.0.confirms(board)
  claim board.has_paper(cell) == puzzle.solution.has_paper(cell)

  // The last answer's rays, with the counts, prove each square that was shown on the way.
  claim result.0.quotes(puzzle.clues)
  claim every panes: Panes {
    if result.0.allows(panes) and puzzle.clues.can_afford(panes) {
      every square in result.1 { panes.has_paper(square) }
    }
  }

  // It gives away no square that the cell doesn't rest on, and takes off none that was right.
  claim every square in result.1 { cell_rests_on(cell, puzzle).has(square) }
  claim every other: Cell {
    if board.has_paper(other) {
      old board.has_paper(other) or other == cell or result.1.has(other)
    }
  }

  claim keeps_right_squares(old board, board, puzzle)

  var shown = List<Cell>()
  loop {
    invariant every square in shown { cell_rests_on(cell, puzzle).has(square) }
    decreases cell_rests_on(cell, puzzle).count(square => not board.has_paper(square))

    reply = reply_to(cell, puzzle, board)
    spec before = board
    if not reply.hint.confirms(board) { reply.hint.apply(edit board) }
    prove keeps_right_squares(before, board, puzzle)
    if reply.waiting is none { return (reply.hint, shown) }
    proof rests_on_right_squares(cell, puzzle)
    proof fewer_are_missing(cell_rests_on(cell, puzzle), reply.hint.cell, before, board)
    shown.push(reply.hint.cell)
  }
}

spec fn keeps_right_squares(before: Panes, after: Panes, puzzle: Puzzle) -> Bool {
  every cell: Cell {
    if before.has_paper(cell) and puzzle.solution.has_paper(cell) { after.has_paper(cell) }
  }
}

proof fn fewer_are_missing(squares: [Cell], placed: Cell, before: Panes, after: Panes) {
  require not before.has_paper(placed) and after.has_paper(placed)
  require every square in squares {
    if before.has_paper(square) { after.has_paper(square) }
  }

  claim squares.count(square => not after.has_paper(square)) + Int(squares.has(placed))
    <= squares.count(square => not before.has_paper(square))

  if squares.size > 0 {
    fewer_are_missing(squares[..squares.size - 1], placed, before, after)
  }
}

// A cell only rests on squares of the answer, and never on itself.
proof fn rests_on_right_squares(cell: Cell, puzzle: Puzzle) {
  claim every square in cell_rests_on(cell, puzzle) {
    puzzle.solution.has_paper(square) and square != cell
  }

  shortcuts_find_all(puzzle)
}

proof fn first_missing_is_ready(first: Cell, cell: Cell, puzzle: Puzzle, board: Panes) {
  spec squares = cell_rests_on(cell, puzzle)

  require squares.filter(square => not board.has_paper(square)).first() == first

  claim every square in cell_rests_on(first, puzzle) { board.has_paper(square) }
  claim first != cell and puzzle.solution.has_paper(first)

  rests_on_right_squares(cell, puzzle)
  shortcuts_find_all(puzzle)
  (steps, clues) = (puzzle.shortcuts, puzzle.clues)
  if squares.find_where(square => not board.has_paper(square)) is some(at)
      and steps.find_where(step => step.square() == first) is some(i) {
    prove squares[at] == first and is_first_find(i, first, steps)
    if steps.find_where(step => step.square() == cell) is some(last) {
      rests_on_earlier_squares(at, i, steps[..last], panes_relied_on(steps[last], [], clues), clues)
    } else {
      rests_on_earlier_squares(at, i, steps, [cell.depth], clues)
    }
  }
}
