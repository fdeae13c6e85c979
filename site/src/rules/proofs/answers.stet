part of answers

pub proof fn shortcuts_find_all(puzzle: Puzzle) {
  claim every cell: Cell {
    is_found_by(puzzle.shortcuts, cell) == puzzle.solution.has_paper(cell)
  }
}

proof fn bare_pane_is_clear(depth: Depth, clues: Clues) {
  require clues.quota(depth) == 0
  claim every panes: Panes {
    if clues.can_afford(panes) {
      every cell: Cell { cell.depth != depth or not panes.has_paper(cell) }
    }
  } by {
    true_marks_count(Panes(), panes, depth)
  }
}

proof fn last_chance_holds_paper(cell: Cell, puzzle: Puzzle) {
  claim every spot in puzzle.clues.dark {
    if puzzle.clues.leave_only(cell, spot) { puzzle.solution.has_paper(cell) }
  }

  prove every other: Cell {
    if puzzle.clues.rule_out(other) { not puzzle.solution.has_paper(other) }
  }
}

// A pane that has all of its squares has no paper for another cell.
proof fn clearing_lacks_only_faint_rays(hint: Hint, puzzle: Puzzle) {
  require identical(hint, Hint {
    cell: hint.cell,
    holds_paper: false,
    reason: :pane_full,
    outlined: hint.outlined,
  })

  require hint.outlines_pane_of(puzzle.solution) and not puzzle.solution.has_paper(hint.cell)
  claim lacks_only_faint_rays(hint, puzzle.shortcuts, puzzle.clues)

  shortcuts_find_all(puzzle)
  prove every panes: Panes {
    if grants(hint, panes, puzzle.shortcuts, puzzle.clues) { hint.is_right_about(panes) }
  } by {
    prove has_finds(panes, puzzle.shortcuts, hint.cell.depth)
    true_marks_count(puzzle.solution, panes, hint.cell.depth)
  }
}
