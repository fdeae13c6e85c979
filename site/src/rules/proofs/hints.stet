part of hints

// Taking hints leads from any muddle to the answer, and needs no more of them than there are wrong
// cells. Only its proof and the tests call this, which returns how many it took.
pub fn take_every_hint(puzzle: Puzzle, edit board: Panes) -> Int {
  proved require board.is_within(puzzle.clues.wall)
  claim terminates
  claim puzzle.clues.fit(board) and result <= count_mistakes(puzzle, old board)

  var taken = 0
  while next_hint(puzzle, board) is some(hint) {
    invariant board.is_within(puzzle.clues.wall)
    invariant taken + count_mistakes(puzzle, board) <= count_mistakes(puzzle, old board)
    decreases count_mistakes(puzzle, board)

    spec before = board
    hint.apply(edit board)
    proof count_falls(puzzle.clues.wall.cells(), hint.cell, puzzle.solution, before, board)
    taken += 1
  }

  taken
}

spec fn count_mistakes(puzzle: Puzzle, board: Panes) -> Int {
  puzzle.clues.wall.cells().count(cell => board.has_paper(cell) != puzzle.solution.has_paper(cell))
}

// If one cell is mended and none is spoiled, there are fewer mistakes.
proof fn count_falls(cells: [Cell], mended: Cell, answer: Panes, before: Panes, after: Panes) {
  require before.has_paper(mended) != answer.has_paper(mended)
  require every cell: Cell {
    if cell == mended or before.has_paper(cell) == answer.has_paper(cell) {
      after.has_paper(cell) == answer.has_paper(cell)
    }
  }

  claim cells.count(cell => after.has_paper(cell) != answer.has_paper(cell))
      + Int(cells.has(mended))
    <= cells.count(cell => before.has_paper(cell) != answer.has_paper(cell))

  if cells.size > 0 {
    count_falls(cells[..cells.size - 1], mended, answer, before, after)
  }
}

// With every square on the board, any extra one would be a mistake that can be proved.
proof fn nothing_left_to_mend(puzzle: Puzzle, board: Panes) {
  require every cell: Cell {
    if is_found_by(puzzle.steps, cell) { board.has_paper(cell) }
  }

  require every cell: Cell { not is_provable_mistake(cell, puzzle, board) }
  claim if board.is_within(puzzle.clues.wall) { puzzle.clues.fit(board) }

  shortcuts_find_all(puzzle)
  if board.is_within(puzzle.clues.wall) {
    prove every cell: Cell { board.has_paper(cell) == puzzle.solution.has_paper(cell) } by {
      prove every square in cell_rests_on(cell, puzzle) { is_found_by(puzzle.shortcuts, square) }
      prove not is_provable_mistake(cell, puzzle, board)
    }

    same_paper_counts(board, puzzle.solution)
  }
}

pub proof fn shortcuts_find_all(puzzle: Puzzle) {
  claim every cell: Cell {
    is_found_by(puzzle.shortcuts, cell) == puzzle.solution.has_paper(cell)
  }
}

proof fn bare_pane_is_clear(depth: Depth, clues: Clues) {
  require clues.quota(depth) == 0
  claim every panes: Panes {
    if clues.can_afford(panes) {
      every cell: Cell { cell.depth != depth or not panes.has_paper(cell) }
    }
  } by {
    true_marks_count(Panes(), panes, depth)
  }
}

proof fn last_chance_holds_paper(cell: Cell, puzzle: Puzzle) {
  claim every spot in puzzle.clues.dark {
    if puzzle.clues.leave_only(cell, spot) { puzzle.solution.has_paper(cell) }
  }

  prove every other: Cell {
    if puzzle.clues.rule_out(other) { not puzzle.solution.has_paper(other) }
  }
}

proof fn still_missing(squares: [Cell], board: Panes) {
  require not squares.filter(cell => not board.has_paper(cell)).is_empty()
  claim any square in squares { not board.has_paper(square) }
}

// A pane that has all of its squares has no paper for another cell.
proof fn clearing_lacks_only_faint_rays(hint: Hint, puzzle: Puzzle) {
  require identical(hint, Hint {
    cell: hint.cell,
    holds_paper: false,
    reason: :pane_full,
    outlined: hint.outlined,
  })

  require hint.outlines_pane_of(puzzle.solution) and not puzzle.solution.has_paper(hint.cell)
  claim hint.lacks_only_faint_rays(puzzle.shortcuts, puzzle.clues)

  shortcuts_find_all(puzzle)
  prove every panes: Panes {
    if hint.grants(panes, puzzle.shortcuts, puzzle.clues) { hint.is_right_about(panes) }
  } by {
    prove has_finds(panes, puzzle.shortcuts, hint.cell.depth)
    true_marks_count(puzzle.solution, panes, hint.cell.depth)
  }
}

// Whether the hint is justified once the steps' squares on these panes are taken for granted.
spec fn Hint.is_justified_given(self, steps: [Step], depths: [Depth], clues: Clues) -> Bool {
  every panes: Panes {
    if @allows(panes)
        and clues.can_afford(panes)
        and every depth in depths { has_finds(panes, steps, depth) } {
      @is_right_about(panes)
    }
  }
}

// Whether it would be a good hint if the player could take the squares that it rests on for
// granted.
spec fn Hint.lacks_only_faint_rays(self, earlier: [Step], clues: Clues) -> Bool {
  @rests_on.is_empty()
    and @faint_dark.is_empty()
    and @faint_lit.is_empty()
    and @quotes(clues)
    and every panes: Panes {
      if @grants(panes, earlier, clues) { @is_right_about(panes) }
    }
}

// Whether this paper agrees with the hint's rays, the counts and the squares that it rests on.
spec fn Hint.grants(self, panes: Panes, earlier: [Step], clues: Clues) -> Bool {
  @allows(panes)
    and clues.can_afford(panes)
    and every depth: Depth { not @relies_on(depth) or has_finds(panes, earlier, depth) }
}

// Whether the two hints are the same apart from their faint rays, and the squares that those prove.
spec fn Hint.looks_like(self, other: Hint) -> Bool {
  identical(self, Hint {
    ..other,
    rests_on: @rests_on,
    faint_dark: @faint_dark,
    faint_lit: @faint_lit,
  })
}

// Whether the hint has the step's square and its dark rays, and a reason for each other cell on
// them.
spec fn Hint.presents(self, step: Step, clues: Clues) -> Bool {
  @holds_paper
    and step.square() == @cell
    and not @is_cleared_by_quota()
    and @outlined.is_empty()
    and @rests_on.is_empty()
    and @faint_dark.is_empty()
    and @faint_lit.is_empty()
    and (every spot in @lit { clues.lit.has(spot) })
    and match step {
      :only_way(_, spot) => @dark == [spot] and @has_grounds([], clues)
      :counting(_, crowded, spots) =>
        @dark == spots and @relies_on(crowded) and @has_grounds([crowded], clues)
      :pane_full(_) => false
    }
}

spec fn Hint.has_grounds(self, crowded: [Depth], clues: Clues) -> Bool {
  every spot in @dark {
    every depth: Depth {
      has_ground(spot.crossing(depth), @cell, crowded, @lit, @full_panes, clues)
    }
  }
}

// A cell needs no reason if it's ringed, on the crowded pane, or on one whose count is zero.
// Otherwise one of the lit rays clears it, or else none could and its pane is named as full.
spec fn has_ground(
  cell: Cell,
  ringed: Cell,
  crowded: [Depth],
  lit: [Spot],
  full_panes: [Depth],
  clues: Clues,
) -> Bool {
  cell == ringed
    or crowded.has(cell.depth)
    or clues.quota(cell.depth) == 0
    or lit.any(ray => ray.crosses(cell))
    or (full_panes.has(cell.depth) and not clues.lit.any(ray => ray.crosses(cell)))
}

proof fn placing_lacks_only_faint_rays(hint: Hint, step: Step, earlier: [Step], clues: Clues) {
  require step.follows(earlier, clues) and hint.presents(step, clues)
  claim hint.lacks_only_faint_rays(earlier, clues) and hint.dark.size > 0

  // The cells that the hint passes over really are clear, so each dark ray is stopped where it
  // says.
  prove every panes: Panes {
    if hint.grants(panes, earlier, clues) { panes.has_paper(hint.cell) }
  } by {
    prove every cell: Cell {
      if is_ruled_out(cell, earlier, clues)
          and has_ground(cell, hint.cell, [], hint.lit, hint.full_panes, clues) {
        cell == hint.cell or not panes.has_paper(cell)
      }
    } by {
      true_marks_count(Panes(), panes, cell.depth)
    }

    if step is :counting(_, crowded, spots) {
      prove every spot in spots {
        panes.has_paper(hint.cell) or panes.has_paper(spot.crossing(crowded))
      }
    }
  }
}

// If a hint takes on another's rays, each gold one still meets the blue one that it did.
proof fn still_wastes_no_light(before: Hint, found: Hint, after: Hint, clues: Clues) {
  require before.wastes_no_light(clues) and after.looks_like(before)
  require every ray in found.lit { meets(ray, found.dark, clues) }
  require every ray in after.faint_lit { before.faint_lit.has(ray) or found.lit.has(ray) }
  require every ray in before.faint_dark + found.dark { (after.dark + after.faint_dark).has(ray) }
  claim after.wastes_no_light(clues)

  spec dark = after.dark + after.faint_dark
  prove every ray: Spot {
    if meets(ray, before.dark + before.faint_dark, clues) { meets(ray, dark, clues) }
  }
}
