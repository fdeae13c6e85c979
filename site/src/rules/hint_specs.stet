// What every hint has to be, in the terms that the claims of Hint and Ask use. None of this runs.
part of hints

// Whether each of its gold rays ends on a spot that's seen to be lit, and each blue one on a dark
// one.
pub spec fn Hint.quotes(self, clues: Clues) -> Bool {
  (every spot in @lit + @faint_lit { clues.lit.has(spot) })
    and every spot in @dark + @faint_dark { clues.dark.has(spot) }
}

// Whether this paper lets its gold rays through, and stops its blue ones.
pub spec fn Hint.allows(self, panes: Panes) -> Bool {
  (every spot in @lit + @faint_lit { not panes.shades(spot) })
    and every spot in @dark + @faint_dark { panes.shades(spot) }
}

pub spec fn Hint.is_right_about(self, panes: Panes) -> Bool {
  panes.has_paper(@cell) == @holds_paper
    and every cell in @outlined + @rests_on { panes.has_paper(cell) }
}

// Whether it's right about any paper that its rays allow, if no pane has more than its count.
pub spec fn Hint.is_justified(self, clues: Clues) -> Bool {
  every panes: Panes {
    if @allows(panes) and clues.can_afford(panes) { @is_right_about(panes) }
  }
}

// Whether each gold ray meets the ringed cell or a blue ray, on a pane whose count isn't zero.
pub spec fn Hint.wastes_no_light(self, clues: Clues) -> Bool {
  every ray in @lit + @faint_lit {
    meets(ray, @dark + @faint_dark, clues)
      or (not @holds_paper and ray.crosses(@cell) and clues.quota(@cell.depth) != 0)
  }
}

pub spec fn meets(ray: Spot, others: [Spot], clues: Clues) -> Bool {
  any other in others {
    any depth: Depth {
      clues.quota(depth) != 0 and ray.crosses(other.crossing(depth))
    }
  }
}

// Whether its cell is clear because of its pane's count.
pub spec fn Hint.is_cleared_by_quota(self) -> Bool { @reason is :zero_count | :pane_full }

pub spec fn Hint.outlines_pane_of(self, answer: Panes) -> Bool {
  every cell: Cell {
    @outlined.has(cell) == (cell.depth == @cell.depth and answer.has_paper(cell))
  }
}

// Whether it rings the cell, is right about it, and has the rays that any hint must.
pub spec fn Hint.answers(self, cell: Cell, puzzle: Puzzle) -> Bool {
  @cell == cell
    and @holds_paper == puzzle.solution.has_paper(cell)
    and @rests_on == cell_rests_on(cell, puzzle)
    and @quotes(puzzle.clues)
    and @is_justified(puzzle.clues)
    and @wastes_no_light(puzzle.clues)
    and (@dark.is_empty() and @lit.is_empty()) == @is_cleared_by_quota()
    and (@reason == :zero_count) == (puzzle.clues.quota(cell.depth) == 0)
    and (not @is_cleared_by_quota() or (not @holds_paper and @outlines_pane_of(puzzle.solution)))
    and (@holds_paper
      or (@dark.is_empty() and @lit.size <= 1 and every ray in @lit { ray.crosses(cell) }))
    and (@reason is not :counting(_) or is_found_by_counting(cell, puzzle))
}

spec fn is_found_by_counting(cell: Cell, puzzle: Puzzle) -> Bool {
  any step in puzzle.steps { step is :counting(_, _, _) and step.square() == cell }
}
