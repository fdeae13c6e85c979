// Ask's answer for a cell, by the four rules that README.md gives under "Asking about a cell".
import ./clues { Clues }
import ./hint_rays { grants, hint_from, lacks_only_faint_rays, with_faint_rays }
import ./hints { Hint }
import ./optics { Cell, Depth }
import ./panes { Panes, true_marks_count }
import ./puzzle { Puzzle }
import ./steps { has_finds, is_found_by }

part proofs/answers

// The hint that rings this cell. It depends on nothing that the player has marked.
pub fn answer_for(cell: Cell, puzzle: Puzzle) -> Hint {
  claim result.answers(cell, puzzle)
  claim never panics

  // The first rule that applies gives it, and only the last rests on other squares.
  spec blue = result.dark.size
  spec gold = result.lit.size
  spec stands_alone =
    result.rests_on.is_empty() and (result.faint_dark + result.faint_lit).is_empty()
  claim if puzzle.clues.quota(cell.depth) == 0 {
    not result.holds_paper and blue == 0 and gold == 0 and stands_alone
  } else if puzzle.clues.lit.any(ray => ray.crosses(cell)) {
    not result.holds_paper and blue == 0 and gold == 1 and stands_alone
  } else if any spot in puzzle.clues.dark { puzzle.clues.leave_only(cell, spot) } {
    result.holds_paper and blue == 1 and gold <= 2 and stands_alone
  } else {
    result.holds_paper or every square in result.outlined { result.rests_on.has(square) }
  }

  clues = puzzle.clues
  if clues.quota(cell.depth) == 0 {
    proof bare_pane_is_clear(cell.depth, clues)
    return Hint { cell, holds_paper: false, reason: :zero_count }
  }

  if clues.lit.first_where(ray => ray.crosses(cell)) is some(ray) {
    return Hint { cell, holds_paper: false, reason: :lit_ray, lit: [ray] }
  }

  steps = puzzle.shortcuts
  proof shortcuts_find_all(puzzle)
  if steps.find_where(step => step.square() == cell) is some(i) {
    return hint_from(steps[i], steps[..i], clues)
  }

  outlined = clues.wall.pane(cell.depth).filter(it => puzzle.solution.has_paper(it))
  hint = Hint { cell, holds_paper: false, reason: :pane_full, outlined }
  proof clearing_lacks_only_faint_rays(hint, puzzle)
  proof last_chance_holds_paper(cell, puzzle)
  with_faint_rays(hint, steps, clues)
}
