// A puzzle that's fit to play. There's no way to make one that breaks these claims.
import ./clues { Clues }
import ./optics { Cell }
import ./panes { Panes, same_paper_counts }
import ./solver { solve }
import ./steps {
  Step, account_for, are_shortcuts, are_sound, follow_in_order, found_squares_show,
  shortcuts_follow, with_shortcuts,
}

pub type Puzzle {
  pub readonly clues: Clues,
  pub readonly solution: Panes,
  pub readonly steps: List<Step>,
  // The same steps as a question takes them.
  pub readonly shortcuts: List<Step>,
}
  // It has an answer, and no other.
  claim @clues.fit(@solution)
  claim every answer: Panes {
    if @clues.fit(answer) { answer.has_same_paper(@solution) }
  }
  // No square is hidden: each is all that shades some spot that the player can see.
  claim every cell in @solution.squares(@clues.wall) {
    any spot in @clues.dark { @solution.shades_alone(cell, spot) }
  }
  claim @solution.is_within(@clues.wall)
  // The steps that hints come from are right, and leave nothing out.
  claim are_sound(@steps, @clues) and account_for(@steps, @solution, @clues)
  claim follow_in_order(@steps, @clues)
  claim are_shortcuts(@shortcuts, @steps, @clues) and follow_in_order(@shortcuts, @clues)

// Returns none if the clues leave any doubt about these panes.
pub fn Puzzle.of(panes: Panes, clues: Clues, may_count: Bool) -> Puzzle? {
  proved require panes.is_within(clues.wall)
  claim (result is none) == (not clues.fit(panes) or solve(clues, may_count) is none)
  claim if result is some(puzzle) {
    identical(puzzle.solution, panes) and identical(puzzle.clues, clues)
  }

  if not clues.fit(panes) { return none }
  reasoning = try solve(clues, may_count)
  proof same_paper_counts(panes, reasoning.known)
  prove every cell in panes.squares(clues.wall) { not panes.is_hidden(cell, clues.dark) } by {
    found_squares_show(cell, panes, reasoning.steps, clues)
  }

  shortcuts = with_shortcuts(reasoning.steps, clues)
  proof shortcuts_follow(shortcuts, reasoning.steps, clues)
  Puzzle { clues, solution: panes, steps: reasoning.steps, shortcuts }
}

// Whether one of its hints argues that a pane has too few squares to stop several rays.
pub fn Puzzle.takes_counting(self) -> Bool { @steps.any(step => step is :counting(_, _, _)) }

pub proof fn only_answer_fits(puzzle: Puzzle, board: Panes) {
  claim puzzle.clues.fit(board) == board.has_same_paper(puzzle.solution)

  if board.has_same_paper(puzzle.solution) { same_paper_counts(board, puzzle.solution) }
}
