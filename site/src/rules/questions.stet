// What the player is shown when they ask about a cell: its answer, or else a step toward that.
import ./answers { answer_for, shortcuts_find_all }
import ./hints { Hint }
import ./optics { Cell }
import ./panes { Panes }
import ./puzzle { Puzzle }
import ./rests_on { cell_rests_on, is_first_find, panes_relied_on, rests_on_earlier_squares }

part proofs/questions

// The cell that was asked about, while this many of the squares that it rests on are missing.
pub data Waiting { cell: Cell, missing: Int }

pub data Reply { hint: Hint, waiting: Waiting? = none }

pub fn reply_to(cell: Cell, puzzle: Puzzle, board: Panes) -> Reply {
  spec lacking = cell_rests_on(cell, puzzle).filter(square => not board.has_paper(square))

  // The cell is answered just when all that it rests on is there. Until then, what's shown is one
  // of the missing squares, and never the cell itself.
  claim if result.waiting is some(waiting) {
    waiting.cell == cell and waiting.missing == lacking.size and lacking.has(result.hint.cell)
  } else {
    lacking.is_empty() and result.hint.cell == cell
  }

  claim if result.waiting is not none { result.hint.cell != cell and result.hint.holds_paper }

  // Whatever is shown is that cell's own answer, which rests on no square that's missing.
  claim result.hint.answers(result.hint.cell, puzzle)
  claim every square in result.hint.rests_on { board.has_paper(square) }
  claim never panics

  answer = answer_for(cell, puzzle)
  missing = answer.missing_from(board)

  // A square only rests on earlier ones, so the first that's missing can be answered at once.
  first = missing.first() else return Reply { hint: answer }
  proof first_missing_is_ready(first, cell, puzzle, board)
  Reply { hint: answer_for(first, puzzle), waiting: Waiting { cell, missing: missing.size } }
}
