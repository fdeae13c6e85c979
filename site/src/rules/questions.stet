// What the player is shown when they ask about a cell: its answer, or else a step toward that.
import ./clues { Clues }
import ./hints { Hint, answer_for }
import ./optics { Cell }
import ./panes { Panes }
import ./puzzle { Puzzle }

// The cell that was asked about, while this many of the squares that it rests on are missing.
pub data Waiting { cell: Cell, missing: Int }

pub data Reply { hint: Hint, waiting: Waiting? = none }

pub fn reply_to(cell: Cell, puzzle: Puzzle, board: Panes) -> Reply {
  answer = answer_for(cell, puzzle)
  missing = answer.missing_from(board)

  // A square only rests on earlier ones, so the first that's missing can be answered at once.
  first = missing.first() else return Reply { hint: answer }
  Reply { hint: answer_for(first, puzzle), waiting: Waiting { cell, missing: missing.size } }
}

pub fn Reply.explain(self, clues: Clues, board: Panes) -> Text {
  words = @hint.explain(clues, board)
  waiting = @waiting else return words
  "{waiting.missing.with_noun("square is", "squares are")} missing before the “?” can be answered. {words}"
}
