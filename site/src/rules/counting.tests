import ./hints { next_hint }
import ./panes { Panes }
import ./place { Place }

// Takes a link's hints from empty panes, and listens for one that argues by counting.
pub fn hints_count(code: Str) -> Bool {
  puzzle = (Place.from_code(code) else panic("a broken link")).staging().puzzle()
  var board = Panes()
  while next_hint(puzzle, board) is some(hint) {
    if hint.explain(puzzle.clues).contains("too few to stop them all") { return true }
    hint.apply(edit board)
  }

  false
}
