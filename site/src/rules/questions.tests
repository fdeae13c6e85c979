import ./examples { far, marked, middle, muddle, near, sample, sample_count, scene }
import ./hint_words { explain_reply }
import ./slow_model { model_rests_on, rests_directly_on }

// Takes each step on the way to this cell's answer, and returns the squares that they placed.
fn take_steps(cell: Cell, puzzle: Puzzle, edit board: Panes) -> List<Cell> {
  var placed = List<Cell>()
  while reply_to(cell, puzzle, board) is Reply { hint, waiting: some(_) } {
    placed.push(hint.cell)
    hint.apply(edit board)
  }

  placed
}

fn words(cell: Cell, puzzle: Puzzle, board: Panes) -> Text {
  explain_reply(reply_to(cell, puzzle, board), puzzle.clues, board)
}

test "a clear cell waits for all of its pane's squares, and for no others" {
  puzzle = scene(4)
  var board = Panes()
  expect words(far(1, 3), puzzle, board)
    .starts_with("8 squares are missing before the “?” can be answered. Something stops")
  expect take_steps(far(1, 3), puzzle, edit board)
    == [far(8, 2), far(1, 5), far(6, 5), far(2, 6), far(5, 6), far(3, 5), far(8, 5), far(7, 6)]
  hint = reply_to(far(1, 3), puzzle, board).hint
  expect hint.cell == far(1, 3) and not hint.holds_paper and (hint.dark + hint.lit).is_empty()
  expect hint.faint_dark.size == 8 and board.paper_count(:middle) == 0
}

test "a lucky guess isn't confirmed until the squares that it rests on are there" {
  puzzle = scene(3)
  var board = marked([middle(4, 3), far(1, 5), far(2, 5), far(1, 6)])
  expect words(middle(4, 3), puzzle, board).starts_with("3 squares are missing")
  expect not words(middle(4, 3), puzzle, board).contains("right")
  expect take_steps(middle(4, 3), puzzle, edit board) == [far(2, 4), far(3, 5), far(3, 6)]
  expect words(middle(4, 3), puzzle, board).contains("Your square is right.")
}

test "a square can wait for one on another pane" {
  puzzle = scene(11)
  var board = Panes()
  expect words(middle(5, 2), puzzle, board).starts_with("1 square is missing")
  expect take_steps(middle(5, 2), puzzle, edit board) == [near(1, 1)]
  expect words(middle(5, 2), puzzle, board).ends_with(
    "The near pane has no squares to spare. So the ringed middle cell holds paper. "
      + "Faint rays prove the counted squares."
  )
}

test "from any muddle, a question shows just the missing squares, one at a time, and is answered" {
  set_time_limit(2m)
  index = each(0..sample_count)
  puzzle = sample(index)
  direct = rests_directly_on(puzzle)
  for i, cell in puzzle.clues.wall.cells() {
    var board = muddle(puzzle, index * 1000 + i)
    var missing = model_rests_on(cell, direct).filter(square => not board.has_paper(square))
    last = answer_for(cell, puzzle)
    while not missing.is_empty() {
      reply = reply_to(cell, puzzle, board)
      shown = reply.hint.cell
      expect reply.waiting == Waiting { cell, missing: missing.size }
      expect missing.has(shown) and reply.hint == answer_for(shown, puzzle)
      expect model_rests_on(shown, direct).all(square => board.has_paper(square))

      // The last answer draws every ray that was shown on the way.
      expect (reply.hint.dark + reply.hint.faint_dark).all(
        ray => (last.dark + last.faint_dark).has(ray)
      )
      expect (reply.hint.lit + reply.hint.faint_lit).all(
        ray => (last.lit + last.faint_lit).has(ray)
      )

      // Nothing hints at what the cell holds, or changes its mark.
      mark = board.at(cell)
      var unmarked = copy board
      unmarked.set(cell, :blank)
      expect words(cell, puzzle, unmarked) == explain_reply(reply, puzzle.clues, board)
      reply.hint.apply(edit board)
      expect board.at(cell) == mark and not reply.hint.dark.is_empty()
      missing.retain(square => square != shown)
    }

    expect reply_to(cell, puzzle, board) == Reply { hint: last }
  }
}

test "a question is followed to its end from panes that are wholly wrong" {
  puzzle = scene(11)
  (cells, squares) = (puzzle.clues.wall.cells(), puzzle.solution.squares(:large))
  var board = marked(cells.filter(cell => not squares.has(cell)), squares)
  (last, shown) = follow_question(far(1, 1), puzzle, edit board)
  expect last.cell == far(1, 1) and board.at(far(1, 1)) == :clear
  expect Set.of(shown) == Set.of(squares) and shown.size == 20
}
