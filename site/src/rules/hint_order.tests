import ./examples {
  far, far_square, hint_on, marked, middle, muddle, near, near_square, puzzle_showing, sample,
  sample_count, scene, spot_at,
}
import ./hint_words { explain }
import ./optics { Wall }
import ./setter { set_puzzle }
import ./slow_model { arguments, model_rests_on, rests_directly_on }

test "paper on a lit ray is pointed out before anything else" {
  puzzle = puzzle_showing(Wall.small.spots(), also: middle(3, 3))
  wrong = middle(1, 3)
  hint = hint_on(marked([wrong]), puzzle)
  expect hint
    == Hint { cell: wrong, holds_paper: false, reason: :lit_ray, lit: [spot_at(:left, 1, 5)] }
}

test "Hint takes the cells that were ruled out wrongly, and then goes on as it did" {
  puzzle = scene(10)
  var board = marked([], [far(8, 9), far(3, 3)])
  for cell in [far(3, 3), far(8, 9), middle(3, 3)] {
    hint = hint_on(board, puzzle)
    expect hint.cell == cell
    expect explain(hint, puzzle.clues, board).ends_with("You ruled it out wrongly.")
      == (cell.depth == :far)
    hint.apply(edit board)
  }
}

test "Hint says nothing of a mistake that it can't yet prove" {
  puzzle = scene(4)
  (board, first) = (marked([middle(1, 2)]), hint_on(Panes(), puzzle))
  expect first.cell == middle(3, 1) and hint_on(board, puzzle) == first
  expect explain(first, puzzle.clues, board) == explain(first, puzzle.clues, Panes())
}

test "paper on a lit ray comes before a nearer mistake, even on a pane whose count is zero" {
  expect hint_on(marked([far(1, 1)], [middle(3, 2)]), scene(2)).cell == far(1, 1)
  expect hint_on(marked([near(1, 1), far(1, 1)]), scene(2)).cell == far(1, 1)

  panes = marked([near(2, 1)])
  puzzle = set_puzzle(panes, :small, :gentle, 0)
  expect hint_on(marked([far(1, 6)], [near(2, 1)]), puzzle).cell == far(1, 6)
}

test "among squares on lit rays, Hint goes by ray, and by cell on panes whose count is zero" {
  // The left lamp's first lit ray is in the top row, and crosses far (1,1) and near (1,1).
  expect hint_on(marked([near(1, 2), far(1, 1)]), scene(1)).cell == far(1, 1)
  expect hint_on(marked([near(1, 1), far(1, 1)]), scene(1)).cell == near(1, 1)

  puzzle = set_puzzle(marked([near(2, 1)]), :small, :gentle, 0)
  expect hint_on(marked([middle(2, 3), far(1, 1)]), puzzle).cell == middle(2, 3)
}

test "from any muddle, each hint is Ask's answer for the first provable mistake, or the next square" {
  set_time_limit(2m)
  puzzle = sample(each(0..sample_count))
  (clues, by_hint, direct) = (puzzle.clues, arguments(puzzle), rests_directly_on(puzzle))
  for seed in 0..8 {
    var board = muddle(puzzle, seed)
    while next_hint(puzzle, board) is some(hint) {
      provable = clues.wall.cells().filter(cell => {
        board.at(cell) != :blank
          and board.has_paper(cell) != puzzle.solution.has_paper(cell)
          and model_rests_on(cell, direct).all(square => board.has_paper(square))
      })

      lit = provable.filter(cell => clues.lit.any(spot => spot.crosses(cell)))
      first = (if lit.is_empty() { provable } else { lit }).min_by(
        cell => (Int(cell.depth), cell.row, cell.column)
      )
      if lit.any(cell => clues.quota(cell.depth) != 0) {
        expect lit.has(hint.cell) and hint.reason == :lit_ray
        expect hint == answer_for(hint.cell, puzzle)
      } else if first is some(cell) {
        expect hint == answer_for(cell, puzzle)
      } else {
        expect hint == by_hint.values().first_where(it => not board.has_paper(it.hint.cell))?.hint
        expect board.at(hint.cell) == :blank
      }

      hint.apply(edit board)
    }

    expect clues.fit(board)
  }
}

test "it takes a hint for each missing square, and none for a solved puzzle" {
  puzzle = puzzle_showing(Wall.small.spots())
  var board = Panes()
  expect take_every_hint(puzzle, edit board) == 2
  expect board.squares(:small) == [near_square, far_square]
  expect take_every_hint(puzzle, edit board) == 0
}
