import random
import ./optics { Lamp, Wall }
import ./setter { Level, scatter, set_puzzle }

fn at(lamp: Lamp, column: Int, row: Int) -> Spot { Spot { lamp, column, row } }

const near_square = Cell { depth: :near, column: 1, row: 0 }
const far_square = Cell { depth: :far, column: 7, row: 5 }

fn puzzle_showing(spots: [Spot]) -> Puzzle {
  panes = Panes.with_paper([near_square, far_square])
  Puzzle.of(panes, Clues.of(panes, :small, spots), true) else panic("not a puzzle")
}

fn hint_on(puzzle: Puzzle, paper: [Cell]) -> Hint {
  next_hint(puzzle, Panes.with_paper(paper)) else panic("no hint")
}

test "a hint for a square has its dark ray, and the lit ray that rules out another cell" {
  puzzle = puzzle_showing(Wall.small.spots_under(:left) + [at(:right, 3, 0)])
  hint = hint_on(puzzle, [])
  expect (hint.cell, hint.dark) == (near_square, [at(:left, 3, 0)])
  expect hint.lit == [at(:left, 2, 0), at(:right, 3, 0)]
  expect hint.explain(puzzle.clues)
    == "Something stops the blue ray, since its spot is dark. "
      + "The gold rays clear its middle and far cells. So the ringed near cell holds paper."
}

test "paper on a lit ray is pointed out before anything else" {
  puzzle = puzzle_showing(Wall.small.spots())
  wrong = Cell { depth: :middle, column: 0, row: 2 }
  hint = hint_on(puzzle, [wrong])
  expect hint == Hint { cell: wrong, holds_paper: false, reason: :lit_ray, lit: [at(:left, 0, 4)] }
}

test "a hint can count squares" {
  puzzle = puzzle_showing([at(:left, 3, 0), at(:left, 4, 0), at(:left, 7, 5)])
  expect hint_on(puzzle, []).explain(puzzle.clues)
    == "2 dark rays cross the ringed near cell. The middle pane has no squares to spare. "
      + "The far pane has only 1 square not yet proved, too few to stop them all. "
      + "So the ringed cell holds paper."

  extra = hint_on(puzzle, [near_square, Cell { depth: :near, column: 0, row: 1 }])
  expect extra.dark == [at(:left, 3, 0)]
  expect extra.explain(puzzle.clues)
    == "The near pane holds 1 square, and the blue ray shows where. The ringed one has to go."
}

// Checks a hint as a doubtful player would, from its own rays and the squares that are proved.
fn expect_justified(hint: Hint, puzzle: Puzzle, board: Panes) {
  clues = puzzle.clues
  expect hint.lit.all(spot => clues.lit.has(spot)) and hint.dark.all(spot => clues.dark.has(spot))
  found = puzzle.steps.filter_map(step => step.square())
  placed = found.find_where(cell => not board.has_paper(cell)) else found.size
  proved = Panes.with_paper(found[..placed])
  expect hint.full_panes.all(depth => proved.paper_count(depth) == clues.quota(depth))

  // These are the cells that could stop each dark ray.
  ways = hint.dark.map(spot => Depth.all.map(depth => spot.crossing(depth)).filter(cell => {
    is_spare = hint.full_panes.has(cell.depth) and not proved.has_paper(cell)
    not is_spare and not hint.lit.any(ray => ray.crosses(cell))
  }))

  match hint.reason {
    :lit_ray => expect hint.lit.any(ray => ray.crosses(hint.cell))
    :only_way => expect ways == [[hint.cell]]
    :only_thrifty_way(crowded) => {
      expect ways.all(cells => cells.size == 2 and cells.has(hint.cell))
      others = Set.of(ways.flat_map(cells => cells.filter(cell => cell.depth == crowded)))
      expect others.size == hint.dark.size and not others.any(cell => proved.has_paper(cell))
      expect proved.paper_count(crowded) + others.size - 1 == clues.quota(crowded)
    }
    :pane_full => {
      squares = Set.of(hint.dark.map(spot => spot.crossing(hint.cell.depth)))
      expect squares.size == clues.quota(hint.cell.depth) and not squares.has(hint.cell)
      expect squares.all(cell => proved.has_paper(cell))
    }
  }
}

test "hints lead from any muddle to the answer, and each is justified by its own rays" {
  level = each(Level.gentle, Level.tricky, Level.fiendish)
  for seed in 0..12 {
    wall = Wall.all[seed % 3]
    puzzle = set_puzzle(scatter(wall, seed), wall, level, seed)
    var rng = random.new(seed)
    var board = Panes.with_paper(rng.sample(wall.cells(), 5 * (seed % 4)))
    while next_hint(puzzle, board) is some(hint) {
      expect not puzzle.clues.fit(board)
      expect_justified(hint, puzzle, board)
      hint.apply(edit board)
    }

    expect puzzle.clues.fit(board)
  }
}

test "it takes a hint for each missing square, and none for a solved puzzle" {
  puzzle = puzzle_showing(Wall.small.spots())
  var board = Panes()
  expect take_every_hint(puzzle, edit board) == 2
  expect board.squares(:small) == [near_square, far_square]
  expect take_every_hint(puzzle, edit board) == 0
}
