import random
import ./answers { answer_for }
import ./examples { hint_on, marked, middle, near, near_square, puzzle_showing, scene, spot_at }
import ./hint_order { next_hint }
import ./hint_words { explain }
import ./optics { Wall }
import ./puzzle { Puzzle }
import ./search { choices }
import ./setter { Level, scatter, set_puzzle }

test "a hint for a square has its dark ray, and the lit ray that rules out another cell" {
  puzzle =
    puzzle_showing(Wall.small.spots_under(:left) + [spot_at(:right, 4, 1)], also: middle(3, 3))
  hint = hint_on(Panes(), puzzle)
  expect (hint.cell, hint.dark) == (near_square, [spot_at(:left, 4, 1)])
  expect hint.lit == [spot_at(:left, 3, 1), spot_at(:right, 4, 1)]
  expect explain(hint, puzzle.clues, Panes())
    == "Something stops the blue ray, since its spot is dark. "
      + "The gold rays clear its middle and far cells. So the ringed near cell holds paper."
}

test "a hint can argue by counting" {
  puzzle = puzzle_showing([spot_at(:left, 4, 1), spot_at(:left, 5, 1), spot_at(:left, 8, 6)])
  expect explain(hint_on(Panes(), puzzle), puzzle.clues, Panes())
    == "2 dark rays cross the ringed near cell. The middle pane holds no paper. "
      + "The far pane has only 1 square not yet proved, too few to stop them all. "
      + "So the ringed cell holds paper."

  extra = hint_on(marked([near_square, near(1, 2)]), puzzle)
  expect extra.faint_dark == [spot_at(:left, 4, 1), spot_at(:left, 5, 1)]
  expect explain(extra, puzzle.clues, Panes.with_paper([near_square, extra.cell]))
    == "The near pane holds 1 square, and the faint rays prove the outlined one. "
      + "The ringed one has to go. You placed it wrongly."
}

test "one faint ray can show where a full pane's square is" {
  panes = Panes.with_paper([near_square])
  puzzle =
    Puzzle.of(panes, Clues.of(panes, :small, [spot_at(:left, 4, 1)]), false) else panic("unsolved")
  extra = hint_on(marked([near_square, near(1, 2)]), puzzle)
  expect explain(extra, puzzle.clues, Panes.with_paper([near_square, extra.cell]))
    == "The near pane holds 1 square, and the faint ray proves the outlined one. "
      + "The ringed one has to go. You placed it wrongly."
}

test "paper on a pane whose count is zero needs no ray" {
  puzzle = puzzle_showing([spot_at(:left, 4, 1), spot_at(:left, 5, 1), spot_at(:left, 8, 6)])
  wrong = middle(1, 3)
  hint = hint_on(marked([wrong]), puzzle)
  expect hint == Hint { cell: wrong, holds_paper: false, reason: :zero_count }
  expect explain(hint, puzzle.clues, Panes.with_paper([wrong]))
    == "The middle pane holds no paper, so the ringed square has to go. You placed it wrongly."
}

test "it has none even if it's on a lit ray" {
  hint = hint_on(marked([near(1, 1)]), scene(2))
  expect hint == Hint { cell: near(1, 1), holds_paper: false, reason: :zero_count }
}

test "no gold ray is spent on a pane whose count is zero" {
  puzzle = scene(2)
  hint = hint_on(Panes(), puzzle)
  expect hint.cell == middle(3, 2)
  expect hint.dark + hint.faint_dark == [spot_at(:left, 5, 3)]
  expect hint.lit + hint.faint_lit == [spot_at(:right, 5, 3)]
  expect explain(hint, puzzle.clues, Panes())
    == "Something stops the blue ray, since its spot is dark. The gold ray clears its far cell. "
      + "The near pane holds no paper. So the ringed middle cell holds paper."
}

// Checks the argument that a hint puts in words, from its bright rays and the proved squares.
pub fn expect_justified(hint: Hint, puzzle: Puzzle, board: Panes) {
  clues = puzzle.clues
  expect hint.lit.all(spot => clues.lit.has(spot)) and hint.dark.all(spot => clues.dark.has(spot))
  found = puzzle.steps.filter_map(step => step.square())
  placed = found.find_where(cell => not board.has_paper(cell)) else found.size
  proved = Panes.with_paper(found[..placed])
  expect hint.full_panes.all(depth => proved.paper_count(depth) == clues.quota(depth))

  // No ray is drawn twice, and there are only faint ones if it rests on some proved square.
  rays = hint.dark + hint.lit + hint.faint_dark + hint.faint_lit
  expect Set.of(rays).size == rays.size
  if hint.reason is :lit_ray | :only_way and hint.full_panes.is_empty() {
    expect rays == hint.dark + hint.lit
  }

  // These are the cells that could stop each dark ray.
  ways = hint.dark.map(spot => Depth.all.map(depth => spot.crossing(depth)).filter(cell => {
    is_full = hint.full_panes.has(cell.depth) or clues.quota(cell.depth) == 0
    is_spare = is_full and not proved.has_paper(cell)
    not is_spare and not hint.lit.any(ray => ray.crosses(cell))
  }))

  match hint.reason {
    :zero_count =>
      expect clues.quota(hint.cell.depth) == 0 and hint.outlined.is_empty() and rays.is_empty()
    :lit_ray => expect hint.lit.any(ray => ray.crosses(hint.cell))
    :only_way => expect ways == [[hint.cell]]
    :counting(crowded) => {
      expect ways.all(cells => cells.size == 2 and cells.has(hint.cell))
      others = Set.of(ways.flat_map(cells => cells.filter(cell => cell.depth == crowded)))
      expect others.size == hint.dark.size and not others.any(cell => proved.has_paper(cell))
      expect proved.paper_count(crowded) + others.size - 1 == clues.quota(crowded)
    }
    :pane_full => {
      squares = Set.of(hint.outlined)
      expect squares.size == clues.quota(hint.cell.depth) and not squares.has(hint.cell)
      expect squares.all(cell => proved.has_paper(cell) and cell.depth == hint.cell.depth)
      expect squares.all(cell => hint.faint_dark.any(spot => spot.crosses(cell)))
      expect rays == hint.faint_dark + hint.faint_lit
    }
  }
}

test "hints lead from any muddle to the answer, and each is justified by its own rays" {
  level = each(Level.gentle, Level.tricky, Level.fiendish)
  for seed in 0..12 {
    wall = Wall.all[seed % 3]
    puzzle = set_puzzle(scatter(wall, seed), wall, level, seed)
    var rng = random.new(seed)
    var board = Panes.with_paper(rng.sample(wall.cells(), 5 * (seed % 4)))
    while next_hint(puzzle, board) is some(hint) {
      expect not puzzle.clues.fit(board)
      expect_justified(hint, puzzle, board)
      hint.apply(edit board)
    }

    expect puzzle.clues.fit(board)
  }
}

// Looks for paper that the hint's rays and the counts allow, but that the hint is wrong about. It
// tries every arrangement of the near and middle squares, and shares none of the solver's
// reasoning.
fn can_be_doubted(hint: Hint, clues: Clues) -> Bool {
  (lit, dark) = (hint.lit + hint.faint_lit, hint.dark + hint.faint_dark)
  open = clues.wall.cells().filter(cell => not lit.any(ray => ray.crosses(cell)))
  for on_near in choices(open.filter(cell => cell.depth == :near), clues.quota(:near)) {
    for on_middle in choices(open.filter(cell => cell.depth == :middle), clues.quota(:middle)) {
      var paper = on_near + on_middle
      for spot in dark {
        if not paper.any(cell => spot.crosses(cell)) { paper.push(spot.crossing(:far)) }
      }

      spare = clues.quota(:far) - paper.count(cell => cell.depth == :far)
      if spare < 0 or not paper.all(cell => open.has(cell)) { continue }
      if paper.has(hint.cell) != hint.holds_paper { return true }
      if not hint.holds_paper and hint.cell.depth == :far and spare > 0 and open.has(hint.cell) {
        return true
      }
    }
  }

  false
}

// Takes hints until one rings this square.
fn hint_against(extra: Cell, puzzle: Puzzle) -> Hint {
  var board = Panes.with_paper([extra])
  loop {
    hint = next_hint(puzzle, board) else panic("no hint rang it")
    if hint.cell == extra { return hint }
    hint.apply(edit board)
  }
}

test "the rays for a full pane rule out its extra square" {
  puzzle = scene(4)
  hint = hint_against(middle(1, 2), puzzle)
  expect hint.reason == :pane_full
  expect not can_be_doubted(hint, puzzle.clues)

  // Three of the four middle squares rest on the far pane's eight.
  squares = puzzle.solution.squares(:small)
  for_middle = hint.faint_dark.filter(spot => hint.outlined.has(spot.crossing(:middle)))
  for_far = hint.faint_dark.filter(spot => not for_middle.has(spot))
  expect for_middle.size == 4
  expect Set.of(for_far.map(spot => spot.crossing(:far)))
    == Set.of(squares.filter(cell => cell.depth == :far))
  expect can_be_doubted(Hint { ..hint, faint_dark: for_middle }, puzzle.clues)
}

test "no arrangement that a hint's rays and the counts allow goes against it" {
  seed = each(0..4)
  puzzle = set_puzzle(scatter(:small, seed), :small, :fiendish, seed)
  var board = Panes.with_paper(Wall.small.cells())
  while next_hint(puzzle, board) is some(hint) {
    if hint.reason != :lit_ray { expect not can_be_doubted(hint, puzzle.clues) }
    hint.apply(edit board)
  }

  board = Panes()
  while next_hint(puzzle, board) is some(hint) {
    expect not can_be_doubted(hint, puzzle.clues)
    hint.apply(edit board)
  }
}

test "no arrangement that an answer's rays and the counts allow goes against it, or its squares" {
  set_time_limit(2m)
  seed = each(0..4)
  puzzle = set_puzzle(scatter(:small, seed), :small, :fiendish, seed)
  for cell in Wall.small.cells() {
    answer = answer_for(cell, puzzle)
    if answer.reason == :lit_ray { continue }
    expect not can_be_doubted(answer, puzzle.clues)
    for square in answer.rests_on {
      expect not can_be_doubted(Hint { ..answer, cell: square, holds_paper: true }, puzzle.clues)
    }
  }
}
