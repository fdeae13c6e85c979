// Tests the answer for each cell against a slow model, which is written from the README's rules.
import ./examples {
  far, hint_on, marked, middle, muddle, near, sample, sample_count, scene, spot_at,
}
import ./hint_words { explain }
import ./hints { Hint, answer_for, next_hint }
import ./optics { Cell, Depth }
import ./panes { Panes }
import ./puzzle { Puzzle }
import ./setter { set_puzzle }

// Which of the four rules answers the cell.
fn rule_for(cell: Cell, puzzle: Puzzle) -> Int {
  if plain_rule_for(cell, puzzle) is some(rule) { return rule }
  for spot in puzzle.clues.dark {
    others = Depth.all.map(depth => spot.crossing(depth)).filter(other => other != cell)
    if others.size == 2 and others.all(other => plain_rule_for(other, puzzle) is not none) {
      return 3
    }
  }

  4
}

fn plain_rule_for(cell: Cell, puzzle: Puzzle) -> Int? {
  if puzzle.solution.paper_count(cell.depth) == 0 { return 1 }
  if puzzle.clues.lit.any(spot => spot.crossing(cell.depth) == cell) { 2 } else { none }
}

// What Hint says of a square, and the squares that were on the panes by then.
data Argument { hint: Hint, placed: List<Cell> }

fn arguments(puzzle: Puzzle) -> Map<Cell, Argument> {
  var board = Panes(), found = Map<Cell, Argument>()
  while next_hint(puzzle, board) is some(hint) {
    found[hint.cell] = Argument { hint, placed: board.squares(puzzle.clues.wall) }
    hint.apply(edit board)
  }

  found
}

// For each cell, the squares that its own argument relies on.
pub fn rests_directly_on(puzzle: Puzzle) -> Map<Cell, List<Cell>> {
  by_hint = arguments(puzzle)
  Map.of(puzzle.clues.wall.cells(), cell => {
    if rule_for(cell, puzzle) < 4 { return (cell, List<Cell>()) }
    argument = by_hint.get(cell)
      else return (cell, by_hint.keys().filter(square => square.depth == cell.depth))
    (
      cell,
      argument.placed.filter(square => {
        argument.hint.full_panes.has(square.depth)
          or argument.hint.reason == :counting(square.depth)
      }),
    )
  })
}

pub fn model_rests_on(cell: Cell, direct: Map<Cell, List<Cell>>) -> Set<Cell> {
  var squares = Set<Cell>(), waiting: List<Cell> = [cell]
  while waiting.pop() is some(next) {
    for square in direct.get(next) else panic("not on the panes") {
      if not squares.has(square) { waiting.push(square) }
      squares.add(square)
    }
  }

  squares
}

test "every cell is answered by the first rule that applies, and rests on what the model says" {
  set_time_limit(2m)
  puzzle = sample(each(0..sample_count))
  (by_hint, direct) = (arguments(puzzle), rests_directly_on(puzzle))
  for cell in puzzle.clues.wall.cells() {
    answer = answer_for(cell, puzzle)
    expect answer.cell == cell and answer.holds_paper == puzzle.solution.has_paper(cell)
    expect Set.of(answer.rests_on) == model_rests_on(cell, direct)
    expect Set.of(answer.rests_on).size == answer.rests_on.size

    // There's no faint blue ray but those of the squares that it rests on.
    expect answer.faint_dark.all(spot => answer.rests_on.any(square => spot.crosses(square)))
    has_faint = not (answer.faint_dark + answer.faint_lit).is_empty()
    expect has_faint == not answer.rests_on.is_empty()
    bright = (answer.dark.size, answer.lit.size)
    match rule_for(cell, puzzle) {
      1 => expect answer.reason == :zero_count and bright == (0, 0)
      2 => expect bright == (0, 1) and answer.lit[0].crosses(cell)
      3 => expect answer.reason == :only_way and bright.0 == 1 and bright.1 <= 2
      else => if by_hint.get(cell) is some(argument) {
        expect (answer.reason, answer.dark) == (argument.hint.reason, argument.hint.dark)
      } else {
        expect answer.reason == :pane_full and bright == (0, 0)
      }
    }
  }
}

test "two rays settle the far square that Hint leaves until late in scene 10" {
  answer = answer_for(far(8, 9), scene(10))
  expect answer.holds_paper and answer.dark == [spot_at(:right, 8, 9)]
  expect answer.lit.size == 1 and answer.lit[0].crosses(middle(5, 5))
  expect answer.faint_dark.is_empty() and answer.faint_lit.is_empty()
}

test "a square doesn't rest on those that Hint only happened to use for the ones that it does rest on" {
  answer = answer_for(middle(4, 3), scene(3))
  expect Set.of(answer.rests_on)
    == Set.of([far(1, 5), far(2, 5), far(1, 6), far(2, 4), far(3, 5), far(3, 6)])
}

test "Hint takes the cells that were ruled out wrongly, and then goes on as it did" {
  puzzle = scene(10)
  var board = marked([], [far(8, 9), far(3, 3)])
  for cell in [far(3, 3), far(8, 9), middle(3, 3)] {
    hint = hint_on(board, puzzle)
    expect hint.cell == cell
    expect explain(hint, puzzle.clues, board).ends_with("You ruled it out wrongly.")
      == (cell.depth == :far)
    hint.apply(edit board)
  }
}

test "Hint says nothing of a mistake that it can't yet prove" {
  puzzle = scene(4)
  (board, first) = (marked([middle(1, 2)]), hint_on(Panes(), puzzle))
  expect first.cell == middle(3, 1) and hint_on(board, puzzle) == first
  expect explain(first, puzzle.clues, board) == explain(first, puzzle.clues, Panes())
}

test "paper on a lit ray comes before a nearer mistake, even on a pane whose count is zero" {
  expect hint_on(marked([far(1, 1)], [middle(3, 2)]), scene(2)).cell == far(1, 1)
  expect hint_on(marked([near(1, 1), far(1, 1)]), scene(2)).cell == far(1, 1)

  panes = marked([near(2, 1)])
  puzzle = set_puzzle(panes, :small, :gentle, 0)
  expect hint_on(marked([far(1, 6)], [near(2, 1)]), puzzle).cell == far(1, 6)
}

test "among squares on lit rays, Hint goes by ray, and by cell on panes whose count is zero" {
  // The left lamp's first lit ray is in the top row, and crosses far (1,1) and near (1,1).
  expect hint_on(marked([near(1, 2), far(1, 1)]), scene(1)).cell == far(1, 1)
  expect hint_on(marked([near(1, 1), far(1, 1)]), scene(1)).cell == near(1, 1)

  puzzle = set_puzzle(marked([near(2, 1)]), :small, :gentle, 0)
  expect hint_on(marked([middle(2, 3), far(1, 1)]), puzzle).cell == middle(2, 3)
}

test "from any muddle, each hint is Ask's answer for the first provable mistake, or the next square" {
  set_time_limit(2m)
  puzzle = sample(each(0..sample_count))
  (clues, by_hint, direct) = (puzzle.clues, arguments(puzzle), rests_directly_on(puzzle))
  for seed in 0..8 {
    var board = muddle(puzzle, seed)
    while next_hint(puzzle, board) is some(hint) {
      provable = clues.wall.cells().filter(cell => {
        board.at(cell) != :blank
          and board.has_paper(cell) != puzzle.solution.has_paper(cell)
          and model_rests_on(cell, direct).all(square => board.has_paper(square))
      })

      lit = provable.filter(cell => clues.lit.any(spot => spot.crosses(cell)))
      first = (if lit.is_empty() { provable } else { lit }).min_by(
        cell => (Int(cell.depth), cell.row, cell.column)
      )
      if lit.any(cell => clues.quota(cell.depth) != 0) {
        expect lit.has(hint.cell) and hint.reason == :lit_ray
        expect hint == answer_for(hint.cell, puzzle)
      } else if first is some(cell) {
        expect hint == answer_for(cell, puzzle)
      } else {
        expect hint == by_hint.values().first_where(it => not board.has_paper(it.hint.cell))?.hint
        expect board.at(hint.cell) == :blank
      }

      hint.apply(edit board)
    }

    expect clues.fit(board)
  }
}
