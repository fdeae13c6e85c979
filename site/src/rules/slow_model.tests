// A slow model of what each cell rests on, which is written from the README's rules. It's kept
// apart from the code that it checks, however alike they look.
import ./hint_order { next_hint }
import ./hints { Hint }
import ./optics { Cell, Depth }
import ./panes { Panes }
import ./puzzle { Puzzle }

// Which of the four rules answers the cell.
pub fn rule_for(cell: Cell, puzzle: Puzzle) -> Int {
  if plain_rule_for(cell, puzzle) is some(rule) { return rule }
  for spot in puzzle.clues.dark {
    others = Depth.all.map(depth => spot.crossing(depth)).filter(other => other != cell)
    if others.size == 2 and others.all(other => plain_rule_for(other, puzzle) is not none) {
      return 3
    }
  }

  4
}

fn plain_rule_for(cell: Cell, puzzle: Puzzle) -> Int? {
  if puzzle.solution.paper_count(cell.depth) == 0 { return 1 }
  if puzzle.clues.lit.any(spot => spot.crossing(cell.depth) == cell) { 2 } else { none }
}

// What Hint says of a square, and the squares that were on the panes by then.
pub data Argument { hint: Hint, placed: List<Cell> }

pub fn arguments(puzzle: Puzzle) -> Map<Cell, Argument> {
  var board = Panes(), found = Map<Cell, Argument>()
  while next_hint(puzzle, board) is some(hint) {
    found[hint.cell] = Argument { hint, placed: board.squares(puzzle.clues.wall) }
    hint.apply(edit board)
  }

  found
}

// For each cell, the squares that its own argument relies on.
pub fn rests_directly_on(puzzle: Puzzle) -> Map<Cell, List<Cell>> {
  by_hint = arguments(puzzle)
  Map.of(puzzle.clues.wall.cells(), cell => {
    if rule_for(cell, puzzle) < 4 { return (cell, List<Cell>()) }
    argument = by_hint.get(cell)
      else return (cell, by_hint.keys().filter(square => square.depth == cell.depth))
    (
      cell,
      argument.placed.filter(square => {
        argument.hint.full_panes.has(square.depth)
          or argument.hint.reason == :counting(square.depth)
      }),
    )
  })
}

pub fn model_rests_on(cell: Cell, direct: Map<Cell, List<Cell>>) -> Set<Cell> {
  var squares = Set<Cell>(), waiting: List<Cell> = [cell]
  while waiting.pop() is some(next) {
    for square in direct.get(next) else panic("not on the panes") {
      if not squares.has(square) { waiting.push(square) }
      squares.add(square)
    }
  }

  squares
}
