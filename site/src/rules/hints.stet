// A hint settles one cell. Its rays and the panes' counts are enough to justify it, whatever the
// player has placed or guessed.
import ./clues { Clues }
import ./optics { Cell, Depth, Spot }
import ./panes { Panes }
import ./puzzle { Puzzle }
import ./rests_on { cell_rests_on }

part hint_specs

pub type Reason =
  // The cell is clear, since its pane's count is zero.
  | zero_count
  // It's clear, since it's on a lit ray.
  | lit_ray
  // It holds paper, since a dark ray's other two cells are clear.
  | only_way
  // It holds paper, since the crowded pane has too few squares to stop several dark rays.
  | counting(crowded: Depth)
  // It's clear, since its pane's squares are all elsewhere.
  | pane_full

pub data Hint {
  cell: Cell,
  holds_paper: Bool,
  reason: Reason,
  // These rays are drawn brightly, and are the ones that its words argue from.
  dark: List<Spot> = [],
  lit: List<Spot> = [],
  // The rays' cells on these panes are clear because the pane has all of its squares.
  full_panes: List<Depth> = [],
  // These are the squares that rests_on.stet defines, in the order that the solver finds them.
  rests_on: List<Cell> = [],
  // These are the rest of the rays that found those squares.
  faint_dark: List<Spot> = [],
  faint_lit: List<Spot> = [],
  // If its cell is clear because the pane is full, these are the pane's squares, which are
  // outlined.
  outlined: List<Cell> = [],
}

// The squares that it rests on and that these panes lack. With none, it can be shown at once.
pub fn Hint.missing_from(self, board: Panes) -> List<Cell> {
  @rests_on.filter(cell => not board.has_paper(cell))
}

// Whether the hint relies on how many squares have been found on this pane.
pub fn Hint.relies_on(self, depth: Depth) -> Bool {
  @full_panes.has(depth) or match @reason {
    :zero_count | :lit_ray | :only_way => false
    :counting(crowded) => depth == crowded
    :pane_full => depth == @cell.depth
  }
}

pub fn Hint.apply(self, edit board: Panes) {
  // It settles the ringed cell, rules out the cells on its gold rays, and touches nothing else.
  claim board.at(@cell) == if @holds_paper { :paper } else { :clear }
  claim every cell: Cell {
    cell == @cell
      or board.at(cell)
        == if @lit.any(ray => ray.crosses(cell)) { :clear } else { old board.at(cell) }
  }

  for spot in @lit { board.clear_ray(spot) }
  board.set(@cell, if @holds_paper { :paper } else { :clear })
}

// Whether the player has marked its cell rightly, which leaves nothing to do.
pub fn Hint.confirms(self, board: Panes) -> Bool {
  board.at(@cell) == if @holds_paper { :paper } else { :clear }
}

// The cells in which the hint's lit rays meet its dark ones, on panes whose count isn't zero.
pub fn Hint.cells_cleared_by_light(self, clues: Clues) -> List<Cell> {
  var cells = List<Cell>()
  for spot in @dark {
    for depth in Depth.all.filter(it => clues.quota(it) != 0) {
      cell = spot.crossing(depth)
      if not cells.has(cell) and @lit.any(ray => ray.crosses(cell)) { cells.push(cell) }
    }
  }

  cells
}
