// A hint settles one cell: one that the player asked about or has wrong, or else the first square
// of the solver's that their panes lack. Its rays and the panes' counts are enough to justify it,
// whatever the player has placed or guessed.
import ./clues { Clues }
import ./optics { Cell, Depth, Spot }
import ./panes { Panes, same_paper_counts, true_marks_count }
import ./puzzle { Puzzle }
import ./rests_on { argument_rests_on, cell_rests_on, is_left_open, panes_relied_on, relies_on }
import ./steps { Step, follow_in_order, has_finds, is_found_by, is_ruled_out }

part proofs/hints

pub type Reason =
  // The cell is clear, since its pane's count is zero.
  | zero_count
  // It's clear, since it's on a lit ray.
  | lit_ray
  // It holds paper, since a dark ray's other two cells are clear.
  | only_way
  // It holds paper, since the crowded pane has too few squares to stop several dark rays.
  | counting(crowded: Depth)
  // It's clear, since its pane's squares are all elsewhere.
  | pane_full

pub data Hint {
  cell: Cell,
  holds_paper: Bool,
  reason: Reason,
  // These rays are drawn brightly, and are the ones that its words argue from.
  dark: List<Spot> = [],
  lit: List<Spot> = [],
  // The rays' cells on these panes are clear because the pane has all of its squares.
  full_panes: List<Depth> = [],
  // These are the squares that rests_on.stet defines, in the order that the solver finds them.
  rests_on: List<Cell> = [],
  // These are the rest of the rays that found those squares.
  faint_dark: List<Spot> = [],
  faint_lit: List<Spot> = [],
  // If its cell is clear because the pane is full, these are the pane's squares, which are
  // outlined.
  outlined: List<Cell> = [],
}

// Whether each of its gold rays ends on a spot that's seen to be lit, and each blue one on a dark
// one.
pub spec fn Hint.quotes(self, clues: Clues) -> Bool {
  (every spot in @lit + @faint_lit { clues.lit.has(spot) })
    and every spot in @dark + @faint_dark { clues.dark.has(spot) }
}

// Whether this paper lets its gold rays through, and stops its blue ones.
pub spec fn Hint.allows(self, panes: Panes) -> Bool {
  (every spot in @lit + @faint_lit { not panes.shades(spot) })
    and every spot in @dark + @faint_dark { panes.shades(spot) }
}

// Whether its cell is clear because of its pane's count.
spec fn Hint.is_cleared_by_quota(self) -> Bool { @reason is :zero_count | :pane_full }

spec fn Hint.is_right_about(self, panes: Panes) -> Bool {
  panes.has_paper(@cell) == @holds_paper
    and every cell in @outlined + @rests_on { panes.has_paper(cell) }
}

// Whether it's right about any paper that its rays allow, if no pane has more than its count.
pub spec fn Hint.is_justified(self, clues: Clues) -> Bool {
  every panes: Panes {
    if @allows(panes) and clues.can_afford(panes) { @is_right_about(panes) }
  }
}

// Whether each gold ray meets the ringed cell or a blue ray, on a pane whose count isn't zero.
spec fn Hint.wastes_no_light(self, clues: Clues) -> Bool {
  every ray in @lit + @faint_lit {
    meets(ray, @dark + @faint_dark, clues)
      or (not @holds_paper and ray.crosses(@cell) and clues.quota(@cell.depth) != 0)
  }
}

spec fn meets(ray: Spot, others: [Spot], clues: Clues) -> Bool {
  any other in others {
    any depth: Depth {
      clues.quota(depth) != 0 and ray.crosses(other.crossing(depth))
    }
  }
}

pub fn next_hint(puzzle: Puzzle, board: Panes) -> Hint? {
  // A hint is never wrong, and never asks for what's there already.
  claim if result is some(hint) { hint.holds_paper == puzzle.solution.has_paper(hint.cell) }
  claim if result is some(hint) { hint.holds_paper != board.has_paper(hint.cell) }

  // There's a hint for as long as the puzzle is unsolved.
  claim if board.is_within(puzzle.clues.wall) { (result is none) == puzzle.clues.fit(board) }
  claim never panics

  // Its rays show what the player can see on the wall, and with the counts they justify it.
  claim if result is some(hint) {
    hint.quotes(puzzle.clues) and hint.is_justified(puzzle.clues)
  }

  // It has a bright ray, unless it takes a square off a pane that has none to spare. Then it has
  // none, and outlines the pane's own squares.
  claim if result is some(hint) {
    (hint.dark.is_empty() and hint.lit.is_empty()) == hint.is_cleared_by_quota()
  }

  claim if result is some(hint) and hint.is_cleared_by_quota() {
    not hint.holds_paper and hint.outlines_pane_of(puzzle.solution)
  }

  // A square that has to go isn't buried. At most one ray is bright: a gold one that it's stopping.
  claim if result is some(hint) and not hint.holds_paper {
    hint.dark.is_empty() and hint.lit.size <= 1 and every ray in hint.lit { ray.crosses(hint.cell) }
  }

  // No gold ray is there only to clear a cell on a pane whose count is zero.
  claim if result is some(hint) { hint.wastes_no_light(puzzle.clues) }

  // Whatever the player has done, it only argues by counting in a puzzle that's said to take that.
  claim if result is some(hint) and hint.reason is :counting(_) { puzzle.takes_counting() }

  // Every square that it rests on is on the player's panes.
  claim if result is some(hint) {
    every cell in hint.rests_on { board.has_paper(cell) }
  }

  // If Ask would show a mark to be wrong at once, it rings a wrong mark.
  claim if any cell: Cell { is_provable_mistake(cell, puzzle, board) } {
    result is some(hint) and is_mistake(hint.cell, puzzle, board)
  }

  if paper_on_lit_ray(puzzle.clues, board) is some(cell) { return answer_for(cell, puzzle) }
  if provable_mistake(puzzle, board) is some(hint) { return hint }
  for i, step in puzzle.steps {
    // So any square that a hint rests on is already on the board.
    invariant every cell: Cell {
      if is_found_by(puzzle.steps[..i], cell) { board.has_paper(cell) }
    }

    if board.has_paper(step.square() else continue) { continue }
    return hint_from(step, puzzle.steps[..i], puzzle.clues)
  }

  proof nothing_left_to_mend(puzzle, board)
  none
}

// The square to take off first, of those that stop a lit ray. They go in the order of their rays,
// but those on panes whose count is zero come last, from the nearest pane's top left.
fn paper_on_lit_ray(clues: Clues, board: Panes) -> Cell? {
  claim if result is some(cell) {
    board.has_paper(cell) and clues.lit.any(ray => ray.crosses(cell))
  }

  var last = List<Cell>()
  for ray in clues.lit {
    for depth in Depth.all {
      cell = ray.crossing(depth)
      if not board.has_paper(cell) { continue }
      if clues.quota(depth) != 0 { return cell }
      last.push(cell)
    }
  }

  last.min_by(cell => (Int(cell.depth), cell.row, cell.column))
}

// The answer for the first wrong mark that can be answered at once.
fn provable_mistake(puzzle: Puzzle, board: Panes) -> Hint? {
  claim if result is some(hint) {
    is_provable_mistake(hint.cell, puzzle, board) and hint.answers(hint.cell, puzzle)
  } else {
    every cell: Cell { not is_provable_mistake(cell, puzzle, board) }
  }

  wrong = puzzle.clues.wall.cells().filter(cell => is_mistake(cell, puzzle, board))
  for i, cell in wrong {
    invariant every passed in wrong[..i] { not is_provable_mistake(passed, puzzle, board) }

    answer = answer_for(cell, puzzle)
    if answer.missing_from(board).is_empty() { return answer }
    proof still_missing(answer.rests_on, board)
  }

  none
}

fn is_mistake(cell: Cell, puzzle: Puzzle, board: Panes) -> Bool {
  board.at(cell) == if puzzle.solution.has_paper(cell) { :clear } else { :paper }
}

// The squares that it rests on and that these panes lack. With none, it can be shown at once.
pub fn Hint.missing_from(self, board: Panes) -> List<Cell> {
  @rests_on.filter(cell => not board.has_paper(cell))
}

// The hint that rings this cell. It depends on nothing that the player has marked.
pub fn answer_for(cell: Cell, puzzle: Puzzle) -> Hint {
  claim result.answers(cell, puzzle)
  claim never panics

  // The first rule that applies gives it, and only the last rests on other squares.
  spec blue = result.dark.size
  spec gold = result.lit.size
  spec stands_alone =
    result.rests_on.is_empty() and (result.faint_dark + result.faint_lit).is_empty()
  claim if puzzle.clues.quota(cell.depth) == 0 {
    not result.holds_paper and blue == 0 and gold == 0 and stands_alone
  } else if puzzle.clues.lit.any(ray => ray.crosses(cell)) {
    not result.holds_paper and blue == 0 and gold == 1 and stands_alone
  } else if any spot in puzzle.clues.dark { puzzle.clues.leave_only(cell, spot) } {
    result.holds_paper and blue == 1 and gold <= 2 and stands_alone
  } else {
    result.holds_paper or every square in result.outlined { result.rests_on.has(square) }
  }

  clues = puzzle.clues
  if clues.quota(cell.depth) == 0 {
    proof bare_pane_is_clear(cell.depth, clues)
    return Hint { cell, holds_paper: false, reason: :zero_count }
  }

  if clues.lit.first_where(ray => ray.crosses(cell)) is some(ray) {
    return Hint { cell, holds_paper: false, reason: :lit_ray, lit: [ray] }
  }

  steps = puzzle.shortcuts
  proof shortcuts_find_all(puzzle)
  if steps.find_where(step => step.square() == cell) is some(i) {
    return hint_from(steps[i], steps[..i], clues)
  }

  outlined = clues.wall.pane(cell.depth).filter(it => puzzle.solution.has_paper(it))
  hint = Hint { cell, holds_paper: false, reason: :pane_full, outlined }
  proof clearing_lacks_only_faint_rays(hint, puzzle)
  proof last_chance_holds_paper(cell, puzzle)
  with_faint_rays(hint, steps, clues)
}

// Whether it rings the cell, is right about it, and has the rays that any hint must.
pub spec fn Hint.answers(self, cell: Cell, puzzle: Puzzle) -> Bool {
  @cell == cell
    and @holds_paper == puzzle.solution.has_paper(cell)
    and @rests_on == cell_rests_on(cell, puzzle)
    and @quotes(puzzle.clues)
    and @is_justified(puzzle.clues)
    and @wastes_no_light(puzzle.clues)
    and (@dark.is_empty() and @lit.is_empty()) == @is_cleared_by_quota()
    and (@reason == :zero_count) == (puzzle.clues.quota(cell.depth) == 0)
    and (not @is_cleared_by_quota() or (not @holds_paper and @outlines_pane_of(puzzle.solution)))
    and (@holds_paper
      or (@dark.is_empty() and @lit.size <= 1 and every ray in @lit { ray.crosses(cell) }))
    and (@reason is not :counting(_) or is_found_by_counting(cell, puzzle))
}

spec fn is_found_by_counting(cell: Cell, puzzle: Puzzle) -> Bool {
  any step in puzzle.steps { step is :counting(_, _, _) and step.square() == cell }
}

spec fn is_provable_mistake(cell: Cell, puzzle: Puzzle, board: Panes) -> Bool {
  puzzle.clues.wall.has_cell(cell)
    and is_mistake(cell, puzzle, board)
    and every square in cell_rests_on(cell, puzzle) { board.has_paper(square) }
}

spec fn Hint.outlines_pane_of(self, answer: Panes) -> Bool {
  every cell: Cell {
    @outlined.has(cell) == (cell.depth == @cell.depth and answer.has_paper(cell))
  }
}

// The hint for the square that this step finds.
fn hint_from(step: Step, earlier: [Step], clues: Clues) -> Hint {
  proved require step.square() is not none
  proved require step.follows(earlier, clues) and follow_in_order(earlier, clues)
  claim result.holds_paper and step.square() == result.cell and result.dark.size > 0
  claim not result.is_cleared_by_quota()
    and (result.reason is :counting(_)) == (step is :counting(_, _, _))
  claim result.quotes(clues) and result.is_justified(clues) and result.wastes_no_light(clues)
  claim result.rests_on == argument_rests_on(earlier, panes_relied_on(step, [], clues), clues)
  claim if result.rests_on.is_empty() {
    result.faint_dark.is_empty() and result.faint_lit.is_empty()
  }

  claim if step is :only_way(_, _) { result.dark.size == 1 and result.lit.size <= 2 }

  hint = hint_to_place(step, clues) else panic("the step finds no square")
  proof placing_lacks_only_faint_rays(hint, step, earlier, clues)
  with_faint_rays(hint, earlier, clues)
}

fn hint_to_place(step: Step, clues: Clues) -> Hint? {
  claim if result is some(hint) { hint.presents(step, clues) } else { step is :pane_full(_) }
  claim if result is some(hint) {
    every ray in hint.lit { meets(ray, hint.dark, clues) }
  }

  claim if result is some(hint) {
    every depth: Depth { hint.relies_on(depth) == relies_on(step, depth, clues) }
  }

  claim if result is some(hint) {
    if step is :only_way(cell, spot) {
      hint.reason == :only_way and (not spot.crosses(cell) or hint.lit.size <= 2)
    } else {
      hint.reason is :counting(_)
    }
  }

  match step {
    :only_way(cell, spot) => {
      hint = Hint { cell, holds_paper: true, reason: :only_way, dark: [spot] }
      with_grounds(hint, clues, [])
    }
    :counting(cell, crowded, spots) => {
      hint = Hint { cell, holds_paper: true, reason: :counting(crowded), dark: spots }
      with_grounds(hint, clues, [crowded])
    }
    :pane_full(_) => none
  }
}

// Whether the hint relies on how many squares have been found on this pane.
fn Hint.relies_on(self, depth: Depth) -> Bool {
  @full_panes.has(depth) or match @reason {
    :zero_count | :lit_ray | :only_way => false
    :counting(crowded) => depth == crowded
    :pane_full => depth == @cell.depth
  }
}

// The squares that it rests on may rest on others, so this works backward through the steps.
fn with_faint_rays(hint: Hint, earlier: [Step], clues: Clues) -> Hint {
  proved require follow_in_order(earlier, clues) and hint.lacks_only_faint_rays(earlier, clues)
  proved require hint.wastes_no_light(clues)
  claim result.looks_like(hint) and result.quotes(clues) and result.is_justified(clues)
  claim result.wastes_no_light(clues)
  claim result.rests_on
    == argument_rests_on(earlier, Depth.all.filter(depth => hint.relies_on(depth)), clues)
  claim if result.rests_on.is_empty() {
    result.faint_dark.is_empty() and result.faint_lit.is_empty()
  }

  var whole = copy hint, depths = Depth.all.filter(depth => hint.relies_on(depth))
  spec all_squares = argument_rests_on(earlier, depths, clues)
  for i, step in reverse earlier {
    invariant argument_rests_on(earlier[..i], depths, clues) + whole.rests_on == all_squares
    invariant if whole.rests_on.is_empty() {
      whole.faint_dark.is_empty() and whole.faint_lit.is_empty()
    }

    invariant whole.looks_like(hint) and whole.quotes(clues) and whole.wastes_no_light(clues)

    // All that's still taken for granted is what the remaining steps find on these panes.
    invariant whole.is_justified_given(earlier[..i], depths, clues)

    spec before = whole
    if hint_to_place(step, clues) is some(found) and depths.has(found.cell.depth) {
      whole.rests_on.insert(0, found.cell)
      add_rays(edit whole.faint_dark, found.dark, hint.dark)
      add_rays(edit whole.faint_lit, found.lit, hint.lit)
      depths = Depth.all.filter(depth => depths.has(depth) or found.relies_on(depth))
      proof placing_lacks_only_faint_rays(found, step, earlier[..i], clues)
      proof still_wastes_no_light(before, found, whole, clues)
      prove every panes: Panes {
        if whole.allows(panes) { before.allows(panes) and found.allows(panes) }
      }
    }
  }

  whole
}

// No ray is drawn twice.
fn add_rays(edit rays: List<Spot>, more: [Spot], drawn_already: [Spot]) {
  claim every spot: Spot {
    rays.has(spot) == (old rays.has(spot) or (more.has(spot) and not drawn_already.has(spot)))
  }

  for spot in more {
    if not rays.has(spot) and not drawn_already.has(spot) { rays.push(spot) }
  }
}

// Adds the reason that each dark ray is clear at its other cells, on the panes that aren't crowded.
// A pane whose count is zero needs none.
fn with_grounds(hint: Hint, clues: Clues, crowded: [Depth]) -> Hint {
  claim identical(result, Hint { ..hint, lit: result.lit, full_panes: result.full_panes })
  claim every spot in result.lit { clues.lit.has(spot) and meets(spot, hint.dark, clues) }
  claim result.has_grounds(crowded, clues)
  claim every depth in result.full_panes {
    any spot in hint.dark { is_left_open(spot.crossing(depth), hint.cell, clues) }
  }

  claim if hint.dark is [spot] and spot.crosses(hint.cell) { result.lit.size <= 2 }

  var lit = List<Spot>(), full_panes = List<Depth>()
  for spot in hint.dark {
    for j, depth in Depth.all {
      invariant every pane in Depth.all[..j] {
        has_ground(spot.crossing(pane), hint.cell, crowded, lit, full_panes, clues)
      }

      cell = spot.crossing(depth)
      if cell == hint.cell or crowded.has(depth) or clues.quota(depth) == 0 { continue }
      if lit.any(ray => ray.crosses(cell)) { continue }

      // A ray from the same lamp is the easiest to compare with the dark one.
      rays = clues.lit.filter(ray => ray.crosses(cell))
      if rays.min_by(ray => ray.lamp != spot.lamp) is some(ray) {
        lit.push(ray)
      } else if not full_panes.has(depth) {
        full_panes.push(depth)
      }
    }
  }

  Hint { ..hint, lit, full_panes }
}

pub fn Hint.apply(self, edit board: Panes) {
  // It settles the ringed cell, rules out the cells on its gold rays, and touches nothing else.
  claim board.at(@cell) == if @holds_paper { :paper } else { :clear }
  claim every cell: Cell {
    cell == @cell
      or board.at(cell)
        == if @lit.any(ray => ray.crosses(cell)) { :clear } else { old board.at(cell) }
  }

  for spot in @lit { board.clear_ray(spot) }
  board.set(@cell, if @holds_paper { :paper } else { :clear })
}

// Whether the player has marked its cell rightly, which leaves nothing to do.
pub fn Hint.confirms(self, board: Panes) -> Bool {
  board.at(@cell) == if @holds_paper { :paper } else { :clear }
}

// The cells in which the hint's lit rays meet its dark ones, on panes whose count isn't zero.
pub fn Hint.cells_cleared_by_light(self, clues: Clues) -> List<Cell> {
  var cells = List<Cell>()
  for spot in @dark {
    for depth in Depth.all.filter(it => clues.quota(it) != 0) {
      cell = spot.crossing(depth)
      if not cells.has(cell) and @lit.any(ray => ray.crosses(cell)) { cells.push(cell) }
    }
  }

  cells
}
