// A hint is the first step of the solver's reasoning that the player's panes don't show yet. Its
// rays and the panes' counts are enough to justify it, whatever the player has placed or guessed.
import ./clues { Clues }
import ./optics { Cell, Depth, Spot }
import ./panes { Panes, same_paper_counts }
import ./puzzle { Puzzle }
import ./steps { Step, has_finds, is_spare }

part proofs/hints

pub type Reason = lit_ray | only_way | only_thrifty_way(crowded: Depth) | pane_full

pub data Hint {
  cell: Cell,
  holds_paper: Bool,
  reason: Reason,
  // These are the rays that its words speak of.
  dark: List<Spot> = [],
  lit: List<Spot> = [],
  // The rays' cells on these panes are clear because the pane has all of its squares.
  full_panes: List<Depth> = [],
  // If it counts squares that earlier steps found, these are the rest of the rays that found them.
  faint_dark: List<Spot> = [],
  faint_lit: List<Spot> = [],
}

pub fn next_hint(puzzle: Puzzle, board: Panes) -> Hint? {
  // A hint is never wrong, and never asks for what's there already.
  claim if result is some(hint) { hint.holds_paper == puzzle.solution.has_paper(hint.cell) }
  claim if result is some(hint) { hint.holds_paper != board.has_paper(hint.cell) }

  // There's a hint for as long as the puzzle is unsolved.
  claim if board.is_within(puzzle.clues.wall) { (result is none) == puzzle.clues.fit(board) }

  // Its gold rays are ones that the player can see are lit.
  claim if result is some(hint) {
    every spot in hint.lit { puzzle.clues.lit.has(spot) }
  }

  if blocked_light(puzzle.clues, board) is some(hint) { return hint }
  for i, step in puzzle.steps {
    invariant every done in puzzle.steps[..i] { is_shown(done, puzzle, board) }

    earlier = puzzle.steps[..i]
    if hint_for(step, earlier, puzzle, board) is some(hint) {
      return with_faint_rays(hint, earlier, puzzle.clues)
    }
  }

  proof shown_steps_solve(puzzle, board)
  none
}

// Whether the board shows what this step finds.
spec fn is_shown(step: Step, puzzle: Puzzle, board: Panes) -> Bool {
  match step {
    :only_way(cell, _) | :only_thrifty_way(cell, _, _) => board.has_paper(cell)
    :pane_full(depth) => every cell: Cell {
      if cell.depth == depth and puzzle.clues.wall.has_cell(cell) and board.has_paper(cell) {
        puzzle.solution.has_paper(cell)
      }
    }
  }
}

fn blocked_light(clues: Clues, board: Panes) -> Hint? {
  claim if result is some(hint) {
    not hint.holds_paper
      and board.has_paper(hint.cell)
      and hint.lit.size == 1
      and clues.lit.has(hint.lit[0])
      and hint.lit[0].crosses(hint.cell)
  }

  for spot in clues.lit {
    for depth in Depth.all {
      cell = spot.crossing(depth)
      if board.has_paper(cell) {
        return Hint { cell, holds_paper: false, reason: :lit_ray, lit: [spot] }
      }
    }
  }

  none
}

fn hint_for(step: Step, earlier: [Step], puzzle: Puzzle, board: Panes) -> Hint? {
  claim (result is none) == is_shown(step, puzzle, board)

  if step.square() is some(cell) and board.has_paper(cell) { return none }
  :pane_full(depth) = step else return hint_to_place(step, puzzle.clues)
  pane = puzzle.clues.wall.pane(depth)
  extra = try pane.first_where(it => board.has_paper(it) and not puzzle.solution.has_paper(it))
  hint_to_remove(extra, earlier, puzzle.clues)
}

// Returns none if the step finds no square.
fn hint_to_place(step: Step, clues: Clues) -> Hint? {
  match step {
    :only_way(cell, spot) => {
      hint = Hint { cell, holds_paper: true, reason: :only_way, dark: [spot] }
      with_grounds(hint, clues, [])
    }
    :only_thrifty_way(cell, crowded, spots) => {
      hint = Hint { cell, holds_paper: true, reason: :only_thrifty_way(crowded), dark: spots }
      with_grounds(hint, clues, [crowded])
    }
    :pane_full(_) => none
  }
}

// An extra square on a full pane is ruled out by the rays that found the pane's own squares.
fn hint_to_remove(extra: Cell, earlier: [Step], clues: Clues) -> Hint {
  var dark = List<Spot>(), lit = List<Spot>()
  for step in earlier {
    if hint_to_place(step, clues) is some(found) and found.cell.depth == extra.depth {
      add_rays(edit dark, found.dark, [])
      add_rays(edit lit, found.lit, [])
    }
  }

  Hint { cell: extra, holds_paper: false, reason: :pane_full, dark, lit }
}

// The panes whose squares the hint counts.
fn Hint.counted_panes(self) -> List<Depth> {
  match @reason {
    :lit_ray | :only_way => @full_panes
    :only_thrifty_way(crowded) => @full_panes + [crowded]
    :pane_full => [@cell.depth]
  }
}

// The steps that found the counted squares may have counted others, so this works backward.
fn with_faint_rays(hint: Hint, earlier: [Step], clues: Clues) -> Hint {
  var counted = hint.counted_panes(), faint_dark = List<Spot>(), faint_lit = List<Spot>()
  for step in earlier.reversed() {
    if hint_to_place(step, clues) is some(found) and counted.has(found.cell.depth) {
      add_rays(edit faint_dark, found.dark, hint.dark)
      add_rays(edit faint_lit, found.lit, hint.lit)
      counted.append(found.counted_panes())
    }
  }

  Hint { ..hint, faint_dark, faint_lit }
}

// No ray is drawn twice.
fn add_rays(edit rays: List<Spot>, more: [Spot], drawn_already: [Spot]) {
  for spot in more {
    if not rays.has(spot) and not drawn_already.has(spot) { rays.push(spot) }
  }
}

// Adds the reason that each dark ray is clear at its other cells, on the panes that aren't crowded.
fn with_grounds(hint: Hint, clues: Clues, crowded: [Depth]) -> Hint {
  claim result.cell == hint.cell and result.holds_paper == hint.holds_paper
  claim every spot in result.lit { clues.lit.has(spot) }

  var lit = List<Spot>(), full_panes = List<Depth>()
  for spot in hint.dark {
    for depth in Depth.all {
      cell = spot.crossing(depth)
      if cell == hint.cell or crowded.has(depth) or lit.any(ray => ray.crosses(cell)) { continue }

      // A ray from the same lamp is the easiest to compare with the dark one.
      rays = clues.lit.filter(ray => ray.crosses(cell))
      if rays.min_by(ray => ray.lamp != spot.lamp) is some(ray) {
        lit.push(ray)
      } else if not full_panes.has(depth) {
        full_panes.push(depth)
      }
    }
  }

  Hint { ..hint, lit, full_panes }
}

pub fn Hint.apply(self, edit board: Panes) {
  // It settles the ringed cell, rules out the cells on its gold rays, and touches nothing else.
  claim board.at(@cell) == if @holds_paper { :paper } else { :clear }
  claim every cell: Cell {
    cell == @cell
      or board.at(cell)
        == if @lit.any(ray => ray.crosses(cell)) { :clear } else { old board.at(cell) }
  }

  for spot in @lit { board.clear_ray(spot) }
  board.set(@cell, if @holds_paper { :paper } else { :clear })
}

pub fn Hint.explain(self, clues: Clues) -> Text {
  if @faint_dark.is_empty() and @faint_lit.is_empty() { return @argument(clues) }
  "{@argument(clues)} Faint rays prove the counted squares."
}

fn Hint.argument(self, clues: Clues) -> Text {
  pane = @cell.depth.name
  match @reason {
    :lit_ray => "This spot is lit, so its whole ray is clear. The ringed {pane} square has to go."
    :only_way => "Something stops the blue ray, since its spot is dark. {@grounds()}"
      + "So the ringed {pane} cell holds paper."
    :only_thrifty_way(crowded) => {
      left = (@dark.size - 1).with_noun("square", "squares")
      "{@dark.size} dark rays cross the ringed {pane} cell. {@grounds()}"
        + "The {crowded.name} pane has only {left} not yet proved, too few to stop them all. "
        + "So the ringed cell holds paper."
    }
    :pane_full => {
      quota = clues.quota(@cell.depth)
      if quota == 0 {
        return "The {pane} pane holds no paper, so the ringed square has to go."
      }

      colors = if @lit.is_empty() { "blue" } else { "blue and gold" }
      rays_show = if @dark.size + @lit.size == 1 { "ray shows" } else { "rays show" }
      "The {pane} pane holds {quota.with_noun("square", "squares")}, and the {colors} {rays_show} "
        + "where. The ringed one has to go."
    }
  }
}

// Says why the dark rays' other cells are clear, in sentences that each end with a space.
fn Hint.grounds(self) -> Text {
  var text = ""
  cleared = @cells_cleared_by_light()
  if not cleared.is_empty() {
    panes = Depth.all.filter(depth => cleared.any(cell => cell.depth == depth))
    text.add(if @lit.size == 1 { "The gold ray clears " } else { "The gold rays clear " })
    text.add(if @dark.size == 1 { "its " } else { "their " })
    text.add(panes.map(depth => depth.name).join(" and "))
    text.add(if cleared.size == 1 { " cell. " } else { " cells. " })
  }

  for depth in @full_panes { text.add("The {depth.name} pane has no squares to spare. ") }
  text
}

// The cells in which the hint's lit rays meet its dark ones.
pub fn Hint.cells_cleared_by_light(self) -> List<Cell> {
  var cells = List<Cell>()
  for spot in @dark {
    for depth in Depth.all {
      cell = spot.crossing(depth)
      if not cells.has(cell) and @lit.any(ray => ray.crosses(cell)) { cells.push(cell) }
    }
  }

  cells
}
