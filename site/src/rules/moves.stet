// What a press or a drag does to the panes, and how the result compares with the clues.
import ./clues { Clues }
import ./optics { Cell, Depth, Spot }
import ./panes { Mark, Panes }

pub type Target = cell(Cell) | spot(Spot)
pub type Tool = paper | clear | ask

// A drag keeps doing what its first press did. On a pane, that's changing one mark into another, so
// a row of paper doesn't run over the player's notes. On the wall, it's clearing lit rays. A
// question is only about the cell where it began.
pub type Stroke = marking(depth: Depth, from: Mark, to: Mark) | clearing_rays | asking(cell: Cell)

// Pressing a cell that has the tool's mark takes it off again.
pub fn Stroke.starting_at(target: Target, tool: Tool, board: Panes) -> Stroke {
  claim (result is :asking(_)) == (tool == :ask and target is :cell(_))

  :cell(cell) = target else return :clearing_rays
  if tool == :ask { return :asking(cell) }
  (from, to) = (board.at(cell), if tool == :paper { Mark.paper } else { Mark.clear })
  :marking(cell.depth, from, if from == to { :blank } else { to })
}

pub fn Stroke.apply(self, target: Target, clues: Clues, edit board: Panes) {
  // A drag over the wall never marks a cell wrongly, whichever spots it passes.
  claim if self == :clearing_rays and clues.imply(old board) { clues.imply(board) }

  // Any lit spot clears its whole ray.
  claim if self == :clearing_rays and target is :spot(spot) and clues.lit.has(spot) {
    every depth: Depth { board.at(spot.crossing(depth)) == :clear }
  }

  // The player's other marks are safe: it only touches what's pointed at, or a lit spot's ray.
  claim every cell: Cell {
    board.at(cell) == old board.at(cell)
      or target == :cell(cell)
      or (target is :spot(spot) and clues.lit.has(spot) and spot.crosses(cell))
  }

  // Asking changes no mark.
  claim if self is :asking(_) { identical(board, old board) }

  // Paper only goes in the cell that's pointed at.
  claim every cell: Cell {
    if board.has_paper(cell) { old board.has_paper(cell) or target == :cell(cell) }
  }

  match (self, target) {
    (:marking(depth, from, to), :cell(cell)) => {
      if cell.depth == depth and board.at(cell) == from { board.set(cell, to) }
    }
    (:clearing_rays, :spot(spot)) => if clues.lit.has(spot) { board.clear_ray(spot) }
    else => {}
  }
}

// Says what's left to do, starting with anything that's wrong.
pub fn progress(clues: Clues, board: Panes) -> Text {
  claim (result == "Solved.") == clues.fit(board)

  spoiled = clues.lit.count(spot => board.shades(spot))
  if spoiled > 0 {
    return "Your paper shades {spoiled.with_noun("spot", "spots")} that should be lit."
  }

  if Depth.all.first_where(depth => board.paper_count(depth) > clues.quota(depth)) is some(depth) {
    extra = board.paper_count(depth) - clues.quota(depth)
    return "The {depth.name} pane has {extra.with_noun("square", "squares")} too many."
  }

  waiting = clues.dark.count(spot => not board.shades(spot))
  if waiting > 0 {
    return "{waiting.with_noun("dark spot needs", "dark spots need")} a shadow."
  }

  if clues.are_quotas_met(board) {
    "Solved."
  } else {
    "The shadows match, but there's paper left over."
  }
}

pub fn describe(target: Target, clues: Clues, board: Panes) -> Text {
  match target {
    :cell(cell) => {
      contents = match board.at(cell) {
        :blank => "empty"
        :clear => "ruled out"
        :paper => "paper"
      }

      "{cell.depth.label} pane, column {cell.column + 1}, row {cell.row + 1}: {contents}."
    }
    :spot(spot) => {
      sight = match clues.sight(spot) {
        :lit => "lit, so its whole ray is clear"
        :dark => "dark, so there's paper on its ray"
        :covered => "covered, so it could be either"
      }

      "{spot.lamp.label} lamp, column {spot.column + 1}, row {spot.row + 1}: {sight}."
    }
  }
}
