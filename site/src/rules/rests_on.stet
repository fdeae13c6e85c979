// Defines the squares that a cell rests on, which README.md gives under "Asking about a cell". None
// of this runs. The code that gathers those squares is proved to agree with it.
import ./clues { Clues }
import ./optics { Cell, Depth }
import ./puzzle { Puzzle }
import ./steps { Step, is_found_by }

part proofs/rests_on

// A square rests on what the step that finds it does. A clear cell rests on all of its pane's
// squares, unless the clues alone rule it out.
pub spec fn cell_rests_on(cell: Cell, puzzle: Puzzle) -> [Cell] {
  if puzzle.clues.rule_out(cell) { return [] }
  i = puzzle.shortcuts.find_where(step => step.square() == cell)
    else return argument_rests_on(puzzle.shortcuts, [cell.depth], puzzle.clues)
  step_rests_on(i, puzzle.shortcuts, puzzle.clues)
}

pub spec fn step_rests_on(i: Int, steps: [Step], clues: Clues) -> [Cell] {
  argument_rests_on(steps[..i], panes_relied_on(steps[i], [], clues), clues)
}

// An argument that relies on these panes rests on the squares that the steps before it find there,
// and on those that they rest on in turn. They're in the steps' order.
pub spec fn argument_rests_on(steps: [Step], depths: [Depth], clues: Clues) -> [Cell] {
  claim every cell in result { is_found_by(steps, cell) }
  claim every step in steps {
    if step.square() is some(cell) and depths.has(cell.depth) { result.has(cell) }
  }

  claim if depths.is_empty() { result.is_empty() }

  step = steps.last() else return []
  earlier = steps[..steps.size - 1]
  if step.square() is some(cell) and depths.has(cell.depth) {
    argument_rests_on(earlier, panes_relied_on(step, depths, clues), clues) + [cell]
  } else {
    argument_rests_on(earlier, depths, clues)
  }
}

// The panes that the step relies on, along with those that are relied on already.
pub spec fn panes_relied_on(step: Step, already: [Depth], clues: Clues) -> [Depth] {
  Depth.all.filter(depth => already.has(depth) or relies_on(step, depth, clues))
}

// Whether the step's argument relies on how many squares have been found on this pane.
pub spec fn relies_on(step: Step, depth: Depth, clues: Clues) -> Bool {
  match step {
    :only_way(cell, spot) => is_left_open(spot.crossing(depth), cell, clues)
    :counting(cell, crowded, spots) => depth == crowded
      or any spot in spots { is_left_open(spot.crossing(depth), cell, clues) }
    :pane_full(full) => depth == full
  }
}

pub spec fn is_left_open(cell: Cell, ringed: Cell, clues: Clues) -> Bool {
  cell != ringed and not clues.rule_out(cell)
}
