// The steps by which a puzzle is solved, and what makes each of them a good one.
import ./clues { Clues }
import ./optics { Cell, Depth, Spot }
import ./panes { Panes, true_marks_count }

part proofs/steps

// The solver clears every lit ray first, and then takes these steps.
pub type Step =
  // The other two cells on this dark spot's ray are clear.
  | only_way(cell: Cell, spot: Spot)
  // Without this square, the crowded pane would have too few squares left to stop these rays.
  | counting(cell: Cell, crowded: Depth, spots: List<Spot>)
  // The pane has all of its squares, so the rest of it is clear.
  | pane_full(depth: Depth)

// The cell in which the step puts paper.
pub fn Step.square(self) -> Cell? {
  match self {
    :only_way(cell, _) | :counting(cell, _, _) => cell
    :pane_full(_) => none
  }
}

// The solver takes the first ray that will do, which may rely on a pane where another ray wouldn't.
// These steps find the same squares in the same order, and rely on no pane if one dark ray is
// enough.
pub fn with_shortcuts(steps: [Step], clues: Clues) -> List<Step> {
  claim are_shortcuts(result, steps, clues)

  steps.map(step => step.shortcut(clues))
}

fn Step.shortcut(self, clues: Clues) -> Step {
  claim is_shortcut(result, self, clues)

  cell = @square() else return self
  spot = clues.dark.first_where(it => clues.leave_only(cell, it)) else return self
  :only_way(cell, spot)
}

// Whether the shortcuts are the same steps, but with one dark ray for each square that has one.
pub spec fn are_shortcuts(shortcuts: [Step], steps: [Step], clues: Clues) -> Bool {
  shortcuts.size == steps.size and every i, step in steps { is_shortcut(shortcuts[i], step, clues) }
}

pub spec fn is_shortcut(shortcut: Step, step: Step, clues: Clues) -> Bool {
  if step.square() is some(cell) and any spot in clues.dark { clues.leave_only(cell, spot) } {
    shortcut is :only_way(same, spot)
      and same == cell
      and clues.dark.has(spot)
      and clues.leave_only(cell, spot)
  } else {
    identical(shortcut, step)
  }
}

pub spec fn are_sound(steps: [Step], clues: Clues) -> Bool {
  every step in steps {
    if step.square() is some(cell) { clues.need(cell) }
  }
}

pub spec fn is_found_by(steps: [Step], cell: Cell) -> Bool {
  any step in steps { step.square() == cell }
}

// Whether the steps find each of these squares, and close each pane that has all of its own.
pub spec fn account_for(steps: [Step], panes: Panes, clues: Clues) -> Bool {
  (every cell: Cell { panes.has_paper(cell) == is_found_by(steps, cell) }) and every depth: Depth {
    panes.paper_count(depth) != clues.quota(depth) or steps.has(:pane_full(depth))
  }
}

// Whether each step follows from its own rays and the steps before it.
pub spec fn follow_in_order(steps: [Step], clues: Clues) -> Bool {
  every i, step in steps { step.follows(steps[..i], clues) }
}

pub spec fn Step.follows(self, earlier: [Step], clues: Clues) -> Bool {
  match self {
    :only_way(cell, spot) =>
      spot.crosses(cell) and is_hemmed_in(spot, cell, cell.depth, earlier, clues)
    :counting(cell, crowded, spots) => spots.size > 0
      and (every spot in spots { is_hemmed_in(spot, cell, crowded, earlier, clues) })
      and are_too_many(spots, crowded, earlier, clues)
    :pane_full(depth) => (clues.quota(depth) == 0 or find_any(earlier, depth))
      and every cell: Cell {
        cell.depth != depth or is_found_by(earlier, cell) or is_spare(cell, earlier, clues)
      }
  }
}

// Whether the steps find a square on this pane.
pub spec fn find_any(steps: [Step], depth: Depth) -> Bool {
  any step in steps { step.square() is some(cell) and cell.depth == depth }
}

// Whether this is a dark ray that can only be stopped in the cell, or on the open pane.
pub spec fn is_hemmed_in(
  spot: Spot,
  cell: Cell,
  open: Depth,
  earlier: [Step],
  clues: Clues,
) -> Bool {
  clues.dark.has(spot) and every depth: Depth {
    depth == open
      or spot.crossing(depth) == cell
      or is_ruled_out(spot.crossing(depth), earlier, clues)
  }
}

pub spec fn is_ruled_out(cell: Cell, earlier: [Step], clues: Clues) -> Bool {
  clues.lit.any(spot => spot.crosses(cell)) or is_spare(cell, earlier, clues)
}

// Whether the steps' squares leave this cell's pane no paper for it.
pub spec fn is_spare(cell: Cell, earlier: [Step], clues: Clues) -> Bool {
  every panes: Panes {
    if clues.can_afford(panes) and has_finds(panes, earlier, cell.depth) {
      not panes.has_paper(cell)
    }
  }
}

// Whether the steps' squares leave this pane too little paper to stop all of these rays.
pub spec fn are_too_many(spots: [Spot], depth: Depth, earlier: [Step], clues: Clues) -> Bool {
  every panes: Panes {
    if clues.can_afford(panes) and has_finds(panes, earlier, depth) {
      any spot in spots { not panes.has_paper(spot.crossing(depth)) }
    }
  }
}

// Whether this paper has every square that the steps find on one pane.
pub spec fn has_finds(panes: Panes, steps: [Step], depth: Depth) -> Bool {
  every step in steps {
    if step.square() is some(cell) and cell.depth == depth { panes.has_paper(cell) }
  }
}

// A square that the steps find is never hidden, since the paper would do just as well without it.
pub proof fn found_squares_show(cell: Cell, answer: Panes, steps: [Step], clues: Clues) {
  require clues.fit(answer) and follow_in_order(steps, clues) and is_found_by(steps, cell)
  claim not answer.is_hidden(cell, clues.dark)

  if answer.is_hidden(cell, clues.dark) { finds_are_needed(answer.without(cell), steps, clues) }
}

proof fn finds_are_needed(panes: Panes, steps: [Step], clues: Clues) {
  require follow_in_order(steps, clues) and clues.can_afford(panes)
  require every spot in clues.lit { not panes.shades(spot) }
  require every spot in clues.dark { panes.shades(spot) }
  claim every depth: Depth { has_finds(panes, steps, depth) }

  if steps.last() is some(step) {
    earlier = steps[..steps.size - 1]
    finds_are_needed(panes, earlier, clues)
    prove step.follows(earlier, clues)
    prove every cell: Cell {
      if is_ruled_out(cell, earlier, clues) { not panes.has_paper(cell) }
    }

    if step is :counting(cell, crowded, spots) {
      prove every spot in spots {
        panes.has_paper(cell) or panes.has_paper(spot.crossing(crowded))
      }
    }
  }
}
