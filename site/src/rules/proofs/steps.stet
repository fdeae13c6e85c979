part of steps

// Whether the step's argument relies on how many squares have been found on this pane.
pub spec fn Step.counts(self, depth: Depth, clues: Clues) -> Bool {
  match self {
    :only_way(cell, spot) => is_left_open(spot.crossing(depth), cell, clues)
    :counting(cell, crowded, spots) => depth == crowded
      or any spot in spots { is_left_open(spot.crossing(depth), cell, clues) }
    :pane_full(full) => depth == full
  }
}

pub spec fn is_left_open(cell: Cell, ringed: Cell, clues: Clues) -> Bool {
  cell != ringed and not clues.rule_out(cell)
}

// The squares that the steps find on these panes, and those that they count in turn, in order.
pub spec fn groundwork(steps: [Step], depths: [Depth], clues: Clues) -> [Cell] {
  claim every cell in result { is_found_by(steps, cell) }
  claim every step in steps {
    if step.square() is some(cell) and depths.has(cell.depth) { result.has(cell) }
  }

  claim if depths.is_empty() { result.is_empty() }

  step = steps.last() else return []
  earlier = steps[..steps.size - 1]
  if step.square() is some(cell) and depths.has(cell.depth) {
    groundwork(earlier, step.widen(depths, clues), clues) + [cell]
  } else {
    groundwork(earlier, depths, clues)
  }
}

// These panes, and those that the step counts.
pub spec fn Step.widen(self, depths: [Depth], clues: Clues) -> [Depth] {
  Depth.all.filter(depth => depths.has(depth) or @counts(depth, clues))
}

// The squares that one of the steps rests on.
pub spec fn groundwork_at(i: Int, steps: [Step], clues: Clues) -> [Cell] {
  groundwork(steps[..i], steps[i].widen([], clues), clues)
}

pub spec fn is_first_find(i: Int, cell: Cell, steps: [Step]) -> Bool {
  0 <= i < steps.size and steps[i].square() == cell and not is_found_by(steps[..i], cell)
}

proof fn groundwork_grows(steps: [Step], fewer: [Depth], more: [Depth], clues: Clues) {
  require every depth in fewer { more.has(depth) }
  claim every cell in groundwork(steps, fewer, clues) { groundwork(steps, more, clues).has(cell) }

  if steps.last() is some(step) {
    earlier = steps[..steps.size - 1]
    groundwork_grows(earlier, fewer, more, clues)
    groundwork_grows(earlier, fewer, step.widen(more, clues), clues)
    groundwork_grows(earlier, step.widen(fewer, clues), step.widen(more, clues), clues)
  }
}

// Whatever a square of the groundwork rests on is in the groundwork too, and comes before it.
pub proof fn groundwork_is_in_order(at: Int, i: Int, steps: [Step], depths: [Depth], clues: Clues) {
  spec squares = groundwork(steps, depths, clues)

  require 0 <= at < squares.size and is_first_find(i, squares[at], steps)

  claim every cell in groundwork_at(i, steps, clues) { squares[..at].has(cell) }

  step = steps[steps.size - 1]
  earlier = steps[..steps.size - 1]
  if step.square() is some(cell) and depths.has(cell.depth) {
    wider = step.widen(depths, clues)
    rest = groundwork(earlier, wider, clues)
    if i == earlier.size {
      groundwork_grows(earlier, step.widen([], clues), wider, clues)
    } else if rest.find(squares[at]) is some(first) {
      prove first <= at and earlier[..i] == steps[..i]
      groundwork_is_in_order(first, i, earlier, wider, clues)
    }
  } else {
    prove i < earlier.size and earlier[..i] == steps[..i]
    groundwork_is_in_order(at, i, earlier, depths, clues)
  }
}

// Whether the shortcuts are the same steps, but with one dark ray for each square that has one.
pub spec fn are_shortcuts(shortcuts: [Step], steps: [Step], clues: Clues) -> Bool {
  shortcuts.size == steps.size and every i, step in steps { is_shortcut(shortcuts[i], step, clues) }
}

pub spec fn is_shortcut(shortcut: Step, step: Step, clues: Clues) -> Bool {
  if step.square() is some(cell) and any spot in clues.dark { clues.leave_only(cell, spot) } {
    shortcut is :only_way(same, spot)
      and same == cell
      and clues.dark.has(spot)
      and clues.leave_only(cell, spot)
  } else {
    identical(shortcut, step)
  }
}

pub proof fn shortcuts_follow(shortcuts: [Step], steps: [Step], clues: Clues) {
  require are_shortcuts(shortcuts, steps, clues) and follow_in_order(steps, clues)
  claim follow_in_order(shortcuts, clues)

  prove every i, shortcut in shortcuts { shortcut.follows(shortcuts[..i], clues) } by {
    same_squares_suffice(steps[i], steps[..i], shortcuts[..i], clues)
    if shortcut is :only_way(cell, spot) and clues.dark.has(spot) and clues.leave_only(cell, spot) {
      one_ray_suffices(cell, spot, shortcuts[..i], clues)
    }
  }
}

pub spec fn find_the_same(steps: [Step], others: [Step]) -> Bool {
  steps.size == others.size and every i, step in steps { step.square() == others[i].square() }
}

// A step only relies on which squares were found before it, and not on how.
pub proof fn same_squares_suffice(step: Step, earlier: [Step], others: [Step], clues: Clues) {
  require step.follows(earlier, clues) and find_the_same(earlier, others)
  claim step.follows(others, clues)

  prove every cell: Cell {
    if is_spare(cell, earlier, clues) { is_spare(cell, others, clues) }
  }
}

proof fn one_ray_suffices(cell: Cell, spot: Spot, earlier: [Step], clues: Clues) {
  require clues.dark.has(spot) and clues.leave_only(cell, spot)
  claim Step.only_way(cell, spot).follows(earlier, clues)
}
