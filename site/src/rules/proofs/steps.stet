part of steps

pub proof fn shortcuts_follow(shortcuts: [Step], steps: [Step], clues: Clues) {
  require are_shortcuts(shortcuts, steps, clues) and follow_in_order(steps, clues)
  claim follow_in_order(shortcuts, clues)

  prove every i, shortcut in shortcuts { shortcut.follows(shortcuts[..i], clues) } by {
    same_squares_suffice(steps[i], steps[..i], shortcuts[..i], clues)
    if shortcut is :only_way(cell, spot) and clues.dark.has(spot) and clues.leave_only(cell, spot) {
      one_ray_suffices(cell, spot, shortcuts[..i], clues)
    }
  }
}

pub spec fn find_the_same(steps: [Step], others: [Step]) -> Bool {
  steps.size == others.size and every i, step in steps { step.square() == others[i].square() }
}

// A step only relies on which squares were found before it, and not on how.
pub proof fn same_squares_suffice(step: Step, earlier: [Step], others: [Step], clues: Clues) {
  require step.follows(earlier, clues) and find_the_same(earlier, others)
  claim step.follows(others, clues)

  prove every cell: Cell {
    if is_spare(cell, earlier, clues) { is_spare(cell, others, clues) }
  }
}

proof fn one_ray_suffices(cell: Cell, spot: Spot, earlier: [Step], clues: Clues) {
  require clues.dark.has(spot) and clues.leave_only(cell, spot)
  claim Step.only_way(cell, spot).follows(earlier, clues)
}
