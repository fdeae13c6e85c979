part of solver

// The solver works from its marks. These lemmas trace each mark back to a lit ray or to earlier
// steps, which are what a hint can show.
spec fn is_traced_to(known: Panes, steps: [Step], clues: Clues) -> Bool {
  (every cell: Cell { known.has_paper(cell) == is_found_by(steps, cell) })
    and every cell: Cell { known.at(cell) != :clear or is_ruled_out(cell, steps, clues) }
}

// Whether the marks leave no other way than this step's.
spec fn is_forced(step: Step, known: Panes, clues: Clues) -> Bool {
  match step {
    :only_way(cell, spot) =>
      spot.crosses(cell) and is_cornered(spot, cell, cell.depth, known, clues)
    :counting(cell, crowded, spots) => spots.size > 0
      and (every spot in spots { is_cornered(spot, cell, crowded, known, clues) })
      and would_overflow(spots, crowded, known, clues)
    :pane_full(_) => false
  }
}

spec fn is_cornered(spot: Spot, cell: Cell, open: Depth, known: Panes, clues: Clues) -> Bool {
  clues.dark.has(spot) and every depth: Depth {
    depth == open or spot.crossing(depth) == cell or known.at(spot.crossing(depth)) == :clear
  }
}

spec fn would_overflow(spots: [Spot], depth: Depth, known: Panes, clues: Clues) -> Bool {
  every panes: Panes {
    if clues.can_afford(panes) and known.pane_is_part_of(panes, depth) {
      any spot in spots { not panes.has_paper(spot.crossing(depth)) }
    }
  }
}

proof fn overflows(spots: [Spot], depth: Depth, known: Panes, supposed: Panes, clues: Clues) {
  require supposed.paper_count(depth) > clues.quota(depth)
  require every cell: Cell {
    if supposed.has_paper(cell) {
      known.has_paper(cell) or any spot in spots { spot.crossing(depth) == cell }
    }
  }

  claim would_overflow(spots, depth, known, clues)

  prove every panes: Panes {
    if known.pane_is_part_of(panes, depth)
        and every spot in spots { panes.has_paper(spot.crossing(depth)) } {
      not clues.can_afford(panes)
    }
  } by {
    true_marks_count(supposed, panes, depth)
  }
}

proof fn square_follows(step: Step, known: Panes, steps: [Step], clues: Clues) {
  require is_traced_to(known, steps, clues) and is_forced(step, known, clues)
  claim step.follows(steps, clues)
}

proof fn full_pane_follows(depth: Depth, known: Panes, steps: [Step], clues: Clues) {
  require is_traced_to(known, steps, clues) and known.paper_count(depth) == clues.quota(depth)
  claim Step.pane_full(depth).follows(steps, clues)
  claim every cell: Cell {
    if cell.depth == depth and not known.has_paper(cell) { is_spare(cell, steps, clues) }
  }

  prove every panes: Panes {
    if clues.can_afford(panes) and has_finds(panes, steps, depth) {
      panes.pane_is_part_of(known, depth)
    }
  } by {
    true_marks_count(known, panes, depth)
  }

  if known.pane_is_part_of(Panes(), depth) { true_marks_count(known, Panes(), depth) }
}

// A further step undoes nothing.
proof fn one_more_step(steps: [Step], step: Step, clues: Clues) {
  require follow_in_order(steps, clues) and step.follows(steps, clues)
  claim follow_in_order(steps + [step], clues)
  claim every cell: Cell {
    if is_ruled_out(cell, steps, clues) { is_ruled_out(cell, steps + [step], clues) }
  }
}
