part of hint_rays

// Whether the hint is justified once the steps' squares on these panes are taken for granted.
spec fn is_justified_given(hint: Hint, steps: [Step], depths: [Depth], clues: Clues) -> Bool {
  every panes: Panes {
    if hint.allows(panes)
        and clues.can_afford(panes)
        and every depth in depths { has_finds(panes, steps, depth) } {
      hint.is_right_about(panes)
    }
  }
}

// Whether this would be a good hint if the player could take the squares that it rests on for
// granted.
pub spec fn lacks_only_faint_rays(hint: Hint, earlier: [Step], clues: Clues) -> Bool {
  hint.rests_on.is_empty()
    and hint.faint_dark.is_empty()
    and hint.faint_lit.is_empty()
    and hint.quotes(clues)
    and every panes: Panes {
      if grants(hint, panes, earlier, clues) { hint.is_right_about(panes) }
    }
}

// Whether this paper agrees with the hint's rays, the counts and the squares that it rests on.
pub spec fn grants(hint: Hint, panes: Panes, earlier: [Step], clues: Clues) -> Bool {
  hint.allows(panes) and clues.can_afford(panes) and every depth: Depth {
    not hint.relies_on(depth) or has_finds(panes, earlier, depth)
  }
}

// Whether the two hints are the same apart from their faint rays, and the squares that those prove.
spec fn looks_like(hint: Hint, other: Hint) -> Bool {
  identical(hint, Hint {
    ..other,
    rests_on: hint.rests_on,
    faint_dark: hint.faint_dark,
    faint_lit: hint.faint_lit,
  })
}

// Whether the hint has the step's square and its dark rays, and a reason for each other cell on
// them.
spec fn presents(hint: Hint, step: Step, clues: Clues) -> Bool {
  hint.holds_paper
    and step.square() == hint.cell
    and not hint.is_cleared_by_quota()
    and hint.outlined.is_empty()
    and hint.rests_on.is_empty()
    and hint.faint_dark.is_empty()
    and hint.faint_lit.is_empty()
    and (every spot in hint.lit { clues.lit.has(spot) })
    and match step {
      :only_way(_, spot) => hint.dark == [spot] and has_grounds(hint, [], clues)
      :counting(_, crowded, spots) =>
        hint.dark == spots and hint.relies_on(crowded) and has_grounds(hint, [crowded], clues)
      :pane_full(_) => false
    }
}

spec fn has_grounds(hint: Hint, crowded: [Depth], clues: Clues) -> Bool {
  every spot in hint.dark {
    every depth: Depth {
      has_ground(spot.crossing(depth), hint.cell, crowded, hint.lit, hint.full_panes, clues)
    }
  }
}

// A cell needs no reason if it's ringed, on the crowded pane, or on one whose count is zero.
// Otherwise one of the lit rays clears it, or else none could and its pane is named as full.
spec fn has_ground(
  cell: Cell,
  ringed: Cell,
  crowded: [Depth],
  lit: [Spot],
  full_panes: [Depth],
  clues: Clues,
) -> Bool {
  cell == ringed
    or crowded.has(cell.depth)
    or clues.quota(cell.depth) == 0
    or lit.any(ray => ray.crosses(cell))
    or (full_panes.has(cell.depth) and not clues.lit.any(ray => ray.crosses(cell)))
}

proof fn placing_lacks_only_faint_rays(hint: Hint, step: Step, earlier: [Step], clues: Clues) {
  require step.follows(earlier, clues) and presents(hint, step, clues)
  claim lacks_only_faint_rays(hint, earlier, clues) and hint.dark.size > 0

  // The cells that the hint passes over really are clear, so each dark ray is stopped where it
  // says.
  prove every panes: Panes {
    if grants(hint, panes, earlier, clues) { panes.has_paper(hint.cell) }
  } by {
    prove every cell: Cell {
      if is_ruled_out(cell, earlier, clues)
          and has_ground(cell, hint.cell, [], hint.lit, hint.full_panes, clues) {
        cell == hint.cell or not panes.has_paper(cell)
      }
    } by {
      true_marks_count(Panes(), panes, cell.depth)
    }

    if step is :counting(_, crowded, spots) {
      prove every spot in spots {
        panes.has_paper(hint.cell) or panes.has_paper(spot.crossing(crowded))
      }
    }
  }
}

// If a hint takes on another's rays, each gold one still meets the blue one that it did.
proof fn still_wastes_no_light(before: Hint, found: Hint, after: Hint, clues: Clues) {
  require before.wastes_no_light(clues) and looks_like(after, before)
  require every ray in found.lit { meets(ray, found.dark, clues) }
  require every ray in after.faint_lit { before.faint_lit.has(ray) or found.lit.has(ray) }
  require every ray in before.faint_dark + found.dark { (after.dark + after.faint_dark).has(ray) }
  claim after.wastes_no_light(clues)

  spec dark = after.dark + after.faint_dark
  prove every ray: Spot {
    if meets(ray, before.dark + before.faint_dark, clues) { meets(ray, dark, clues) }
  }
}
