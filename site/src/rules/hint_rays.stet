// Gathers a hint's rays: bright ones for its own step, and faint ones for what that rests on.
import ./clues { Clues }
import ./hints { Hint, meets }
import ./optics { Cell, Depth, Spot }
import ./panes { Panes, true_marks_count }
import ./rests_on { argument_rests_on, is_left_open, panes_relied_on, relies_on }
import ./steps { Step, follow_in_order, has_finds, is_ruled_out }

part proofs/hint_rays

// The hint for the square that this step finds.
pub fn hint_from(step: Step, earlier: [Step], clues: Clues) -> Hint {
  proved require step.square() is not none
  proved require step.follows(earlier, clues) and follow_in_order(earlier, clues)
  claim result.holds_paper and step.square() == result.cell and result.dark.size > 0
  claim not result.is_cleared_by_quota()
    and (result.reason is :counting(_)) == (step is :counting(_, _, _))
  claim result.quotes(clues) and result.is_justified(clues) and result.wastes_no_light(clues)
  claim result.rests_on == argument_rests_on(earlier, panes_relied_on(step, [], clues), clues)
  claim if result.rests_on.is_empty() {
    result.faint_dark.is_empty() and result.faint_lit.is_empty()
  }

  claim if step is :only_way(_, _) { result.dark.size == 1 and result.lit.size <= 2 }

  hint = hint_to_place(step, clues) else panic("the step finds no square")
  proof placing_lacks_only_faint_rays(hint, step, earlier, clues)
  with_faint_rays(hint, earlier, clues)
}

fn hint_to_place(step: Step, clues: Clues) -> Hint? {
  claim if result is some(hint) { presents(hint, step, clues) } else { step is :pane_full(_) }
  claim if result is some(hint) {
    every ray in hint.lit { meets(ray, hint.dark, clues) }
  }

  claim if result is some(hint) {
    every depth: Depth { hint.relies_on(depth) == relies_on(step, depth, clues) }
  }

  claim if result is some(hint) {
    if step is :only_way(cell, spot) {
      hint.reason == :only_way and (not spot.crosses(cell) or hint.lit.size <= 2)
    } else {
      hint.reason is :counting(_)
    }
  }

  match step {
    :only_way(cell, spot) => {
      hint = Hint { cell, holds_paper: true, reason: :only_way, dark: [spot] }
      with_grounds(hint, clues, [])
    }
    :counting(cell, crowded, spots) => {
      hint = Hint { cell, holds_paper: true, reason: :counting(crowded), dark: spots }
      with_grounds(hint, clues, [crowded])
    }
    :pane_full(_) => none
  }
}

// Adds the reason that each dark ray is clear at its other cells, on the panes that aren't crowded.
// A pane whose count is zero needs none.
fn with_grounds(hint: Hint, clues: Clues, crowded: [Depth]) -> Hint {
  claim identical(result, Hint { ..hint, lit: result.lit, full_panes: result.full_panes })
  claim every spot in result.lit { clues.lit.has(spot) and meets(spot, hint.dark, clues) }
  claim has_grounds(result, crowded, clues)
  claim every depth in result.full_panes {
    any spot in hint.dark { is_left_open(spot.crossing(depth), hint.cell, clues) }
  }

  claim if hint.dark is [spot] and spot.crosses(hint.cell) { result.lit.size <= 2 }

  var lit = List<Spot>(), full_panes = List<Depth>()
  for spot in hint.dark {
    for j, depth in Depth.all {
      invariant every pane in Depth.all[..j] {
        has_ground(spot.crossing(pane), hint.cell, crowded, lit, full_panes, clues)
      }

      cell = spot.crossing(depth)
      if cell == hint.cell or crowded.has(depth) or clues.quota(depth) == 0 { continue }
      if lit.any(ray => ray.crosses(cell)) { continue }

      // A ray from the same lamp is the easiest to compare with the dark one.
      rays = clues.lit.filter(ray => ray.crosses(cell))
      if rays.min_by(ray => ray.lamp != spot.lamp) is some(ray) {
        lit.push(ray)
      } else if not full_panes.has(depth) {
        full_panes.push(depth)
      }
    }
  }

  Hint { ..hint, lit, full_panes }
}

// The squares that it rests on may rest on others, so this works backward through the steps.
pub fn with_faint_rays(hint: Hint, earlier: [Step], clues: Clues) -> Hint {
  proved require follow_in_order(earlier, clues) and lacks_only_faint_rays(hint, earlier, clues)
  proved require hint.wastes_no_light(clues)
  claim looks_like(result, hint) and result.quotes(clues) and result.is_justified(clues)
  claim result.wastes_no_light(clues)
  claim result.rests_on
    == argument_rests_on(earlier, Depth.all.filter(depth => hint.relies_on(depth)), clues)
  claim if result.rests_on.is_empty() {
    result.faint_dark.is_empty() and result.faint_lit.is_empty()
  }

  var whole = copy hint, depths = Depth.all.filter(depth => hint.relies_on(depth))
  spec all_squares = argument_rests_on(earlier, depths, clues)
  for i, step in reverse earlier {
    invariant argument_rests_on(earlier[..i], depths, clues) + whole.rests_on == all_squares
    invariant if whole.rests_on.is_empty() {
      whole.faint_dark.is_empty() and whole.faint_lit.is_empty()
    }

    invariant looks_like(whole, hint) and whole.quotes(clues) and whole.wastes_no_light(clues)

    // All that's still taken for granted is what the remaining steps find on these panes.
    invariant is_justified_given(whole, earlier[..i], depths, clues)

    spec before = whole
    if hint_to_place(step, clues) is some(found) and depths.has(found.cell.depth) {
      whole.rests_on.insert(0, found.cell)
      add_rays(edit whole.faint_dark, found.dark, hint.dark)
      add_rays(edit whole.faint_lit, found.lit, hint.lit)
      depths = Depth.all.filter(depth => depths.has(depth) or found.relies_on(depth))
      proof placing_lacks_only_faint_rays(found, step, earlier[..i], clues)
      proof still_wastes_no_light(before, found, whole, clues)
      prove every panes: Panes {
        if whole.allows(panes) { before.allows(panes) and found.allows(panes) }
      }
    }
  }

  whole
}

// No ray is drawn twice.
fn add_rays(edit rays: List<Spot>, more: [Spot], drawn_already: [Spot]) {
  claim every spot: Spot {
    rays.has(spot) == (old rays.has(spot) or (more.has(spot) and not drawn_already.has(spot)))
  }

  for spot in more {
    if not rays.has(spot) and not drawn_already.has(spot) { rays.push(spot) }
  }
}
