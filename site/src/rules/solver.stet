// Solves a puzzle as a person would, by steps that can each be explained, and never by guessing.
import ./clues { Clues }
import ./optics { Cell, Depth, Spot, Wall }
import ./panes { Panes, true_marks_count }
import ./steps {
  Step, account_for, are_sound, follow_in_order, has_finds, is_found_by, is_ruled_out, is_spare,
}

part proofs/solver

pub data Reasoning { known: Panes, steps: List<Step> }

// Returns none if the steps don't find every square.
pub fn solve(clues: Clues, may_count: Bool) -> Reasoning? {
  // No other arrangement of paper fits the clues.
  claim if result is some(reasoning) {
    every answer: Panes {
      if clues.fit(answer) { answer.has_same_paper(reasoning.known) }
    }
  }

  claim if result is some(reasoning) {
    are_sound(reasoning.steps, clues) and account_for(reasoning.steps, reasoning.known, clues)
  }

  claim if result is some(reasoning) { follow_in_order(reasoning.steps, clues) }
  claim (result is none) == not clues.are_quotas_met(deduce(clues, may_count).known)

  reasoning = deduce(clues, may_count)
  if not clues.are_quotas_met(reasoning.known) { return none }

  // Every answer has the squares that were found, and the counts leave it none besides.
  prove every answer: Panes {
    if clues.fit(answer) { answer.has_same_paper(reasoning.known) }
  } by {
    if clues.fit(answer) {
      true_marks_count(reasoning.known, answer, :near)
      true_marks_count(reasoning.known, answer, :middle)
      true_marks_count(reasoning.known, answer, :far)
    }
  }

  reasoning
}

// Takes steps until there are none left. With `may_count`, they include counting, which shows
// that if a cell were clear, some pane would have too few squares.
pub fn deduce(clues: Clues, may_count: Bool) -> Reasoning {
  claim clues.imply(result.known) and are_sound(result.steps, clues)
  claim follow_in_order(result.steps, clues)
  claim terminates
  claim is_exhausted(result.known, clues) and account_for(result.steps, result.known, clues)

  var known = clear_lit_rays(clues), steps = List<Step>()
  var unfinished: List<Depth> = [:near, :middle, :far]
  loop {
    // Whatever has been marked so far is true of every answer.
    invariant clues.imply(known) and are_sound(steps, clues)
    invariant every depth: Depth {
      unfinished.has(depth) or is_decided(known, clues.wall, depth)
    }

    invariant every depth: Depth { unfinished.has(depth) or steps.has(:pane_full(depth)) }
    invariant is_traced_to(known, steps, clues) and follow_in_order(steps, clues)
    decreases (unfinished.size, known.room())

    full = unfinished.first_where(depth => known.paper_count(depth) == clues.quota(depth))
    if full is some(depth) {
      proof full_pane_follows(depth, known, steps, clues)
      proof one_more_step(steps, :pane_full(depth), clues)
      clear_full_pane(edit known, clues, depth)
      steps.push(:pane_full(depth))
      unfinished.retain(other => other != depth)
    } else {
      step = find_square(clues, known, may_count) else break
      proof square_follows(step, known, steps, clues)
      proof one_more_step(steps, step, clues)
      known.set(step.square() else break, :paper)
      steps.push(step)
    }
  }

  Reasoning { known, steps }
}

// Whether every lit ray, every full pane and every last chance has been used.
pub spec fn is_exhausted(known: Panes, clues: Clues) -> Bool {
  are_lit_rays_clear(known, clues) and has_no_last_chance(known, clues) and every depth: Depth {
    known.paper_count(depth) != clues.quota(depth) or is_decided(known, clues.wall, depth)
  }
}

spec fn are_lit_rays_clear(known: Panes, clues: Clues) -> Bool {
  every spot in clues.lit {
    every depth: Depth { known.at(spot.crossing(depth)) == :clear }
  }
}

spec fn is_decided(known: Panes, wall: Wall, depth: Depth) -> Bool {
  every cell: Cell {
    if cell.depth == depth and wall.has_cell(cell) { known.at(cell) != :blank }
  }
}

spec fn has_no_last_chance(known: Panes, clues: Clues) -> Bool {
  every spot in clues.dark {
    every depth: Depth { not is_last_chance(known, spot, depth) }
  }
}

fn clear_lit_rays(clues: Clues) -> Panes {
  claim clues.imply(result)
  claim every cell: Cell {
    result.at(cell) == if clues.lit.any(spot => spot.crosses(cell)) { :clear } else { :blank }
  }

  var known = Panes()
  for spot in clues.lit { known.clear_ray(spot) }

  known
}

fn clear_full_pane(edit known: Panes, clues: Clues, depth: Depth) {
  proved require clues.imply(known) and known.paper_count(depth) == clues.quota(depth)
  claim clues.imply(known) and known.total() == old known.total()
  claim every cell: Cell {
    known.at(cell)
      == if cell.depth == depth and clues.wall.has_cell(cell) and old known.at(cell) == :blank {
        :clear
      } else {
        old known.at(cell)
      }
  }

  prove every answer: Panes {
    if clues.fit(answer) {
      every cell: Cell {
        cell.depth != depth or known.has_paper(cell) == answer.has_paper(cell)
      }
    }
  } by {
    if clues.fit(answer) { true_marks_count(known, answer, depth) }
  }

  cells = clues.wall.pane(depth)
  for i, cell in cells {
    invariant every other: Cell {
      known.at(other)
        == if cells[..i].has(other) and old known.at(other) == :blank {
          :clear
        } else {
          old known.at(other)
        }
    }

    if cell.depth == depth and known.at(cell) == :blank { known.set(cell, :clear) }
  }
}

fn find_square(clues: Clues, known: Panes, may_count: Bool) -> Step? {
  proved require clues.imply(known)
  claim if result is some(step) {
    step.square() is some(cell) and clues.need(cell) and known.at(cell) == :blank
  }

  claim if result is some(step) { is_forced(step, known, clues) }
  claim if result is none { has_no_last_chance(known, clues) }

  // The largest shadows come first, since they explain the most.
  for depth in Depth.all {
    for spot in clues.dark {
      if is_last_chance(known, spot, depth) { return :only_way(spot.crossing(depth), spot) }
    }
  }

  if not may_count { return none }
  for cell in clues.wall.pane(:near) + clues.wall.pane(:middle) {
    if known.at(cell) != :blank { continue }
    for crowded in Depth.all {
      if overflow_without(clues, known, cell, crowded) is some(spots) {
        return :counting(cell, crowded, spots)
      }
    }
  }

  none
}

// Whether the ray's cell on this pane is undecided, and its other two are clear.
fn is_last_chance(known: Panes, spot: Spot, depth: Depth) -> Bool {
  known.at(spot.crossing(depth)) == :blank
    and (depth == :near or known.at(spot.crossing(:near)) == :clear)
    and (depth == :middle or known.at(spot.crossing(:middle)) == :clear)
    and (depth == :far or known.at(spot.crossing(:far)) == :clear)
}

// Supposes that the cell is clear. If that forces too many squares onto the crowded pane, this
// returns a dark spot for each of them.
fn overflow_without(clues: Clues, known: Panes, cell: Cell, crowded: Depth) -> List<Spot>? {
  proved require clues.imply(known)
  claim if result is not none { clues.need(cell) }
  claim if result is some(found) { is_forced(:counting(cell, crowded, found), known, clues) }

  var supposed = copy known, spots = List<Spot>()
  supposed.set(cell, :clear)
  for spot in clues.dark {
    invariant every answer: Panes {
      if clues.fit(answer) and not answer.has_paper(cell) { supposed.are_true_of(answer) }
    }

    invariant every other: Cell {
      if supposed.at(other) == :clear { other == cell or known.at(other) == :clear }
    }

    invariant every other: Cell {
      if supposed.has_paper(other) {
        known.has_paper(other) or any ray in spots { ray.crossing(crowded) == other }
      }
    }

    invariant every ray in spots { is_cornered(ray, cell, crowded, known, clues) }

    if not is_last_chance(supposed, spot, crowded) { continue }
    supposed.set(spot.crossing(crowded), :paper)
    spots.push(spot)
    if supposed.paper_count(crowded) > clues.quota(crowded) {
      prove every answer: Panes {
        if clues.fit(answer) { answer.has_paper(cell) }
      } by {
        if clues.fit(answer) and not answer.has_paper(cell) {
          true_marks_count(supposed, answer, crowded)
        }
      }

      proof overflows(spots, crowded, known, supposed, clues)
      return spots
    }
  }

  none
}
