// All that the player is told: some spots of the wall, and how many squares each pane holds.
import ./optics { Cell, Depth, Spot, Wall }
import ./panes { Panes }

pub data Clues { wall: Wall, lit: List<Spot>, dark: List<Spot>, quotas: [Int; 3] }

pub type Sight = lit | dark | covered

// What someone would see of these panes, if only these spots were uncovered.
pub fn Clues.of(panes: Panes, wall: Wall, uncovered: [Spot]) -> Clues {
  claim result.fit(panes) and result.wall == wall
  claim every spot: Spot {
    result.lit.has(spot) == (uncovered.has(spot) and not panes.shades(spot))
      and result.dark.has(spot) == (uncovered.has(spot) and panes.shades(spot))
  }

  Clues {
    wall,
    lit: uncovered.filter(spot => not panes.shades(spot)),
    dark: uncovered.filter(spot => panes.shades(spot)),
    quotas: [panes.paper_count(:near), panes.paper_count(:middle), panes.paper_count(:far)],
  }
}

pub fn Clues.quota(self, depth: Depth) -> Int { @quotas[Int(depth)] }

pub fn Clues.sight(self, spot: Spot) -> Sight {
  if @lit.has(spot) { :lit } else if @dark.has(spot) { :dark } else { :covered }
}

// Whether the cell is on a pane whose count is zero, or on a lit ray.
pub fn Clues.rule_out(self, cell: Cell) -> Bool {
  @quota(cell.depth) == 0 or @lit.any(ray => ray.crosses(cell))
}

// Whether the spot's ray crosses this cell, and the clues alone rule out its other two.
pub fn Clues.leave_only(self, cell: Cell, spot: Spot) -> Bool {
  claim result
    == (spot.crossing(cell.depth) == cell and every depth: Depth {
      depth == cell.depth
        or @quota(depth) == 0
        or any ray in @lit { ray.crossing(depth) == spot.crossing(depth) }
    })

  spot.crosses(cell)
    and Depth.all.all(depth => depth == cell.depth or @rule_out(spot.crossing(depth)))
}

// Whether this paper solves the puzzle.
pub fn Clues.fit(self, panes: Panes) -> Bool {
  // Any lit spot clears a whole ray, a dark one has paper on its ray, and the counts are exact.
  spec is_light_let_through = every spot in @lit {
    every depth: Depth { not panes.has_paper(spot.crossing(depth)) }
  }

  spec is_dark_explained = every spot in @dark {
    any depth: Depth { panes.has_paper(spot.crossing(depth)) }
  }

  spec are_counts_exact = every depth: Depth { panes.paper_count(depth) == @quota(depth) }

  // Paper is accepted if it does all three, and only then.
  claim result == (is_light_let_through and is_dark_explained and are_counts_exact)

  @lit.all(spot => not panes.shades(spot))
    and @dark.all(spot => panes.shades(spot))
    and @are_quotas_met(panes)
}

pub fn Clues.are_quotas_met(self, panes: Panes) -> Bool {
  panes.paper_count(:near) == @quota(:near)
    and panes.paper_count(:middle) == @quota(:middle)
    and panes.paper_count(:far) == @quota(:far)
}

// Whether no pane has more paper than its count.
pub spec fn Clues.can_afford(self, panes: Panes) -> Bool {
  every depth: Depth { panes.paper_count(depth) <= @quota(depth) }
}

// Whether every way of solving the puzzle has these marks right.
pub spec fn Clues.imply(self, known: Panes) -> Bool {
  every answer: Panes {
    if @fit(answer) { known.are_true_of(answer) }
  }
}

// Whether every way of solving the puzzle has paper in this cell.
pub spec fn Clues.need(self, cell: Cell) -> Bool {
  every answer: Panes {
    if @fit(answer) { answer.has_paper(cell) }
  }
}
