part of setter

// Taking other squares away only lets more light through.
proof fn still_stands_out(cell: Cell, draft: Panes, fewer: Panes, wall: Wall) {
  require stands_out(cell, draft, wall) and fewer.is_part_of(draft) and fewer.has_paper(cell)
  claim stands_out(cell, fewer, wall)

  prove every other: Cell {
    if is_plainly_clear(other, draft, wall) { is_plainly_clear(other, fewer, wall) }
  }
}

// A square that stands out can't be taken away without changing a view.
proof fn is_needed_for_views(cell: Cell, panes: Panes, fewer: Panes, wall: Wall) {
  require stands_out(cell, panes, wall) and fewer.is_part_of(panes)
  require every spot: Spot {
    if wall.has_spot(spot) { fewer.shades(spot) == panes.shades(spot) }
  }

  claim fewer.has_paper(cell)
}

// A square that's all alone stands out.
proof fn has_company(cell: Cell, panes: Panes, wall: Wall) {
  require wall.has_cell(cell) and panes.has_paper(cell) and not stands_out(cell, panes, wall)
  claim any other: Cell { other != cell and panes.has_paper(other) }

  rays_reach_every_cell(wall, cell)
}

// Every square casts some shadow, so the same views can't come from no paper at all.
proof fn views_need_paper(cell: Cell, panes: Panes, fewer: Panes, wall: Wall) {
  require wall.has_cell(cell) and panes.has_paper(cell)
  require every spot: Spot {
    if wall.has_spot(spot) { fewer.shades(spot) == panes.shades(spot) }
  }

  claim any other: Cell { fewer.has_paper(other) }

  rays_reach_every_cell(wall, cell)
}

// With nothing covered, the solver finds every square that stands out.
proof fn solver_finds(cell: Cell, panes: Panes, clues: Clues, known: Panes) {
  require stands_out(cell, panes, clues.wall) and clues.fit(panes) and known.are_true_of(panes)
  require every spot: Spot {
    if clues.wall.has_spot(spot) { clues.lit.has(spot) or clues.dark.has(spot) }
  }

  require is_exhausted(known, clues)
  claim known.has_paper(cell)

  prove every other: Cell {
    if clues.wall.has_cell(other) and is_plainly_clear(other, panes, clues.wall) {
      known.at(other) == :clear
    }
  } by {
    if has_bare_pane(panes, other.depth) {
      true_marks_count(known, panes, other.depth)
      true_marks_count(panes, known, other.depth)
    }
  }

  prove every spot: Spot {
    if clues.wall.has_spot(spot) and is_alone_on_ray(cell, spot, panes, clues.wall) {
      known.has_paper(cell)
    }
  } by {
    panes_catch_every_ray(clues.wall, spot, :near)
    panes_catch_every_ray(clues.wall, spot, :middle)
    panes_catch_every_ray(clues.wall, spot, :far)
  }
}

proof fn whole_wall_is_solved(panes: Panes, wall: Wall, clues: Clues) {
  require is_all_found(panes, wall) and panes.is_within(wall)
  require identical(clues, Clues.of(panes, wall, wall.spots()))
  claim solve(clues, true) is not none

  known = deduce(clues, true).known
  same_paper_counts(panes, known)
}
