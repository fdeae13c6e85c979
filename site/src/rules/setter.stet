// Turns any arrangement of paper into a puzzle. The setter takes away the squares that a player
// couldn't find, and then covers as much of the wall as the level asks for.
import random
import ./clues { Clues }
import ./optics { Cell, Depth, Spot, Wall, panes_catch_every_ray, rays_reach_every_cell }
import ./panes { Panes, same_paper_counts, true_marks_count }
import ./puzzle { Puzzle }
import ./solver { deduce, is_exhausted, solve }

part proofs/setter

const patch_size = 2

// The setter stops covering the wall when this much of it is left, or when no more can be spared.
pub table Level | label: Str | percent_in_view: Int | may_count: Bool {
  gentle        | "Gentle"   | 75                   | false
  tricky        | "Tricky"   | 45                   | false
  fiendish      | "Fiendish" | 0                    | true
}

// Players only expect counting of a Fiendish puzzle, so they're warned of it in any other.
pub fn Level.understates(self, puzzle: Puzzle) -> Bool {
  self != :fiendish and puzzle.takes_counting()
}

// The same arguments always give the same puzzle, so a link can stand for one.
pub fn set_puzzle(draft: Panes, wall: Wall, level: Level, seed: Int) -> Puzzle {
  claim identical(result.solution, trimmed(draft, wall)) and result.clues.wall == wall
  claim terminates
  claim never panics

  // Every clue is on the wall, where the player can see it.
  claim every spot in result.clues.lit + result.clues.dark { wall.has_spot(spot) }

  panes = trimmed(draft, wall)
  whole_wall = Clues.of(panes, wall, wall.spots())
  proof whole_wall_is_solved(panes, wall, whole_wall)

  // Some pictures can't be solved without counting, even with nothing covered.
  may_count = level.may_count or solve(whole_wall, false) is none
  clues = cover(whole_wall, level, may_count, seed)
  prove clues.fit(panes)
  prove solve(whole_wall, may_count) is not none
  prove solve(clues, may_count) is not none
  Puzzle.of(panes, clues, may_count) else panic("the setter covered a spot that was needed")
}

// The squares of a draft that can be worked out from the three views.
pub fn trimmed(draft: Panes, wall: Wall) -> Panes {
  claim every cell in result.squares(wall) { not result.is_hidden(cell, wall.spots()) }
  claim is_all_found(result, wall)
  claim result.is_part_of(draft) and result.is_within(wall)
  claim terminates

  // It leaves a draft whole if nothing is wrong with it.
  spec whole = Panes.with_paper(draft.squares(wall))
  spec has_hidden = any cell in whole.squares(wall) { whole.is_hidden(cell, wall.spots()) }
  claim if not has_hidden and is_all_found(whole, wall) { identical(result, whole) }

  // From any draft, it keeps every square that stands out, and never takes the last one.
  claim every cell: Cell {
    if stands_out(cell, draft, wall) { result.has_paper(cell) }
  }

  claim if any cell: Cell { wall.has_cell(cell) and draft.has_paper(cell) } {
    any cell: Cell { result.has_paper(cell) }
  }

  spots = wall.spots()
  var panes = Panes.with_paper(draft.squares(wall))
  loop {
    invariant panes.is_part_of(draft) and panes.is_within(wall)
    invariant every cell: Cell {
      if stands_out(cell, draft, wall) { panes.has_paper(cell) }
    }

    invariant if any cell: Cell { wall.has_cell(cell) and draft.has_paper(cell) } {
      any cell: Cell { panes.has_paper(cell) }
    }

    invariant if not has_hidden and is_all_found(whole, wall) { identical(panes, whole) }
    decreases panes.total()

    spec before = panes
    panes = without_hidden(panes, wall, spots)
    prove every cell: Cell {
      if stands_out(cell, draft, wall) { panes.has_paper(cell) and stands_out(cell, panes, wall) }
    } by {
      still_stands_out(cell, draft, before, wall)
      is_needed_for_views(cell, before, panes, wall)
    }

    prove every cell: Cell {
      if before.has_paper(cell) {
        any other: Cell { panes.has_paper(other) }
      }
    } by {
      views_need_paper(cell, before, panes, wall)
    }

    clues = Clues.of(panes, wall, spots)
    known = deduce(clues, true).known
    prove every cell: Cell {
      if stands_out(cell, panes, wall) { known.has_paper(cell) }
    } by {
      solver_finds(cell, panes, clues, known)
    }

    doubtful = panes.squares(wall).last_where(cell => not known.has_paper(cell)) else return panes
    proof has_company(doubtful, panes, wall)
    panes = panes.without(doubtful)
  }
}

// Whether the solver finds every square, with nothing covered.
spec fn is_all_found(panes: Panes, wall: Wall) -> Bool {
  known = deduce(Clues.of(panes, wall, wall.spots()), true).known
  every cell in panes.squares(wall) { known.has_paper(cell) }
}

// Whether this square is on a ray whose other two cells are plainly clear.
pub spec fn stands_out(cell: Cell, panes: Panes, wall: Wall) -> Bool {
  panes.has_paper(cell) and any spot: Spot {
    wall.has_spot(spot) and is_alone_on_ray(cell, spot, panes, wall)
  }
}

spec fn is_alone_on_ray(cell: Cell, spot: Spot, panes: Panes, wall: Wall) -> Bool {
  spot.crosses(cell) and every depth: Depth {
    depth == cell.depth or is_plainly_clear(spot.crossing(depth), panes, wall)
  }
}

// Whether the cell is on a lit ray, or on a pane whose count is zero.
spec fn is_plainly_clear(cell: Cell, panes: Panes, wall: Wall) -> Bool {
  has_bare_pane(panes, cell.depth) or any spot: Spot {
    wall.has_spot(spot) and spot.crosses(cell) and not panes.shades(spot)
  }
}

spec fn has_bare_pane(panes: Panes, depth: Depth) -> Bool {
  every cell: Cell { cell.depth != depth or not panes.has_paper(cell) }
}

// Two squares can hide each other, so they go one at a time, and the one with the smaller shadow
// goes first.
fn without_hidden(draft: Panes, wall: Wall, spots: [Spot]) -> Panes {
  claim every cell in result.squares(wall) { not result.is_hidden(cell, spots) }

  // That adds no paper, and changes none of the views.
  claim result.is_part_of(draft) and result.total() <= draft.total()
  claim every spot in spots { result.shades(spot) == draft.shades(spot) }
  claim identical(result, draft) or any cell in draft.squares(wall) { draft.is_hidden(cell, spots) }

  var panes = copy draft
  while panes.squares(wall).last_where(cell => panes.is_hidden(cell, spots)) is some(hidden) {
    decreases panes.total()

    panes = panes.without(hidden)
  }

  panes
}

// Covers a patch at a time, so that what's left is parts of the wall and not just specks.
fn cover(whole_wall: Clues, level: Level, may_count: Bool, seed: Int) -> Clues {
  claim result.wall == whole_wall.wall

  // It only takes clues away, and never one that the solver needs.
  claim every panes: Panes {
    if whole_wall.fit(panes) { result.fit(panes) }
  }

  claim every spot in result.lit { whole_wall.lit.has(spot) }
  claim every spot in result.dark { whole_wall.dark.has(spot) }
  claim if solve(whole_wall, may_count) is not none { solve(result, may_count) is not none }

  var rng = random.new(seed), clues = copy whole_wall
  spots = whole_wall.wall.spots()
  var corners = spots.filter(spot => spot.column % patch_size == 0 and spot.row % patch_size == 0)
  rng.shuffle(edit corners)
  for corner in corners {
    if (clues.lit.size + clues.dark.size) * 100 <= spots.size * level.percent_in_view { break }
    fewer = Clues {
      ..clues,
      lit: clues.lit.filter(spot => not is_in_patch(spot, corner)),
      dark: clues.dark.filter(spot => not is_in_patch(spot, corner)),
    }

    if solve(fewer, may_count) is not none { clues = fewer }
  }

  clues
}

fn is_in_patch(spot: Spot, corner: Spot) -> Bool {
  spot.lamp == corner.lamp
    and 0 <= spot.column - corner.column < patch_size
    and 0 <= spot.row - corner.row < patch_size
}

// A draft with squares at random, and few enough that plenty of light gets through.
pub fn scatter(wall: Wall, seed: Int) -> Panes {
  var rng = random.new(seed), squares = List<Cell>()
  for depth in Depth.all {
    cells = wall.pane(depth)
    typical = cells.size / if depth == :far { 10 } else { 7 }
    squares.append(rng.sample(cells, typical + rng.below(2)))
  }

  Panes.with_paper(squares)
}
