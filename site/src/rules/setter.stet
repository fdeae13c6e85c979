// Turns any arrangement of paper into a puzzle. The setter takes away the squares that a player
// couldn't find, and then covers as much of the wall as the level asks for.
import random
import ./clues { Clues }
import ./optics { Cell, Depth, Spot, Wall }
import ./panes { Panes }
import ./puzzle { Puzzle }
import ./solver { deduce, solve }

const patch_size = 2

// The setter stops covering the wall when this much of it is left, or when no more can be spared.
pub table Level | label: Str | percent_in_view: Int | may_suppose: Bool {
  gentle        | "Gentle"   | 75                   | false
  tricky        | "Tricky"   | 45                   | false
  fiendish      | "Fiendish" | 0                    | true
}

// The same arguments always give the same puzzle, so a link can stand for one.
pub fn set_puzzle(draft: Panes, wall: Wall, level: Level, seed: Int) -> Puzzle {
  panes = trimmed(draft, wall)
  whole_wall = Clues.of(panes, wall, wall.spots())

  // Some pictures can't be solved without supposing, even with nothing covered.
  may_suppose = level.may_suppose or solve(whole_wall, false) is none
  clues = cover(whole_wall, level, may_suppose, seed)
  Puzzle.of(panes, clues, may_suppose) else panic("the setter covered a spot that was needed")
}

// The squares of a draft that can be worked out from the three views.
pub fn trimmed(draft: Panes, wall: Wall) -> Panes {
  claim every cell in result.squares(wall) { not result.is_hidden(cell, wall.spots()) }

  spots = wall.spots()
  var panes = Panes.with_paper(draft.squares(wall))
  loop {
    panes = without_hidden(panes, wall, spots)
    known = deduce(Clues.of(panes, wall, spots), true).known
    doubtful = panes.squares(wall).last_where(cell => not known.has_paper(cell)) else return panes
    panes = panes.without(doubtful)
  }
}

// Two squares can hide each other, so they go one at a time, and the one with the smaller shadow
// goes first.
fn without_hidden(draft: Panes, wall: Wall, spots: [Spot]) -> Panes {
  claim every cell in result.squares(wall) { not result.is_hidden(cell, spots) }

  // That adds no paper, and changes none of the views.
  claim every cell: Cell {
    if result.has_paper(cell) { draft.has_paper(cell) }
  }

  claim every spot in spots { result.shades(spot) == draft.shades(spot) }

  var panes = copy draft
  while panes.squares(wall).last_where(cell => panes.is_hidden(cell, spots)) is some(hidden) {
    panes = panes.without(hidden)
  }

  panes
}

// Covers a patch at a time, so that what's left is parts of the wall and not just specks.
fn cover(whole_wall: Clues, level: Level, may_suppose: Bool, seed: Int) -> Clues {
  var rng = random.new(seed), clues = copy whole_wall
  spots = whole_wall.wall.spots()
  var corners = spots.filter(spot => spot.column % patch_size == 0 and spot.row % patch_size == 0)
  rng.shuffle(edit corners)
  for corner in corners {
    if (clues.lit.size + clues.dark.size) * 100 <= spots.size * level.percent_in_view { break }
    fewer = Clues {
      ..clues,
      lit: clues.lit.filter(spot => not is_in_patch(spot, corner)),
      dark: clues.dark.filter(spot => not is_in_patch(spot, corner)),
    }

    if solve(fewer, may_suppose) is not none { clues = fewer }
  }

  clues
}

fn is_in_patch(spot: Spot, corner: Spot) -> Bool {
  spot.lamp == corner.lamp
    and 0 <= spot.column - corner.column < patch_size
    and 0 <= spot.row - corner.row < patch_size
}

// A draft with squares at random, and few enough that plenty of light gets through.
pub fn scatter(wall: Wall, seed: Int) -> Panes {
  var rng = random.new(seed), squares = List<Cell>()
  for depth in Depth.all {
    cells = wall.pane(depth)
    typical = cells.size / if depth == :far { 10 } else { 7 }
    squares.append(rng.sample(cells, typical + rng.below(2)))
  }

  Panes.with_paper(squares)
}
