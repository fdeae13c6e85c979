import ./search { choices }

test "a square that stays in other shadows in all three views is removed" {
  draft = Panes.from_pictures(".##.", "", "........ #...#...")
  expect trimmed(draft, :small) == Panes.from_pictures(".##.", "", "........ #.......")
}

test "a square that shows in only one view is kept" {
  draft = Panes.from_pictures(".#..", "", "...#....")
  expect trimmed(draft, :small) == draft
}

test "a large square can be hidden by small ones" {
  // The middle square's shadow never leaves the far squares'.
  draft = Panes.from_pictures("", "..#..", "..####.. ..####..")
  expect trimmed(draft, :small) == Panes.from_pictures("", "", "..####.. ..####..")
}

test "any draft at all becomes a puzzle" (squares: List<Cell>, level: Level, seed: Int) {
  draft = Panes.with_paper(squares)
  puzzle = set_puzzle(draft, :small, level, seed)
  expect puzzle.solution.squares(:small).all(cell => draft.has_paper(cell))
}

test "so do empty panes, full ones and crowded ones" {
  for wall in Wall.all {
    var rng = random.new(1)
    for count in [0, wall.cells().size / 4, wall.cells().size / 2, wall.cells().size] {
      draft = Panes.with_paper(rng.sample(wall.cells(), count))
      solution = set_puzzle(draft, wall, :fiendish, 1).solution
      expect solution.squares(wall).all(cell => draft.has_paper(cell))
      expect solution.squares(wall).is_empty() == (count == 0)
    }
  }
}

test "harder levels show less of the wall" {
  for seed in 0..5 {
    draft = scatter(:medium, seed)
    shown = Level.all.map(level => {
      clues = set_puzzle(draft, :medium, level, seed).clues
      clues.lit.size + clues.dark.size
    })

    expect 297 * 3 / 4 >= shown[0] > shown[1] > shown[2]
  }
}

// This tries every arrangement of the near and middle squares, and shares none of the solver's
// reasoning. The far pane then has to shade whatever is left, and may have spare squares.
fn count_answers(clues: Clues) -> Int {
  var answers = 0
  for near in choices(clues.wall.pane(:near), clues.quota(:near)) {
    for middle in choices(clues.wall.pane(:middle), clues.quota(:middle)) {
      var panes = Panes.with_paper(near + middle)
      for spot in clues.dark {
        if not panes.shades(spot) { panes.set(spot.crossing(:far), :paper) }
      }

      spare = clues.quota(:far) - panes.paper_count(:far)
      if spare >= 0 and clues.lit.all(spot => not panes.shades(spot)) { answers += 1 + spare }
    }
  }

  answers
}

test "a search of every arrangement finds just one answer" {
  for seed in 0..12 {
    puzzle = set_puzzle(scatter(:small, seed), :small, :fiendish, seed)
    expect puzzle.solution.squares(:small).size >= 5
    expect count_answers(puzzle.clues) == 1
  }
}
