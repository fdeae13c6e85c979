import ./hint_order { next_hint }
import ./hint_words { explain }
import ./optics { Wall }
import ./panes { Panes }
import ./place { Place, new_seeds }
import ./setter { Level }

// Takes a link's hints from empty panes, and listens for one that argues by counting.
pub fn hints_count(code: Str) -> Bool {
  puzzle = (Place.from_code(code) else panic("a broken link")).staging().puzzle()
  var board = Panes()
  while next_hint(puzzle, board) is some(hint) {
    if explain(hint, puzzle.clues, board).contains("too few to stop them all") { return true }
    hint.apply(edit board)
  }

  false
}

test "a new improvisation's hints count just when it's Fiendish, whatever seed is drawn" {
  wall = each(Wall.small, Wall.medium, Wall.large)
  for level in Level.all {
    for seed in List.filled_by(12, i => i) + [108, new_seeds - 1] {
      code = Place.new_improvisation(wall, level, u32(seed)).code()
      expect hints_count(code) == (level == :fiendish)
    }
  }
}

test "a seed that doesn't suit its level is passed over, and still opens as a link" {
  for (level, seed) in [(Level.gentle, 6), (Level.tricky, 108), (Level.fiendish, 1)] {
    code = "improvised-medium-{level.name}-{seed}"
    expect hints_count(code) == (level != :fiendish)
    expect Place.new_improvisation(:medium, level, u32(seed)).code() != code
  }

  expect Place.new_improvisation(:medium, :gentle, 7).code() == "improvised-medium-gentle-7"
}
