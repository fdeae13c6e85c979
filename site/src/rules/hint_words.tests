import random
import ./answers { answer_for }
import ./examples { far, marked, middle, near, sample, sample_count, scene }
import ./hint_order { next_hint }
import ./hint_rays { expect_justified }
import ./optics { Wall }
import ./setter { Level, scatter, set_puzzle }

fn words_for(cell: Cell, number: Int, board: Panes) -> Text {
  puzzle = scene(number)
  explain(answer_for(cell, puzzle), puzzle.clues, board)
}

test "the words for a square say whether the player's mark on it is right" {
  argument = "Something stops the blue ray, since its spot is dark. "
    + "The gold ray clears its middle cell. The near pane holds no paper. "
    + "So the ringed far cell holds paper."
  cell = far(8, 9)
  expect words_for(cell, 10, Panes()) == argument
  expect words_for(cell, 10, marked([cell])) == "{argument} Your square is right."
  expect words_for(cell, 10, marked([], [cell])) == "{argument} You ruled it out wrongly."
  expect words_for(cell, 10, marked([middle(5, 5)]))
    == "{argument} On the gold ray, your middle square has to go."

  // There's nothing to do, so nothing will be taken off.
  expect words_for(cell, 10, marked([cell, middle(5, 5)])) == "{argument} Your square is right."
}

test "so do the words for each kind of clear cell" {
  for (cell, number, start, if_paper) in [
    (near(1, 1), 2, "The near pane holds no paper, so the ringed", "square"),
    (far(1, 1), 2, "This spot is lit, so its whole ray is clear. The ringed far", "square"),
    (
      far(1, 3),
      4,
      "The far pane holds 8 squares, and the faint rays prove the outlined ones. The ringed",
      "one",
    ),
  ] {
    expect words_for(cell, number, Panes()) == "{start} cell is clear."
    expect words_for(cell, number, marked([], [cell]))
      == "{start} cell is clear. Your mark is right."
    expect words_for(cell, number, marked([cell]))
      == "{start} {if_paper} has to go. You placed it wrongly."
  }
}

test "the words name the pane of each other square that Do it takes off, and no other" {
  set_time_limit(2m)
  index = each(0..sample_count)
  puzzle = sample(index)
  wall = puzzle.clues.wall
  var rng = random.new(index)
  for cell in wall.cells() {
    before = marked(rng.sample(wall.cells(), rng.below(60)))
    answer = answer_for(cell, puzzle)
    var after = copy before
    if not answer.confirms(before) { answer.apply(edit after) }
    lost = before.squares(wall).filter(square => square != cell and not after.has_paper(square))
    words = explain(answer, puzzle.clues, before).cut_text(" On the gold ").1 else ""
    expect words.contains("square has") == (lost.size == 1)
    for depth in Depth.all {
      expect words.contains(depth.name) == lost.any(square => square.depth == depth)
    }
  }
}

test "the words say of an empty pane that it holds no paper, and nothing else" {
  empty = each("near", "middle", "far", "near far")
    .words()
    .list()
    .filter_map(name => Depth.from_name(name))
  for seed in 0..12 {
    wall = Wall.all[seed % 3]
    squares = scatter(wall, seed).squares(wall).filter(cell => not empty.has(cell.depth))
    puzzle = set_puzzle(Panes.with_paper(squares), wall, Level.all[seed / 4], seed)
    var board = Panes.with_paper(wall.pane(empty[0]))
    while next_hint(puzzle, board) is some(hint) {
      expect_justified(hint, puzzle, board)
      words = explain(hint, puzzle.clues, board)
      for depth in empty {
        is_argued = hint.holds_paper or hint.cell.depth == depth
        sentence = "The {depth.name} pane holds no paper"
        expect words.contains(sentence) == is_argued
        expect not words.replace(sentence, "").contains(depth.name)
      }

      hint.apply(edit board)
    }
  }
}
