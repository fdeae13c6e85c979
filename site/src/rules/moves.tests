import ./examples { far, middle, near, spot_at }
import ./optics { Wall }

const answer = Panes.from_pictures("", "", "##")

fn drag(edit board: Panes, tool: Tool, targets: [Target]) {
  clues = Clues.of(answer, :small, Wall.small.spots())
  stroke = Stroke.starting_at(targets[0], tool, board)
  for target in targets { stroke.apply(target, clues, edit board) }
}

test "a drag lays paper on one pane, and leaves notes alone" {
  var board = Panes()
  drag(edit board, :clear, [:cell(far(2, 1))])
  drag(edit board, :paper, [
    :cell(far(1, 1)),
    :cell(far(2, 1)),
    :cell(far(3, 1)),
    :cell(middle(1, 1)),
    :cell(far(1, 1)),
  ])
  expect [far(1, 1), far(2, 1), far(3, 1), middle(1, 1)].map(cell => board.at(cell))
    == [:paper, :clear, :paper, :blank]

  drag(edit board, :paper, [:cell(far(3, 1)), :cell(far(2, 1)), :cell(far(1, 1))])
  expect [far(1, 1), far(2, 1), far(3, 1)].map(cell => board.at(cell)) == [:blank, :clear, :blank]
}

test "a drag over the wall clears the lit rays, and not the dark ones" {
  var board = Panes()
  drag(edit board, :paper, [2, 3].map(column => Target.spot(spot_at(:left, column, 1))))
  cleared = Wall.small.cells().filter(cell => board.at(cell) == :clear)
  expect cleared == [
    near(1, 1),
    middle(2, 1),
    far(3, 1),
  ]
}

test "progress names a mistake first, and then what's missing" {
  spots = [1, 2, 3].map(column => spot_at(:right, column, 1))
  clues = Clues.of(answer, :small, spots)
  expect progress(clues, Panes()) == "2 dark spots need a shadow."
  expect progress(clues, Panes.from_pictures("", "", "#")) == "1 dark spot needs a shadow."
  expect progress(clues, Panes.from_pictures("", "", "..#"))
    == "Your paper shades 1 spot that should be lit."
  expect progress(clues, Panes.from_pictures("", ".#", ""))
    == "The middle pane has 1 square too many."
  expect progress(clues, answer) == "Solved."
}
