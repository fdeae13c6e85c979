import ./optics { Wall }

fn far(column: Int) -> Cell { Cell { depth: :far, column, row: 0 } }

const answer = Panes.from_pictures("", "", "##")

fn drag(edit board: Panes, tool: Tool, targets: [Target]) {
  clues = Clues.of(answer, :small, Wall.small.spots())
  stroke = Stroke.starting_at(targets[0], tool, board)
  for target in targets { stroke.apply(target, clues, edit board) }
}

test "a drag lays paper on one pane, and leaves notes alone" {
  var board = Panes()
  drag(edit board, :clear, [:cell(far(1))])
  middle = Cell { depth: :middle, column: 0, row: 0 }
  drag(edit board, :paper, [
    :cell(far(0)),
    :cell(far(1)),
    :cell(far(2)),
    :cell(middle),
    :cell(far(0)),
  ])
  expect [far(0), far(1), far(2), middle].map(cell => board.at(cell))
    == [:paper, :clear, :paper, :blank]

  drag(edit board, :paper, [:cell(far(2)), :cell(far(1)), :cell(far(0))])
  expect [far(0), far(1), far(2)].map(cell => board.at(cell)) == [:blank, :clear, :blank]
}

test "a drag over the wall clears the lit rays, and not the dark ones" {
  var board = Panes()
  drag(edit board, :paper, [1, 2].map(column => Target.spot(Spot { lamp: :left, column, row: 0 })))
  cleared = Wall.small.cells().filter(cell => board.at(cell) == :clear)
  expect cleared == [
    Cell { depth: :near, column: 0, row: 0 },
    Cell { depth: :middle, column: 1, row: 0 },
    far(2),
  ]
}

test "progress names a mistake first, and then what's missing" {
  spots = [0, 1, 2].map(column => Spot { lamp: :right, column, row: 0 })
  clues = Clues.of(answer, :small, spots)
  expect progress(clues, Panes()) == "2 dark spots need a shadow."
  expect progress(clues, Panes.from_pictures("", "", "#")) == "1 dark spot needs a shadow."
  expect progress(clues, Panes.from_pictures("", "", "..#"))
    == "Your paper shades 1 spot that should be lit."
  expect progress(clues, Panes.from_pictures("", ".#", ""))
    == "The middle pane has 1 square too many."
  expect progress(clues, answer) == "Solved."
}
