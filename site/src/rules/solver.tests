import ./optics { Lamp, Wall }

fn at(lamp: Lamp, column: Int, row: Int) -> Spot { Spot { lamp, column, row } }

const near_square = Cell { depth: :near, column: 1, row: 0 }
const far_square = Cell { depth: :far, column: 7, row: 5 }

test "with the whole wall in view, the solver finds each square by a ray that only it can stop" {
  panes = Panes.with_paper([near_square, far_square])
  solution = solve(Clues.of(panes, :small, Wall.small.spots()), false) else panic("unsolved")
  expect solution.steps == [
    :pane_full(:middle),
    :only_way(near_square, at(:left, 3, 0)),
    :pane_full(:near),
    :only_way(far_square, at(:left, 7, 5)),
    :pane_full(:far),
  ]
}

test "a dark spot that two panes could explain is left unsolved" {
  panes = Panes.with_paper([near_square, far_square])
  clues = Clues.of(panes, :small, [at(:left, 3, 0), at(:left, 7, 5)])
  expect solve(clues, true) is none
}

test "two dark spots that one far square can't both explain need the near one" {
  panes = Panes.with_paper([near_square, far_square])
  spots = [at(:left, 3, 0), at(:left, 4, 0)]
  clues = Clues.of(panes, :small, spots + [at(:left, 7, 5)])
  expect solve(clues, false) is none
  solution = solve(clues, true) else panic("unsolved")
  expect solution.steps[1] == :only_thrifty_way(near_square, :far, spots)
  expect solution.known.squares(:small) == [near_square, far_square]
}

test "clues that contradict each other have no solution" {
  spot = at(:center, 2, 2)
  expect solve(Clues { wall: :small, lit: [spot], dark: [spot], quotas: [1, 0, 0] }, true) is none
}
