import ./examples { far_square, near_square, spot_at }
import ./optics { Wall }

test "with the whole wall in view, the solver finds each square by a ray that only it can stop" {
  panes = Panes.with_paper([near_square, far_square])
  solution = solve(Clues.of(panes, :small, Wall.small.spots()), false) else panic("unsolved")
  expect solution.steps == [
    :pane_full(:middle),
    :only_way(near_square, spot_at(:left, 4, 1)),
    :pane_full(:near),
    :only_way(far_square, spot_at(:left, 8, 6)),
    :pane_full(:far),
  ]
}

test "a dark spot that two panes could explain is left unsolved" {
  panes = Panes.with_paper([near_square, far_square])
  clues = Clues.of(panes, :small, [spot_at(:left, 4, 1), spot_at(:left, 8, 6)])
  expect solve(clues, true) is none
}

test "two dark spots that one far square can't both explain need the near one" {
  panes = Panes.with_paper([near_square, far_square])
  spots = [spot_at(:left, 4, 1), spot_at(:left, 5, 1)]
  clues = Clues.of(panes, :small, spots + [spot_at(:left, 8, 6)])
  expect solve(clues, false) is none
  solution = solve(clues, true) else panic("unsolved")
  expect solution.steps[1] == :counting(near_square, :far, spots)
  expect solution.known.squares(:small) == [near_square, far_square]
}

test "clues that contradict each other have no solution" {
  spot = spot_at(:center, 3, 3)
  expect solve(Clues { wall: :small, lit: [spot], dark: [spot], quotas: [1, 0, 0] }, true) is none
}
