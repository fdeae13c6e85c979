import ./place { Place }

test "a design survives its link" (
  squares: List<Cell>,
  wall: Wall,
  level: Level,
  motion: Motion,
  gel: Gel,
) {
  cells = wall.cells()
  panes = Panes.with_paper(squares.filter(cell => cells.has(cell)) + [cells[cells.size - 1]])
  design = Design { wall, level, motion, gel, panes }
  expect Design.from_code(design.code()) == design
}

test "a link that's been cut short, or has no paper, isn't a design" {
  expect Design.from_code("small-gentle-hop-sea-020000000000000000")?.panes
    == Panes.from_pictures(".#", "", "")
  expect Design.from_code("small-gentle-hop-sea-0200000000000000") is none
  expect Design.from_code("small-gentle-hop-sea-000000000000000000") is none
  expect Design.from_code("small-gentle-hop-020000000000000000") is none
}

test "whatever link is offered, the play that a friend gets from it moves" (
  squares: List<Cell>,
  wall: Wall,
  motion: Motion,
) {
  design = Design.cut(wall, :gentle, motion, :dusk, Panes.with_paper(squares)) else return
  scene = (Place.from_code(Place.shared(design).code()) else panic("a broken link")).staging()
  cast = scene.puzzle().solution
  expect Set.of(scene.motion.path(cast, wall).map(lamp => cast.silhouette(wall, lamp))).size > 1
}
