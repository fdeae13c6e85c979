test "a design survives its link" (
  squares: List<Cell>,
  wall: Wall,
  level: Level,
  motion: Motion,
  gel: Gel,
) {
  cells = wall.cells()
  panes = Panes.with_paper(squares.filter(cell => cells.has(cell)) + [cells[cells.size - 1]])
  design = Design { wall, level, motion, gel, panes }
  expect Design.from_code(design.code()) == design
}

test "a link that's been cut short, or has no paper, isn't a design" {
  expect Design.from_code("small-gentle-hop-sea-020000000000000000")?.panes
    == Panes.from_pictures(".#", "", "")
  expect Design.from_code("small-gentle-hop-sea-0200000000000000") is none
  expect Design.from_code("small-gentle-hop-sea-000000000000000000") is none
  expect Design.from_code("small-gentle-hop-020000000000000000") is none
}
