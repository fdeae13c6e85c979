import ./examples { friends_link }
import ./optics { Cell }

test "a board comes back as it was left" (marks: List<(Cell, Mark)>, wall: Wall) {
  var board = Panes(), record = Record {}
  for (cell, mark) in marks {
    if wall.cells().has(cell) { board.set(cell, mark) }
  }

  record.keep_board(:scene(1), wall, Panes.from_pictures("#", "#", "#"))
  record.keep_board(:scene(1), wall, board)
  expect record.board(:scene(1), wall) == board and record.board(:scene(2), wall) == Panes()
}

test "old improvisations are forgotten, but a scene never is" {
  board = Panes.from_pictures("#", "", "")
  var record = Record {}
  record.keep_board(:scene(1), :small, board)
  for seed in 0..=30 {
    record.keep_board(:improvised(:small, :gentle, u32(seed)), :small, board)
  }

  expect record.board(:scene(1), :small) == board
  expect record.board(:improvised(:small, :gentle, 0), :small) == Panes()
  expect record.board(:improvised(:small, :gentle, 1), :small) == board
}

test "a draft for each wall is kept too, and a puzzle that's played again counts as new" {
  board = Panes.from_pictures("#", "", "")
  var record = Record {}
  for wall in Wall.all { record.keep_board(:workshop(wall), wall, board) }
  for seed in List.filled_by(30, i => i) + [0, 30] {
    record.keep_board(:improvised(:small, :gentle, u32(seed)), :small, board)
  }

  expect Wall.all.all(wall => record.board(:workshop(wall), wall) == board)
  expect record.board(:improvised(:small, :gentle, 0), :small) == board
  expect record.board(:improvised(:small, :gentle, 1), :small) == Panes()
}

const one_square = Panes.from_pictures("#", "", "")

fn improvisation(seed: Int) -> Place { :improvised(:small, :gentle, u32(seed)) }
fn answer(place: Place) -> Panes { place.staging().puzzle().solution }

test "a friend's half-finished puzzle outlasts 30 solved improvisations" {
  friends = Place.from_code(friends_link) else panic("a broken link")
  var record = Record {}
  record.keep_board(friends, :small, one_square)
  for seed in 1..=30 {
    record.keep_board(improvisation(seed), :small, one_square)
    record.keep_board(improvisation(seed), :small, answer(improvisation(seed)))
  }

  expect record.board(friends, :small) == one_square
  expect record.board(improvisation(1), :small) == Panes()
  for seed in 2..=30 {
    expect record.board(improvisation(seed), :small) == answer(improvisation(seed))
  }
}

test "the oldest unfinished puzzle goes only if there's no other, and never the one being played" {
  var record = Record {}
  for seed in 1..=30 { record.keep_board(improvisation(seed), :small, one_square) }
  record.keep_board(improvisation(31), :small, answer(improvisation(31)))
  expect [1, 2, 31].map(seed => record.board(improvisation(seed), :small))
    == [Panes(), one_square, answer(improvisation(31))]

  record.keep_board(improvisation(32), :small, one_square)
  expect [2, 31, 32].map(seed => record.board(improvisation(seed), :small))
    == [one_square, Panes(), one_square]
}

type Ending = solved | solved_with_notes | blank | begun | only_notes | overshot

fn left_as(ending: Ending, place: Place) -> Panes {
  var board = if ending is :solved | :solved_with_notes | :overshot {
    answer(place)
  } else {
    Panes()
  }

  cell = Wall.small.cells().first_where(it => not board.has_paper(it)) else panic("full panes")
  match ending {
    :solved | :blank => {}
    :solved_with_notes | :only_notes => board.set(cell, :clear)
    :begun | :overshot => board.set(cell, :paper)
  }

  board
}

// The odd ones are shared, with squares that the setter removes.
fn numbered(number: Int) -> Place {
  if number % 2 == 0 { return improvisation(number) }
  code = "cut-small-gentle-hop-sea-0600000008{number.hex(2)}000000"
  Place.from_code(code) else panic("a broken link")
}

test "whatever is played, the puzzles that are kept are those that the rule says" (
  plays: List<(u8, Ending)>,
) {
  var record = Record {}, kept = List<(Int, Ending)>()
  opening = List.filled_by(30, i => (i, Ending.begun))
  for (number, ending) in opening + plays.map(((n, ending)) => (Int(n) * 7 % 45, ending)) {
    record.keep_board(numbered(number), :small, left_as(ending, numbered(number)))
    kept.retain(((other, _)) => other != number)
    if kept.size == 30 {
      spare = kept.find_where(((_, left)) => left is :solved | :solved_with_notes | :blank)
      _ = kept.remove(spare else 0)
    }

    kept.push((number, ending))
    expect record.boards.map(it => it.code) == kept.map(((n, _)) => numbered(n).code())
  }
}

test "the next scene is the next one that's unsolved" {
  expect Record {}.next_unsolved(0) == 1
  expect Record { solved: [2, 3] }.next_unsolved(2) == 4
  expect Record { solved: [1, 12] }.next_unsolved(12) == 2
  expect Record { solved: List.filled_by(12, i => i + 1) }.next_unsolved(5) is none
}
