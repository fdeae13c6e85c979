// What the browser keeps between visits: the panes as they were left, which scenes are solved, and
// the workshop's choices.
import json { Json }
import ./motion { Motion }
import ./optics { Wall }
import ./panes { Mark, Panes }
import ./place { Place, SceneNumber }
import ./puzzle { only_answer_fits }
import ./scenes { Gel, scenes }
import ./setter { Level, trimmed }

// There's no end to improvised and shared puzzles, so only this many are kept.
const most_extra_boards = 30

// `marks` has a letter for each of the wall's cells. If a draft's last move was to clear it,
// `cleared` has the marks from before that.
pub data SavedBoard { code: Text, marks: Text, cleared: Text? = none }

// The least recently played board comes first.
pub data Record { boards: List<SavedBoard> = [], solved: List<Int> = [] }

// The motion, the light and the level that were last chosen in the workshop, for drafts of every
// size.
pub data WorkshopChoices { motion: Motion = :sway, gel: Gel = :dusk, level: Level = :tricky }

pub SavedBoard is Json
pub Record is Json
pub WorkshopChoices is Json

table letter(mark: Mark) -> Str {
  :blank => "."
  :clear => "x"
  :paper => "#"
}

pub fn Record.board(self, place: Place, wall: Wall) -> Panes {
  // However the record was damaged, it puts no paper where the player couldn't take it off.
  claim result.is_within(wall)

  saved = @boards.first_where(it => it.code == place.code()) else return Panes()
  panes_from(saved.marks, wall)
}

// The draft that was cleared from these panes, if they've stayed empty since.
pub fn Record.cleared_draft(self, place: Place, wall: Wall) -> Panes? {
  // However the record was damaged, bringing it back replaces no paper, and puts none off the
  // panes.
  claim if result is some(draft) { @board(place, wall) == Panes() and draft.is_within(wall) }

  saved = try @boards.first_where(it => it.code == place.code())
  if panes_from(saved.marks, wall) != Panes() { return none }
  panes_from(try saved.cleared, wall)
}

fn marks_of(board: Panes, wall: Wall) -> Text {
  wall.cells().map(cell => letter(board.at(cell))).join("")
}

fn panes_from(marks: Str, wall: Wall) -> Panes {
  claim result.is_within(wall)

  var board = Panes()
  cells = wall.cells()
  if marks.size != cells.size { return board }
  for i, cell in cells {
    board.set(cell, Mark.all.first_where(mark => letter(mark)[0] == marks[i]) else :blank)
  }

  board
}

// Whether its link opens on panes that have been marked, and that aren't accepted as the answer.
spec fn is_unfinished(saved: SavedBoard) -> Bool {
  place = Place.from_code(saved.code) else return false
  scene = place.staging()
  board = panes_from(saved.marks, scene.wall)
  board != Panes() and not scene.puzzle().clues.fit(board)
}

pub fn Record.keep_board(
  edit self,
  place: Place,
  wall: Wall,
  board: Panes,
  cleared: Panes? = none,
) {
  // The puzzle that's being played never goes.
  claim @boards.last() is some(latest) and latest.code == place.code()

  // Another only goes if it's random or shared, and 30 of those are left.
  spec others = (old @boards).filter(it => it.code != place.code())
  claim every saved in others {
    @boards.has(saved) or (is_extra(saved) and @boards.count(is_extra) >= 30)
  }

  // An unfinished one is never dropped while a solved or blank one could go in its place.
  claim if any lost in others { is_unfinished(lost) and not @boards.has(lost) } {
    every saved in others { not is_extra(saved) or is_unfinished(saved) }
  }

  code = place.code()
  @boards.retain(it => it.code != code)
  @boards.push(SavedBoard {
    code,
    marks: marks_of(board, wall),
    cleared: cleared.map(draft => marks_of(draft, wall)),
  })

  if @boards.count(is_extra) <= most_extra_boards { return }
  prove identical(@boards[..@boards.size - 1], others[..])
  if first_to_go(@boards[..@boards.size - 1]) is some(i) {
    _ = @boards.remove(i)
    prove every saved in others { @boards.has(saved) or identical(saved, others[i]) }
  }
}

fn first_to_go(boards: [SavedBoard]) -> Int? {
  claim if result is some(i) { 0 <= i < boards.size and is_extra(boards[i]) }
  claim if result is some(i) and is_unfinished(boards[i]) {
    every saved in boards { not is_extra(saved) or is_unfinished(saved) }
  }

  for i, saved in boards {
    if is_extra(saved) and is_solved_or_blank(saved) { return i }
  }

  boards.find_where(is_extra)
}

// Comparing the panes with the trimmed draft saves setting the whole puzzle.
fn is_solved_or_blank(saved: SavedBoard) -> Bool {
  claim result == not is_unfinished(saved)

  place = Place.from_code(saved.code) else return true
  scene = place.staging()
  board = panes_from(saved.marks, scene.wall)
  if board == Panes() { return true }
  answer = trimmed(scene.panes, scene.wall)
  is_solved = scene.wall.cells().all(cell => board.has_paper(cell) == answer.has_paper(cell))
  prove is_solved == board.has_same_paper(answer)
  proof only_answer_fits(scene.puzzle(), board)
  is_solved
}

fn is_extra(saved: SavedBoard) -> Bool {
  Place.from_code(saved.code) is not some(:scene(_) | :workshop(_))
}

pub fn Record.mark_solved(edit self, place: Place) {
  if place is :scene(number) and not @solved.has(number) { @solved.push(number) }
}

// The first scene after this one that's still unsolved, going round to the start if need be.
pub fn Record.next_unsolved(self, after: Int) -> SceneNumber? {
  for ahead in 0..scenes.size {
    number = (after + ahead).floor_mod(scenes.size) + 1
    if not @solved.has(number) { return number }
  }

  none
}
