// The state of the puzzle that's being played, and every way to change it.
import storage
import extra/undo
import ./rules/hints { Hint, next_hint }
import ./rules/moves { Stroke, Target }
import ./rules/optics { Lamp, Spot }
import ./rules/panes { Mark, Panes }
import ./rules/place { Place }
import ./rules/record { Record }

// A stroke that's under way, and the panes as it found them.
data Gesture { stroke: Stroke, before: Panes }

pub var place = Place.scene(1)
pub var scene = @place.staging()
var puzzle = @scene.puzzle()
pub var board = Panes()
pub var lamp = Lamp.center
pub var tool = Mark.paper
pub var pointed: Target? = none
var gesture: Gesture? = none
var history = undo.History<Panes>.new()

// The panes as they were when the player asked for a hint. It shows until they change.
var board_at_hint: Panes? = none

live saved = storage.slot("record", Record {}, on.outside_change: catch_up())

pub live record = @saved.value
pub live hint: Hint? = if @board_at_hint == @board { next_hint(@puzzle, @board) } else { none }
pub live clues = @puzzle.clues

// A drag that only passes through the answer doesn't count.
pub live is_solved = @gesture is none and @clues.fit(@board)
pub live can_undo = @history.can_undo() and not @is_solved
pub live can_redo = @history.can_redo() and not @is_solved

pub fn open(next: Place) {
  @place = next
  @scene = next.staging()
  @puzzle = @scene.puzzle()
  @lamp = :center
  @pointed = none
  restore_board()
}

fn restore_board() {
  @board = @record.board(@place, @scene.wall)
  @gesture = none
  @history.clear()
  dismiss_hint()
}

// Another tab has saved. If it changed these panes, Undo mustn't erase its work.
fn catch_up() {
  if @record.board(@place, @scene.wall) != (@gesture?.before else @board) { restore_board() }
}

// Every move ends here.
fn finish_move() {
  dismiss_hint()
  (where_now, wall, panes, is_done) = (@place, @scene.wall, @board, @is_solved)
  @saved.change(it => {
    it.keep_board(where_now, wall, panes)
    if is_done { it.mark_solved(where_now) }
  })
}

pub fn choose_tool(mark: Mark) { @tool = mark }

pub fn move_lamp(to: Lamp) {
  @lamp = to
  if @pointed is some(:spot(spot)) { @pointed = :spot(Spot { ..spot, lamp: to }) }
}

pub fn point_at(target: Target?) { @pointed = target }

pub fn begin_stroke(target: Target, mark: Mark) {
  end_stroke()
  if @is_solved { return }
  @gesture = Gesture { stroke: Stroke.starting_at(target, mark, @board), before: @board }
  continue_stroke(target)
}

pub fn continue_stroke(target: Target) {
  if @gesture is some(gesture) { gesture.stroke.apply(target, @clues, edit @board) }
}

pub fn end_stroke() {
  ended = @gesture.take() else return
  if ended.before == @board { return }
  @history.record(ended.before)
  finish_move()
}

// The browser cancels a touch that turns out to be a scroll, which shouldn't leave paper behind.
pub fn cancel_stroke() {
  if @gesture.take() is some(canceled) { @board = canceled.before }
}

pub fn undo_move() {
  end_stroke()
  if @can_undo and @history.undo(edit @board) { finish_move() }
}

pub fn redo_move() {
  end_stroke()
  if @can_redo and @history.redo(edit @board) { finish_move() }
}

// The first call shows a hint, and the second does what it says.
pub fn take_hint() {
  end_stroke()
  if @hint is some(shown) {
    followed = copy shown
    @history.change(edit @board, it => followed.apply(edit it))
    finish_move()
    return
  }

  @board_at_hint = @board
  @pointed = none
  if @hint is some(shown) and (shown.dark + shown.lit).first() is some(spot) { @lamp = spot.lamp }
}

pub fn dismiss_hint() { @board_at_hint = none }

pub fn start_over() {
  end_stroke()
  @history.change(edit @board, it => it = Panes())
  finish_move()
}
