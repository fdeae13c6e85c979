// The state of the puzzle that's being played, and every way to change it.
import extra/undo
import ./rules/moves { Stroke, Target }
import ./rules/optics { Lamp }
import ./rules/panes { Mark, Panes }
import ./rules/scenes { scenes }

// A stroke that's under way, and the panes as it found them.
data Gesture { stroke: Stroke, before: Panes }

pub var scene = scenes[0]
var puzzle = @scene.puzzle()
pub var board = Panes()
pub var lamp = Lamp.center
pub var tool = Mark.paper
var gesture: Gesture? = none
var history = undo.History<Panes>.new()

pub live clues = @puzzle.clues

// A drag that only passes through the answer doesn't count.
pub live is_solved = @gesture is none and @clues.fit(@board)
pub live can_undo = @history.can_undo() and not @is_solved
pub live can_redo = @history.can_redo() and not @is_solved

pub fn choose_tool(mark: Mark) { @tool = mark }
pub fn move_lamp(to: Lamp) { @lamp = to }

pub fn begin_stroke(target: Target, mark: Mark) {
  end_stroke()
  if @is_solved { return }
  @gesture = Gesture { stroke: Stroke.starting_at(target, mark, @board), before: @board }
  continue_stroke(target)
}

pub fn continue_stroke(target: Target) {
  if @gesture is some(gesture) { gesture.stroke.apply(target, @clues, edit @board) }
}

pub fn end_stroke() {
  if @gesture.take() is some(ended) and ended.before != @board { @history.record(ended.before) }
}

// The browser cancels a touch that turns out to be a scroll, which shouldn't leave paper behind.
pub fn cancel_stroke() {
  if @gesture.take() is some(canceled) { @board = canceled.before }
}

pub fn undo_move() {
  end_stroke()
  if @can_undo { @history.undo(edit @board) }
}

pub fn redo_move() {
  end_stroke()
  if @can_redo { @history.redo(edit @board) }
}

pub fn start_over() {
  end_stroke()
  @history.change(edit @board, it => it = Panes())
}
