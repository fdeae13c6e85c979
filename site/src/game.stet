// The state of the puzzle that's being played, and every way to change it.
import storage
import extra/undo
import ./aim
import ./choices
import ./hinting
import ./rules/clues { Clues }
import ./rules/hints { Hint }
import ./rules/moves { Stroke, Target, Tool }
import ./rules/optics { Cell, Depth }
import ./rules/panes { Panes }
import ./rules/place { Place }
import ./rules/puzzle { Puzzle }
import ./rules/record { Record }
import ./rules/scenes { Scene }
import ./rules/setter { trimmed }

// A stroke that's under way, and the panes as it found them.
data Gesture { stroke: Stroke, before: Panes }

pub var place = Place.scene(1)

pub live scene = if @place is :workshop(_) {
  Scene { ..@place.staging(), motion: choices.chosen.motion, gel: choices.chosen.gel }
} else {
  @place.staging()
}

// There's no puzzle in the workshop, where the wall shows whatever the panes cast.
pub live puzzle: Puzzle? = if @place is :workshop(_) { none } else { @scene.puzzle() }

pub var is_rehearsing = false
pub var board = Panes()
pub var tool = Tool.paper
var gesture: Gesture? = none
var history = undo.History<Panes>.new()

// In the workshop, what the last move cleared away. It's saved, so that Undo outlasts the history.
var cleared_draft: Panes? = none

live saved = storage.slot("record", Record {}, on.outside_change: catch_up())

pub live record = @saved.value

pub live is_workshop = @puzzle is none
pub live warns_of_counting = @puzzle is some(puzzle) and @scene.level.understates(puzzle)
pub live clues = @puzzle?.clues else Clues.of(@board, @scene.wall, @scene.wall.spots())

// The squares that take part in a shadow play, and those of a draft that the setter will remove.
// Trimming can be slow, so it waits for a drag to end.
live settled_board = @gesture?.before else @board
pub live cast = @puzzle?.solution else trimmed(@settled_board, @scene.wall)

pub live doomed: List<Cell> = if @is_workshop {
  @settled_board.squares(@scene.wall).filter(cell => not @cast.has_paper(cell))
} else {
  []
}

// A drag that only passes through the answer doesn't count.
pub live is_solved = not @is_workshop and @gesture is none and @clues.fit(@board)
pub live can_undo = @history.can_undo() and not @is_solved
pub live can_redo = @history.can_redo() and not @is_solved

// The proof that there's always a hint takes it for granted that all the paper is on the panes.
tested claim @board.squares(@scene.wall).size == Depth.all.sum(depth => @board.paper_count(depth))

pub fn open(next: Place) {
  @place = next
  @is_rehearsing = false
  aim.reset_cursor()
  aim.move_lamp(:center)
  restore_board()
}

fn restore_board() {
  @board = @record.board(@place, @scene.wall)
  @gesture = none
  @cleared_draft = @record.cleared_draft(@place, @scene.wall)
  @history.clear()
  if @cleared_draft is some(draft) { @history.record(draft) }
  hinting.dismiss()
}

// Another tab has saved. If it changed these panes, Undo mustn't erase its work.
fn catch_up() {
  if @record.board(@place, @scene.wall) != @settled_board
      or @record.cleared_draft(@place, @scene.wall) != @cleared_draft {
    restore_board()
  }
}

// Every move begins here, so that it builds on a save that this tab hasn't heard of yet.
pub fn begin_move() {
  // A press that's interrupted asks nothing, or H would take an answer that was never shown.
  if @gesture?.stroke is some(:asking(_)) { cancel_stroke() }
  end_stroke()
  @saved.read_again()
}

// Every move ends here. If it cleared the panes, `swept` has what was on them.
fn finish_move(swept: Panes? = none) {
  hinting.dismiss()
  @cleared_draft = if @is_workshop { swept } else { none }

  // The closure may run again later, so it can't read the vars.
  (played, wall, panes, cleared, is_done) =
    (@place, @scene.wall, @board, @cleared_draft, @is_solved)
  @saved.change(it => {
    it.keep_board(played, wall, panes, cleared: cleared)
    if is_done { it.mark_solved(played) }
  })
}

pub fn choose_tool(chosen: Tool) { @tool = chosen }
pub fn rehearse(is_on: Bool) { @is_rehearsing = is_on }

pub fn begin_stroke(target: Target, used: Tool) {
  begin_move()
  if @is_solved or @is_rehearsing { return }

  // There's nothing to rule out or ask about in the workshop.
  if @is_workshop and target is :spot(_) { return }
  stroke = Stroke.starting_at(target, if @is_workshop { :paper } else { used }, @board)
  @gesture = Gesture { stroke, before: @board }
  continue_stroke(target)
}

pub fn continue_stroke(target: Target) {
  if @gesture is some(gesture) { gesture.stroke.apply(target, @clues, edit @board) }
}

pub fn end_stroke() {
  ended = @gesture.take() else return

  // A question waits for the press to end, since a touch may turn out to be a scroll.
  if ended.stroke is :asking(cell) { return hinting.ask(cell) }
  if ended.before == @board { return }
  @history.record(ended.before)
  finish_move()
}

// The browser cancels a touch that turns out to be a scroll, which shouldn't leave paper behind.
pub fn cancel_stroke() {
  if @gesture.take() is some(canceled) { @board = canceled.before }
}

pub fn undo_move() {
  begin_move()
  if @can_undo and @history.undo(edit @board) { finish_move() }
}

pub fn redo_move() {
  begin_move()
  before = copy @board
  if @can_redo and @history.redo(edit @board) {
    finish_move(swept: if @board == Panes() { before } else { none })
  }
}

// The caller has begun the move, so that the hint is for the latest panes.
pub fn take_hint(hint: Hint) {
  @history.change(edit @board, it => hint.apply(edit it))
  finish_move()
}

pub fn start_over() {
  begin_move()

  // Another tab may have cleared them already, and its draft has to stay within reach.
  if @board == Panes() { return }
  before = replace(edit @board, Panes())
  @history.record(before)
  aim.reset_cursor()
  finish_move(swept: before)
}
