// What's on the stage, and the moves that change its panes.
import extra/undo
import ./aim
import ./choices
import ./hinting
import ./rules/clues { Clues }
import ./rules/hints { Hint }
import ./rules/moves { Stroke, Target, Tool }
import ./rules/optics { Cell, Depth }
import ./rules/panes { Panes }
import ./rules/place { Place }
import ./rules/puzzle { Puzzle }
import ./rules/scenes { Scene }
import ./rules/setter { trimmed }
import ./saving

// A stroke that's under way, and the panes as it found them.
data Gesture { stroke: Stroke, before: Panes }

type Move = stroke | hint | clear | undo | redo

pub var place = Place.scene(1)

pub live scene = if @place is :workshop(_) {
  Scene { ..@place.staging(), motion: choices.chosen.motion, gel: choices.chosen.gel }
} else {
  @place.staging()
}

// There's no puzzle in the workshop, where the wall shows whatever the panes cast.
pub live puzzle: Puzzle? = if @place is :workshop(_) { none } else { @scene.puzzle() }

pub var is_rehearsing = false
pub var board = Panes()
pub var tool = Tool.paper
var gesture: Gesture? = none
var history = undo.History<Panes>.new()

pub live is_workshop = @puzzle is none
pub live warns_of_counting = @puzzle is some(puzzle) and @scene.level.understates(puzzle)
pub live clues = @puzzle?.clues else Clues.of(@board, @scene.wall, @scene.wall.spots())

// The panes without any drag that's under way.
pub live settled_board = @gesture?.before else @board

// The squares that take part in a shadow play, and those of a draft that the setter will remove.
// Trimming can be slow, so it waits for a drag to end.
pub live cast = @puzzle?.solution else trimmed(@settled_board, @scene.wall)

pub live doomed: List<Cell> = if @is_workshop {
  @settled_board.squares(@scene.wall).filter(cell => not @cast.has_paper(cell))
} else {
  []
}

// A drag that only passes through the answer doesn't count.
pub live is_solved = not @is_workshop and @gesture is none and @clues.fit(@board)
pub live can_undo = @history.can_undo() and not @is_solved
pub live can_redo = @history.can_redo() and not @is_solved

// The proof that there's always a hint takes it for granted that all the paper is on the panes.
tested claim @board.squares(@scene.wall).size == Depth.all.sum(depth => @board.paper_count(depth))

pub fn open(next: Place) {
  @place = next
  @is_rehearsing = false
  aim.reset_cursor()
  aim.move_lamp(:center)
  saving.load()
}

// Goes on from saved panes. All that Undo can then bring back is a draft that was cleared.
pub fn resume(saved: Panes, cleared_draft: Panes?) {
  @board = saved
  @gesture = none
  @history.clear()
  if cleared_draft is some(draft) { @history.record(draft) }
  hinting.dismiss()
}

pub fn choose_tool(chosen: Tool) { @tool = chosen }
pub fn rehearse(is_on: Bool) { @is_rehearsing = is_on }

// Every move begins here, so that it builds on a save that this tab hasn't heard of yet.
pub fn begin_move() {
  // A press that's interrupted asks nothing, or H would take an answer that was never shown.
  if @gesture?.stroke is some(:asking(_)) { cancel_stroke() }
  end_stroke()
  saving.read_again()
}

// Every move ends here, once it has changed the panes.
fn finish_move(move: Move, before: Panes) {
  if move is :stroke | :hint | :clear { @history.record(before) }
  hinting.dismiss()

  // A Redo that empties the panes counts as clearing them.
  clears_draft = @is_workshop and move is :clear | :redo and @board == Panes()
  saving.save(if clears_draft { before } else { none })
}

pub fn begin_stroke(target: Target, used: Tool) {
  begin_move()
  if @is_solved or @is_rehearsing { return }

  // There's nothing to rule out or ask about in the workshop.
  if @is_workshop and target is :spot(_) { return }
  stroke = Stroke.starting_at(target, if @is_workshop { :paper } else { used }, @board)
  @gesture = Gesture { stroke, before: @board }
  continue_stroke(target)
}

pub fn continue_stroke(target: Target) {
  if @gesture is some(gesture) { gesture.stroke.apply(target, @clues, edit @board) }
}

pub fn end_stroke() {
  ended = @gesture.take() else return

  // A question waits for the press to end, since a touch may turn out to be a scroll.
  if ended.stroke is :asking(cell) { return hinting.ask(cell) }
  if ended.before != @board { finish_move(:stroke, ended.before) }
}

// The browser cancels a touch that turns out to be a scroll, which shouldn't leave paper behind.
pub fn cancel_stroke() {
  if @gesture.take() is some(canceled) { @board = canceled.before }
}

pub fn undo_move() {
  begin_move()
  before = copy @board
  if @can_undo and @history.undo(edit @board) { finish_move(:undo, before) }
}

pub fn redo_move() {
  begin_move()
  before = copy @board
  if @can_redo and @history.redo(edit @board) { finish_move(:redo, before) }
}

// The caller has begun the move, so that the hint is for the latest panes.
pub fn take_hint(hint: Hint) {
  before = copy @board
  hint.apply(edit @board)
  finish_move(:hint, before)
}

pub fn start_over() {
  begin_move()

  // Another tab may have cleared them already, and its draft has to stay within reach.
  if @board == Panes() { return }
  before = replace(edit @board, Panes())
  aim.reset_cursor()
  finish_move(:clear, before)
}
