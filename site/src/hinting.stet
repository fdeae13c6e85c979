// The hint or the answer that the player has asked for. Asking isn't a move, and isn't saved.
import ./aim
import ./game
import ./rules/hint_order { next_hint }
import ./rules/optics { Cell }
import ./rules/panes { Panes }
import ./rules/questions { Reply, reply_to }

// The help that the player asked for, and the panes as they were then. It shows until they change.
data Request { topic: Topic, board: Panes }
type Topic = next_step | cell(Cell)

var request: Request? = none

// This changes just when help appears afresh. The hint itself doesn't tell that: it's the same if
// a question is repeated, and it goes and comes back when a touch on a pane turns into a scroll.
pub var request_count = 0

pub live reply: Reply? = if @request is some(request)
    and request.board == game.board
    and game.puzzle is some(puzzle) {
  match request.topic {
    :next_step => next_hint(puzzle, game.board).map(hint => Reply { hint })
    :cell(cell) => reply_to(cell, puzzle, game.board)
  }
} else {
  none
}

pub live hint = @reply?.hint
pub live can_take_hint = @hint is some(hint) and not hint.confirms(game.board)

// Hint and Do it are one button, and one key.
pub fn press_hint() {
  game.begin_move()
  if @can_take_hint and @reply is some(shown) { follow(copy shown) } else { show_next_step() }
}

fn show_next_step() {
  aim.hide_cursor()
  show(:next_step)
}

// If the reply was only a step toward a question's answer, the question goes on.
fn follow(shown: Reply) {
  game.take_hint(shown.hint)
  if shown.waiting is some(waiting) { ask(waiting.cell) }
}

pub fn ask(cell: Cell) {
  if game.is_workshop { return }
  game.begin_move()
  if not game.is_solved { show(:cell(cell)) }
}

fn show(topic: Topic) {
  @request = Request { topic, board: game.board }
  @request_count += 1
  if @hint is some(shown) and (shown.dark + shown.lit).first() is some(spot) {
    aim.show_lamp(spot.lamp)
  }
}

pub fn dismiss() { @request = none }
