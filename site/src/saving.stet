// Keeps the game's panes in the browser, and in step with other tabs.
import storage
import ./game
import ./rules/panes { Panes }
import ./rules/record { Record }

live saved = storage.slot("record", Record {}, on.outside_change: catch_up())

pub live record = @saved.value

// In the workshop, what the last move cleared away. It's saved, so that Undo outlasts the history.
var cleared_draft: Panes? = none

// Gives the game the panes that are saved for its place.
pub fn load() {
  @cleared_draft = @record.cleared_draft(game.place, game.scene.wall)
  game.resume(@record.board(game.place, game.scene.wall), @cleared_draft)
}

pub fn save(cleared: Panes?) {
  @cleared_draft = cleared

  // The closure may run again later, so it can't read the vars.
  (place, wall, board, is_solved) = (game.place, game.scene.wall, game.board, game.is_solved)
  @saved.change(it => {
    it.keep_board(place, wall, board, cleared: cleared)
    if is_solved { it.mark_solved(place) }
  })
}

// Looks for a save that this tab hasn't heard of, and catches up with it at once.
pub fn read_again() { @saved.read_again() }

// Another tab has saved. If it changed these panes, Undo mustn't erase its work.
fn catch_up() {
  if @record.board(game.place, game.scene.wall) != game.settled_board
      or @record.cleared_draft(game.place, game.scene.wall) != @cleared_draft {
    load()
  }
}
