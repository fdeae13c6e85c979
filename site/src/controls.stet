// The bar under the stage, which says how things stand and has the tools.
import icons { Icon }
import ./aim
import ./game
import ./hinting
import ./navigation { go_to_next }
import ./rules/hint_words { explain_reply }
import ./rules/moves { describe, progress }
import ./rules/panes { Panes }
import ./show

// On a phone's side, longer words than this are set smaller, to leave the stage its room.
const lengthy_size = 230

live aside = match aim.pointed {
  some(target) => describe(target, game.clues, game.board)
  none if game.tool == :ask => "Press a cell of the glass to ask what it holds."
  none =>
    "Press the glass to place paper, and match all three views. Nearer squares cast larger shadows."
}

pub view Controls() {
  <div class="words">
    if show.is_on {
      <p role="status" class="caption">{game.scene.caption}</p>
      <p class="aside">"Solved. Drag on the stage to move the lamp yourself."</p>
    } else if hinting.reply is some(reply) {
      words = explain_reply(reply, game.clues, game.board)
      <p role="status" class="hint" class.lengthy={words.size > lengthy_size}>{words}</p>
    } else {
      <p role="status">{progress(game.clues, game.board)}</p>
      <p class="aside" id="pointed" aria-live="polite">{@aside}</p>
    }
  </div>
  <div class="tools">
    if show.is_on { <Encore/> } else { <Tools/> }
  </div>
}

view Tools() {
  <div class="segmented" role="group" aria-label="Tool">
    <button aria-pressed={game.tool == :paper} on.click={game.choose_tool(:paper)}>
      <Icon name={icons.sticky_note}/>
      "Paper"
    </button>
    <button aria-pressed={game.tool == :clear} on.click={game.choose_tool(:clear)}>
      <Icon name={icons.x}/>
      "Rule out"
    </button>
    <button aria-pressed={game.tool == :ask} on.click={game.choose_tool(:ask)}>
      <Icon name={icons.message_circle_question_mark}/>
      "Ask"
    </button>
  </div>
  <HistoryButtons/>
  <button class="primary hint-button" on.click={hinting.press_hint()}>
    <Icon name={if hinting.can_take_hint { icons.check } else { icons.lightbulb }}/>
    if hinting.can_take_hint { "Do it" } else { "Hint" }
  </button>
}

view Encore() {
  // These buttons take the place of Hint, so a second click on that mustn't skip the play.
  live is_too_soon = show.entrance < 1.0

  <PauseButton/>
  <button class="ghost" disabled={@is_too_soon} on.click={game.start_over()}>
    "Solve it again"
  </button>
  <button class="primary" disabled={@is_too_soon} on.click={go_to_next()}>
    "Next"
    <Icon name={icons.arrow_right}/>
  </button>
}

pub view HistoryButtons() {
  <button
    class="ghost icon"
    aria-label="Undo"
    data-tip="Undo"
    disabled={not game.can_undo}
    on.click={game.undo_move()}
  >
    <Icon name={icons.undo_2}/>
  </button>
  <button
    class="ghost icon"
    aria-label="Redo"
    data-tip="Redo"
    disabled={not game.can_redo}
    on.click={game.redo_move()}
  >
    <Icon name={icons.redo_2}/>
  </button>
  <button
    class="ghost icon"
    aria-label="Clear the panes"
    data-tip="Clear the panes"
    disabled={game.board == Panes()}
    on.click={game.start_over()}
  >
    <Icon name={icons.eraser}/>
  </button>
}

pub view PauseButton() {
  <button class="ghost folding" on.click={show.toggle_pause()}>
    <Icon name={if show.is_paused { icons.play } else { icons.pause }}/>
    <span>
      if show.is_paused { "Play" } else { "Pause" }
    </span>
  </button>
}
