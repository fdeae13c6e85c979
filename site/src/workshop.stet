// The controls with which someone cuts a puzzle of their own, and sends it to a friend.
import browser
import router
import widgets/toasts
import ./choices
import ./controls { HistoryButtons, PauseButton }
import ./game
import ./navigation { link_to }
import ./notice { Notice }
import ./rules/design { Design }
import ./rules/motion { Motion, can_move }
import ./rules/optics { Wall }
import ./rules/place { Place }
import ./rules/scenes { Gel }
import ./rules/setter { Level }

const no_actor_words = "The play needs a near or middle square to move, so there's no link yet."

live kept_count = game.cast.squares(game.scene.wall).size
live has_actor = can_move(game.cast, game.scene.wall)

live verdict = if game.is_rehearsing {
  "Choose how the shadows move, and the color of the light."
} else if not game.doomed.is_empty() {
  squares = game.doomed.size.with_noun("crossed-out square", "crossed-out squares")
  "The setter will remove {squares}, which a player couldn't find."
} else if @kept_count == 0 {
  "Put paper on the panes to make a puzzle of your own."
} else {
  "The three views show all of your paper."
}

pub view WorkshopControls() {
  var is_sharing = false

  <div class="words">
    <p role="status">{@verdict}</p>
    <p class="aside" class.caution={not @has_actor} aria-live="polite">
      if @has_actor {
        "Far squares make the scenery, and nearer ones are the actors."
      } else {
        {no_actor_words}
      }
    </p>
  </div>
  <div class="tools">
    if game.is_rehearsing { <RehearsalTools/> } else { <CuttingTools/> }
    <button class="primary" disabled={not @has_actor} on.click={@is_sharing = true}>"Share"</button>
  </div>
  if @is_sharing { <Share on.close={@is_sharing = false}/> }
}

view CuttingTools() {
  <select
    aria-label="Wall"
    value={game.scene.wall}
    on.change={router.push(link_to(:workshop(value)))}
  >
    for choice in Wall.all { <option value={choice.name}>{choice.label}</option> }
  </select>
  <HistoryButtons/>
  <button disabled={@kept_count == 0} on.click={game.rehearse(true)}>"Rehearse"</button>
}

view RehearsalTools() {
  <select aria-label="Motion" value={game.scene.motion} on.change={choices.choose_motion(value)}>
    for choice in Motion.all { <option value={choice.name}>{choice.label}</option> }
  </select>
  <select aria-label="Light" value={game.scene.gel} on.change={choices.choose_gel(value)}>
    for choice in Gel.all { <option value={choice.name}>{choice.label}</option> }
  </select>
  <PauseButton/>
  <button on.click={game.rehearse(false)}>"Edit"</button>
}

view Share(on.close) {
  live level = choices.chosen.level
  live design = Design.cut(game.scene.wall, @level, game.scene.motion, game.scene.gel, game.cast)
  live warns_of_counting =
    @design is some(design) and @level.understates(Place.shared(design).staging().puzzle())

  <Notice heading="Share your puzzle" on.close={on.close()}>
    <p>
      "The link holds the whole puzzle. The setter covers parts of the wall, and leaves just one answer."
    </p>
    <label>
      "Level"
      <select value={@level} on.change={choices.choose_level(value)}>
        for choice in Level.all { <option value={choice.name}>{choice.label}</option> }
      </select>
    </label>
    if @warns_of_counting {
      <p role="alert" class="caution">
        "This puzzle takes counting, which players only expect of a Fiendish one."
      </p>
    }
    if @design is some(design) {
      <footer>
        <a class="button" href={link_to(:shared(design))}>"Try it"</a>
        <button class="primary" on.click={await copy_link(:shared(design))}>"Copy the link"</button>
      </footer>
    } else {
      <p role="alert" class="caution">{no_actor_words}</p>
    }
  </Notice>
}

fn copy_link(place: Place) {
  link = "{window.location.origin}{window.location.pathname}?play={place.code()}"
  if await Clipboard.write(link) {
    toasts.show("The link is copied.", kind: :success)
  } else {
    toasts.show("This browser wouldn't copy it. Press Try it, and copy the address.", kind: :error)
  }
}
