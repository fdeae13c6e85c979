import icons { Icon }
import site
import widgets/toasts
import widgets/tooltips
import ./controls { Controls }
import ./game
import ./help { Help }
import ./keyboard
import ./pointer
import ./program { Program }
import ./stage { Stage }
import ./workshop { WorkshopControls }

const config = site.Config { base: "./" }

var shows_program = false
var shows_help = false

view Page() {
  <div
    class="house dark"
    class.on-its-side={stage.shape == :low}
    on.keydown={keyboard.press_shortcut(event)}
  >
    <title>"{game.scene.title} · Cutouts Near the Lamp"</title>
    <header>
      <h1>"Cutouts Near the Lamp"</h1>
      <h2>
        {game.scene.title} " "
        if not game.is_workshop {
          <small>
            {game.scene.level.label} if game.warns_of_counting { ", takes counting" }
          </small>
        }
      </h2>
      <button class="ghost folding" on.click={@shows_help = true}>
        <Icon name={icons.circle_help}/>
        <span>"How to play"</span>
      </button>
      <button class="ghost folding" on.click={@shows_program = true}>
        <Icon name={icons.ticket}/>
        <span>"Program"</span>
      </button>
    </header>
    <main><Stage/></main>
    <footer id="bar" style.height={if pointer.held_bar_height is some(height) { "{height}px" }}>
      if game.is_workshop { <WorkshopControls/> } else { <Controls/> }
    </footer>
    if @shows_program { <Program on.close={@shows_program = false}/> }
    if @shows_help { <Help on.close={@shows_help = false}/> }
    <toasts.ToastList/>
    <tooltips.Tooltips/>
  </div>
}
