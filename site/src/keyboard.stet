// Everything that the pointer does can be done with keys.
import widgets/shortcuts { Command }
import ./aim
import ./game
import ./hinting
import ./rules/moves { Tool }
import ./rules/optics { Lamp, Offset }
import ./show

pub type Shortcut = lamp(Lamp) | hint | ask | dismiss_hint | undo | redo

pub const commands: List<Command<Shortcut>> = [
  Command { id: :lamp(:left), label: "Left lamp", keys: "1" },
  Command { id: :lamp(:center), label: "Center lamp", keys: "2" },
  Command { id: :lamp(:right), label: "Right lamp", keys: "3" },
  Command { id: :hint, label: "Show a hint, or take it", keys: "h" },
  Command { id: :ask, label: "Ask about the cursor's cell", keys: "a" },
  Command { id: :dismiss_hint, label: "Put a hint or a question away", keys: "escape" },
  Command { id: :undo, label: "Undo", keys: "mod+z" },
  Command { id: :redo, label: "Redo", keys: "mod+shift+z" },
]

var listener = shortcuts.Listener()

// These keys work anywhere on the page.
pub fn press_shortcut(event: KeyEvent) {
  if show.is_on { return }
  match @listener.press(event, commands) else return {
    :lamp(lamp) => aim.move_lamp(lamp)
    :hint => if not event.repeat { hinting.press_hint() }
    :ask => if not event.repeat and aim.pointed is some(:cell(cell)) { hinting.ask(copy cell) }
    :dismiss_hint => hinting.dismiss()
    :undo => game.undo_move()
    :redo => game.redo_move()
  }
}

// These work while the stage has the focus.
pub fn press_on_stage(event: KeyEvent) {
  if event.ctrl or event.meta or event.alt { return }
  match event.key {
    "ArrowLeft" => step(Offset { x: -1 })
    "ArrowRight" => step(Offset { x: 1 })
    "ArrowUp" => step(Offset { y: -1 })
    "ArrowDown" => step(Offset { y: 1 })
    " " | "Enter" => if not event.repeat { use_tool(game.tool) }
    "x" | "X" => if not event.repeat { use_tool(:clear) }
    else => return
  }

  event.prevent_default()
}

fn step(by: Offset) {
  if show.is_on {
    show.carry_lamp(Offset { x: show.lamp.x + by.x, y: show.lamp.y + by.y })
  } else {
    aim.move_cursor(by, game.scene.wall)
  }
}

fn use_tool(tool: Tool) {
  target = copy aim.pointed else return
  game.begin_stroke(target, tool)
  game.end_stroke()
}
