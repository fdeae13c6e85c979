// The shadow play that solved panes put on.
import ./animation { ease, prefers_stillness }
import ./game
import ./paint/plane { Point }
import ./paint/theater { Frame }
import ./rules/optics { Offset }
import ./rules/shades { full_light, light_on_wall }

const step_time = 380ms
const furthest_step = 14

pub live is_on = game.is_solved or game.is_rehearsing

// This goes from 0 to 1 as the workbench turns into a theater, and on to 2 as the curtains open.
pub var entrance = 0.0
pub var is_paused = false
pub var lamp = Offset {}
var last_lamp = Offset {}

// How far the wall has faded from the last lamp's shadows to this one's.
var fade = 1.0

live last_light = light_on_wall(game.cast, game.scene.wall, @last_lamp)
live light = light_on_wall(game.cast, game.scene.wall, @lamp)

pub live frame = Frame {
  gel: game.scene.gel,
  darkness: List.filled_by(
    @light.size,
    i => 1.0 - mix(@last_light[i], @light[i], @fade) / F64(full_light),
  ),
}

pub live lamp_steps = Point {
  x: mix(@last_lamp.x, @lamp.x, @fade),
  y: mix(@last_lamp.y, @lamp.y, @fade),
}

fn mix(from: Int, to: Int, share: F64) -> F64 { F64(from) + F64(to - from) * share }

task enter {
  restart on @is_on, game.place

  @entrance = 0.0
  @lamp = Offset {}
  @last_lamp = Offset {}
  @is_paused = prefers_stillness()
  if not @is_on { return }

  // The player gets a moment to see the last square fall into place.
  if game.is_solved { await sleep(500ms) }
  await ease(900ms, share => @entrance = share)
  await ease(900ms, share => @entrance = 1.0 + share)
}

task perform {
  run while @entrance == 2.0 and not @is_paused
  restart on game.scene.motion, game.cast

  path = game.scene.motion.path(game.cast, game.scene.wall)
  var step = path.find(@lamp) else path.size - 1
  loop {
    await sleep(step_time)
    step = (step + 1) % path.size
    step_to(path[step])
  }
}

action step_to(next: Offset) {
  restart if running

  @last_lamp = @lamp
  @lamp = next
  @fade = 0.0
  await ease(170ms, share => @fade = share)
}

pub fn toggle_pause() { @is_paused = not @is_paused }

// The play stops while the player moves the lamp.
pub fn carry_lamp(to: Offset) {
  next = Offset {
    x: to.x.clamp(-furthest_step, furthest_step),
    y: to.y.clamp(-furthest_step, furthest_step),
  }

  if @entrance < 2.0 or next == @lamp { return }
  @is_paused = true
  step_to(next)
}
