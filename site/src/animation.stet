// The values that change smoothly after a move. Each stops asking for frames once it has arrived.
import ./aim
import ./game
import ./hinting

pub var lamp_x = 0.0
pub var hint_progress = 0.0

task slide_lamp {
  restart on aim.lamp

  (from, to) = (@lamp_x, F64(aim.lamp.x))
  await ease(160ms, share => @lamp_x = from + (to - from) * share)
}

task grow_rays {
  restart on hinting.hint

  @hint_progress = 0.0
  if hinting.hint is not none { await ease(600ms, share => @hint_progress = share) }
}

pub fn prefers_stillness() -> Bool { Window.matches_media("(prefers-reduced-motion: reduce)") }

// Calls `update` on each frame, with a share that goes smoothly from 0 to 1.
pub fn ease(duration: Duration, update: fn(F64)) {
  if not prefers_stillness() {
    start = await Window.next_frame()
    loop {
      share = (await Window.next_frame() - start) / F64(duration.ms())
      if share >= 1.0 { break }
      update(share * share * (3.0 - 2.0 * share))
    }
  }

  update(1.0)
}
