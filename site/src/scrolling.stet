// On an upright phone, brings a new hint's ring or a new play's wall into view.
import browser
import page
import ./game
import ./hinting
import ./paint/layout { Layout, Shape, playhouse }
import ./paint/rays { ring_span }
import ./pointer

pub fn show_ring(layout: Layout) {
  if layout.shape != :tall { return }

  // While the stage is pressed it has to stay still, and the bar hasn't yet grown to fit its words.
  scrolled = window.scroll_y
  while pointer.held_bar_height is not none {
    _ = await Window.next_frame()
    if window.scroll_y != scrolled { return }
  }

  await next_draw()
  hint = hinting.hint else return
  (top, foot) = ring_span(layout, hint.cell)
  bring_into_view(top, foot)
}

// This doesn't wait for the curtains, since by then the player may have scrolled for themselves.
pub fn show_wall(layout: Layout) {
  if layout.shape != :tall { return }

  // After Back or Forward, the browser puts the scroll back once the page has been drawn.
  await next_draw()
  await sleep(0ms)
  corners = playhouse(layout.shape, game.scene.wall).wall.outline()
  bring_into_view(corners[0].y, corners[2].y)
}

// Scrolls just far enough to show this much of the stage, between the window's top and the bar.
fn bring_into_view(top: F64, foot: F64) {
  stage = page.rect("#stage") else return
  bar = page.rect("#bar") else return
  scale = stage.width / Shape.tall.width
  above_window = -(stage.y + top * scale)
  under_bar = stage.y + foot * scale - bar.y

  // A glide would go on pulling at a player who had begun to scroll.
  if under_bar > 0.0 {
    window.scroll_by(top: under_bar.ceil(), behavior: :instant)
  } else if above_window > 0.0 {
    window.scroll_by(top: -above_window.ceil(), behavior: :instant)
  }
}
