// On an upright phone, brings a new hint's ring into view.
import browser
import page
import ./game
import ./paint/layout { Layout }
import ./paint/rays { ring_span }
import ./pointer

pub fn show_ring(layout: Layout) {
  if layout.shape != :tall { return }

  // While the stage is pressed it has to stay still, and the bar hasn't yet grown to fit its words.
  scrolled = window.scroll_y
  while pointer.held_bar_height is not none {
    _ = await Window.next_frame()
    if window.scroll_y != scrolled { return }
  }

  await next_draw()
  hint = game.hint else return
  stage = page.rect("#stage") else return
  bar = page.rect("#bar") else return
  scale = stage.width / layout.shape.width
  (top, foot) = ring_span(layout, hint.cell)
  above_window = -(stage.y + top * scale)
  under_bar = stage.y + foot * scale - bar.y

  // A glide would go on pulling at a player who had begun to scroll.
  if under_bar > 0.0 {
    window.scroll_by(top: under_bar.ceil(), behavior: :instant)
  } else if above_window > 0.0 {
    window.scroll_by(top: -above_window.ceil(), behavior: :instant)
  }
}
