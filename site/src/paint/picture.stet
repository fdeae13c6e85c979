// Paints the whole stage.
import browser
import ../rules/clues { Clues }
import ../rules/hints { Hint }
import ../rules/moves { Target }
import ../rules/optics { Cell, Lamp }
import ../rules/panes { Panes }
import ./bench
import ./brush { Pen }
import ./drawn_ray { Ray }
import ./layout { Layout, playhouse }
import ./plane { Point }
import ./rays
import ./theater { Frame }
import ./walls

// Everything that the stage shows.
pub data Picture {
  layout: Layout,
  clues: Clues,
  board: Panes,
  // These are crossed out, since the setter will remove them.
  doomed: List<Cell>,
  lamp: Lamp,
  lamp_x: F64,
  pointed: Target?,
  hint: Hint?,
  bright_rays: List<Ray>,
  // This was asked about, and the hint is only a step on the way to it.
  unanswered: Cell?,
  hint_progress: F64,
  performance: Performance?,
}

// A shadow play, and the change of scene that leads to it.
pub data Performance {
  // The workbench turns into a theater as this goes from 0 to 1, and from there to 2 the curtains
  // open.
  entrance: F64,
  lamp_steps: Point,
  cast: Panes,
  frame: Frame,
}

pub fn paint(canvas: HTMLCanvasElement, picture: Picture) {
  pen = fresh_pen(canvas, picture.layout) else return
  if picture.performance is some(performance) {
    paint_performance(pen, picture, performance)
  } else {
    paint_workbench(pen, picture)
    paint_target_and_hint(pen, picture)
  }
}

fn paint_workbench(pen: Pen, picture: Picture) {
  layout = picture.layout
  lamp = layout.lamp_at(Point { x: picture.lamp_x })
  bench.paint_beam(pen, layout, lamp)
  paint_views(pen, picture)
  walls.paint_frame(pen, layout.wall, brush.wood)
  walls.paint_clues(pen, layout.wall, picture.lamp, picture.clues, picture.board)
  bench.paint_panes(pen, layout, picture.clues.wall, picture.board)
  for cell in picture.doomed { bench.paint_doomed(pen, layout, cell) }
  bench.paint_rail(pen, layout)
  bench.paint_lamp(pen, lamp)
}

fn paint_target_and_hint(pen: Pen, picture: Picture) {
  (layout, lamp, clues) = (picture.layout, picture.lamp, picture.clues)
  (bright, progress) = (picture.bright_rays, picture.hint_progress)
  if picture.hint is some(hint) { rays.paint_faint_rays(pen, layout, lamp, hint, progress) }
  if picture.pointed is some(target) {
    // A hint's bright rays are what matter while it shows, so this is fainter, and goes under them.
    opacity = if picture.hint is none { 1.0 } else { 0.45 }
    brush.faded(pen, opacity, () => rays.paint_target(pen, layout, lamp, clues, target, bright))
  }

  if picture.hint is some(hint) {
    rays.paint_hint(pen, layout, lamp, clues, hint, bright, progress)
  }

  if picture.unanswered is some(cell) { rays.paint_question(pen, layout, cell) }
}

fn paint_performance(pen: Pen, picture: Picture, performance: Performance) {
  wall = picture.clues.wall
  moved = min(performance.entrance, 1.0)
  layout = picture.layout.toward(playhouse(picture.layout.shape, wall), moved)

  // The lamp's longest journeys are drawn shorter, to keep it on the stage.
  steps = performance.lamp_steps
  drawn_steps = Point { x: (steps.x / 4.0).tanh(), y: (steps.y / 4.0).tanh() } * 4.0
  lamp = layout.lamp_at(Point { x: picture.lamp_x }.toward(drawn_steps, moved))
  bench.paint_beam(pen, layout, lamp)
  brush.faded(pen, max(1.0 - 2.0 * moved, 0.0), () => paint_views(pen, picture))
  if moved < 1.0 {
    walls.paint_clues(pen, layout.wall, picture.lamp, picture.clues, picture.board)
  } else {
    theater.paint_shadows(pen, layout.wall, performance.frame)
  }

  opening = performance.entrance - moved
  brush.faded(pen, moved.powi(4), () => theater.paint_curtains(pen, layout.wall, opening))
  bench.paint_panes(pen, layout, wall, performance.cast)
  bench.paint_lamp(pen, lamp)
}

// Wipes the canvas, gives it a pixel for each of the screen's, and scales the pen to the stage.
fn fresh_pen(canvas: HTMLCanvasElement, layout: Layout) -> Pen? {
  scale = F64(canvas.client_width) * window.device_pixel_ratio / layout.shape.width
  width = (layout.shape.width * scale).round().to_int_clamped(1, 8192)
  height = (layout.shape.height * scale).round().to_int_clamped(1, 8192)
  if canvas.width != width or canvas.height != height {
    canvas.width = width
    canvas.height = height
  }

  pen = try canvas.get_context("2d")
  pen.set_transform(scale, 0, 0, scale, 0, 0)
  pen.clear_rect(0, 0, layout.shape.width + 1.0, layout.shape.height + 1.0)
  pen.line_cap = :round
  pen.line_join = :round
  pen
}

fn paint_views(pen: Pen, picture: Picture) {
  for lamp in Lamp.all {
    plane = picture.layout.view_from(lamp)
    walls.paint_frame(pen, plane, if lamp == picture.lamp { brush.brass } else { "#3b2c2c" })
    walls.paint_clues(pen, plane, lamp, picture.clues, picture.board)
  }
}
