// Paints rays of light: those of whatever is pointed at, and those that justify a hint.
import browser
import ../rules/clues { Clues }
import ../rules/hints { Hint }
import ../rules/moves { Target }
import ../rules/optics { Block, Cell, Depth, Lamp, Spot }
import ./bench
import ./brush { Pen }
import ./drawn_ray { Ray }
import ./layout { Layout }
import ./plane { Plane, Point }

// The radius that a hint's ring settles at, in cells, and the width of its line.
const ring_radius = 0.8
const ring_width = 4.5

pub fn paint_target(
  pen: Pen,
  layout: Layout,
  lamp: Lamp,
  clues: Clues,
  target: Target,
  bright: [Ray],
) {
  match target {
    :cell(cell) => paint_reach(pen, layout, lamp, cell)
    :spot(spot) => {
      color = match clues.sight(spot) {
        :lit => brush.lit_ray
        :dark => brush.dark_ray
        :covered => "#ddd6e8"
      }

      for depth in Depth.all { highlight_cell(pen, layout, spot.crossing(depth), color) }

      // If it's one of a hint's rays, a second line would be counted as another.
      ray = bright.first_where(it => it.spot == spot) else Ray(layout, spot, color)
      paint_bright_rays(pen, layout, lamp, [ray], 1.0)
    }
  }
}

// Shows where a square in this cell would cast its shadow, under each lamp.
fn paint_reach(pen: Pen, layout: Layout, lamp: Lamp, cell: Cell) {
  color = brush.paper_color(cell.depth)
  shadow = cell.shadow(lamp.offset())
  brush.faded(pen, 0.13, () => paint_shaft(pen, layout, cell, shadow, color))
  highlight_cell(pen, layout, cell, color)
  highlight(pen, layout.wall, shadow, color)
  for other in Lamp.all {
    highlight(pen, layout.view_from(other), cell.shadow(other.offset()), color)
  }
}

// The space between a square and its shadow.
fn paint_shaft(pen: Pen, layout: Layout, cell: Cell, shadow: Block, color: Str) {
  if not layout.wall.shows(shadow) { return }
  from = layout.pane(cell.depth).patch(cell.column, cell.row, 1)
  to = layout.wall.patch(shadow.left, shadow.top, shadow.size)
  for i in 0..4 {
    next = (i + 1) % 4
    brush.fill(pen, [from[i], from[next], to[next], to[i]], color)
  }
}

// The proof of what a hint rests on fades in as `progress` goes from 0 to 1.
pub fn paint_faint_rays(pen: Pen, layout: Layout, lamp: Lamp, hint: Hint, progress: F64) {
  brush.faded(pen, progress, () => {
    for spot in hint.faint_lit { paint_faint_ray(pen, layout, lamp, spot, brush.lit_ray) }
    for spot in hint.faint_dark { paint_faint_ray(pen, layout, lamp, spot, brush.dark_ray) }
    for cell in hint.outlined { paint_proved(pen, layout, cell) }
  })
}

// The rays grow from the lamp as `progress` goes from 0 to 1.
pub fn paint_hint(
  pen: Pen,
  layout: Layout,
  lamp: Lamp,
  clues: Clues,
  hint: Hint,
  bright: [Ray],
  progress: F64,
) {
  brush.faded(pen, progress, () => {
    for cell in hint.cells_cleared_by_light(clues) {
      highlight_cell(pen, layout, cell, brush.lit_ray)
    }

    highlight_cell(pen, layout, hint.cell, "white")
  })

  paint_bright_rays(pen, layout, lamp, bright, progress)
  brush.faded(pen, progress, () => {
    plane = layout.pane(hint.cell.depth)
    center = plane.middle_of(hint.cell.column, hint.cell.row)
    radius = plane.down * (ring_radius + 0.6 * (1.0 - progress))
    brush.ring(pen, center, radius, brush.shadow, ring_width)
    brush.ring(pen, center, radius, "white", 2.0)
  })
}

// How far down the stage the top and the foot of a cell's ring are, once it has settled.
pub fn ring_span(layout: Layout, cell: Cell) -> (F64, F64) {
  plane = layout.pane(cell.depth)
  center = plane.middle_of(cell.column, cell.row)
  reach = plane.down * ring_radius + ring_width / 2.0
  (center.y - reach, center.y + reach)
}

// A cell that's waiting for its answer has a question mark in a dashed box, and no ring.
pub fn paint_question(pen: Pen, layout: Layout, cell: Cell) {
  plane = layout.pane(cell.depth)
  corners = plane.patch(cell.column, cell.row, 1)
  brush.outline(pen, corners, brush.shadow, 4.0)
  pen.set_line_dash([3.0, 4.0])
  brush.outline(pen, corners, brush.question, 2.0)
  pen.set_line_dash(List<F64>())

  center = plane.middle_of(cell.column, cell.row)
  size = plane.down * 0.85
  pen.font = "bold {size}px sans-serif"
  pen.text_align = :center
  pen.stroke_style = brush.shadow
  pen.line_width = size / 4.0
  pen.stroke_text("?", center.x, center.y + size * 0.36)
  pen.fill_style = brush.question
  pen.fill_text("?", center.x, center.y + size * 0.36)
}

fn paint_bright_rays(pen: Pen, layout: Layout, lamp: Lamp, rays: [Ray], progress: F64) {
  paths = rays.map(ray => first_part(ray.path(lamp), progress))

  // The leaders and the dark edges all go first, so that they cover no ray's color.
  for i, ray in rays {
    if progress == 1.0 and not ray.reaches_wall(lamp) { paint_leader(pen, layout, ray) }
    brush.line(pen, paths[i], "rgb(10 7 16 / 0.55)", 5.0)
  }

  for i, ray in rays {
    brush.line(pen, paths[i], ray.color, 2.4)
    for point in paths[i] { brush.dot(pen, point, 3.6, ray.color) }
    if progress < 1.0 { continue }

    block = Block { left: ray.spot.column, top: ray.spot.row, size: 1 }
    highlight(pen, layout.view_from(ray.spot.lamp), block, ray.color)
    if ray.reaches_wall(lamp) { highlight(pen, layout.wall, block, ray.color) }
  }
}

// Dots lead from a ray that stops short to its spot in its own lamp's view.
fn paint_leader(pen: Pen, layout: Layout, ray: Ray) {
  spot = ray.spot
  leader: List<Point> = [ray.far, layout.view_from(spot.lamp).middle_of(spot.column, spot.row)]
  pen.set_line_dash([0.1, 7.0])
  brush.line(pen, leader, brush.shadow, 4.6)
  brush.line(pen, leader, ray.color, 2.6)
  pen.set_line_dash(List<F64>())
}

// A hint can have dozens of these, so each is just a thread, and a thin outline on its spot.
fn paint_faint_ray(pen: Pen, layout: Layout, lamp: Lamp, spot: Spot, color: Str) {
  path = Ray(layout, spot, color).path(lamp)
  brush.faded(pen, 0.25, () => brush.line(pen, path, color, 1.0))
  corners = layout.view_from(spot.lamp).patch(spot.column, spot.row, 1, margin: 0.12)
  brush.faded(pen, 0.7, () => brush.outline(pen, corners, color, 1.2))
}

// The square is painted again, over the faint rays.
fn paint_proved(pen: Pen, layout: Layout, cell: Cell) {
  plane = layout.pane(cell.depth)
  bench.paint_paper(pen, plane, cell)
  highlight(pen, plane, Block { left: cell.column, top: cell.row, size: 1 }, brush.dark_ray)
}

fn first_part(points: [Point], share: F64) -> List<Point> {
  reached = share * F64(points.size - 1)
  whole = reached.floor().to_int_clamped(0, points.size - 2)
  tip = points[whole].toward(points[whole + 1], reached - F64(whole))
  points[..whole + 1] + [tip]
}

fn highlight_cell(pen: Pen, layout: Layout, cell: Cell, color: Str) {
  corners = layout.pane(cell.depth).patch(cell.column, cell.row, 1)
  brush.faded(pen, 0.2, () => brush.fill(pen, corners, color))
  brush.outline(pen, corners, color, 2.0)
}

// A dark edge lets the outline show on a lit wall too.
fn highlight(pen: Pen, plane: Plane, block: Block, color: Str) {
  if not plane.shows(block) { return }
  corners = plane.patch(block.left, block.top, block.size)
  width = (plane.down / 9.0).clamp(1.6, 3.4)
  brush.outline(pen, corners, brush.shadow, width * 2.2)
  brush.outline(pen, corners, color, width)
}
