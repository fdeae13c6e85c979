// Paints the shadow play, on a wall between curtains.
import browser
import math { pi }
import ../rules/scenes { Gel }
import ./brush { Pen }
import ./plane { Plane, Point }

// One moment of a play. Shadows never slide between the wall's cells. Instead each cell fades from
// one step of the lamp to the next, so `darkness` has the share of its light that each has lost,
// from 0 to 1, in reading order.
pub data Frame { gel: Gel, darkness: List<F64> }

pub fn paint_shadows(pen: Pen, plane: Plane, frame: Frame) {
  (top, foot) = (plane.at(0.0, 0.0), plane.at(0.0, F64(plane.rows)))
  tint = pen.create_linear_gradient(0, top.y, 0, foot.y)
  tint.add_color_stop(0, frame.gel.top)
  tint.add_color_stop(1, frame.gel.foot)
  brush.trace_path(pen, plane.outline())
  pen.fill_style = tint
  pen.fill()

  center = plane.center()
  glow = pen.create_radial_gradient(center.x, center.y, 0, center.x, center.y, center.x - top.x)
  glow.add_color_stop(0, "rgb(255 252 235 / 0.55)")
  glow.add_color_stop(1, "rgb(255 252 235 / 0)")
  pen.fill_style = glow
  pen.fill()
  brush.grid_lines(pen, plane, "rgb(60 30 50 / 0.12)")

  scale = pen.get_transform().a
  xs = pixel_edges(top.x, plane.across.x, plane.columns, scale)
  ys = pixel_edges(top.y, plane.down, plane.rows, scale)
  pen.fill_style = brush.shadow
  for i, darkness in frame.darkness {
    if darkness == 0.0 { continue }
    (column, row) = (i % plane.columns, i / plane.columns)
    (x, y) = (xs[column], ys[row])
    brush.faded(pen, darkness, () => pen.fill_rect(x, y, xs[column + 1] - x, ys[row + 1] - y))
  }
}

// The edges of a line of cells, moved onto the edges of the canvas's pixels. Two cells that shared
// a pixel would leave a seam: a light one if they just met, and a dark one if they overlapped. The
// outer edges move outward, so that no light leaks round a shadow there.
fn pixel_edges(start: F64, cell_size: F64, count: Int, scale: F64) -> List<F64> {
  List.filled_by(count + 1, i => {
    exact = (start + cell_size * F64(i)) * scale
    whole = if i == 0 { exact.floor() } else if i == count { exact.ceil() } else { exact.round() }
    whole / scale
  })
}

// The curtains are drawn back to the wall's sides as `opening` goes from 0 to 1.
pub fn paint_curtains(pen: Pen, plane: Plane, opening: F64) {
  corners = plane.outline()
  (left, right, top, foot) = (corners[0].x, corners[1].x, corners[0].y, corners[2].y)
  trim = (right - left) / 12.0
  width = trim + (1.0 - opening) * (right - left) / 2.0
  floor = foot + trim * 0.35
  paint_boards(pen, left - trim, right + trim, foot, trim * 0.8)
  paint_drape(pen, left - trim, width + 2.0, top - trim * 0.5, floor)
  paint_drape(pen, right + trim, -width - 2.0, top - trim * 0.5, floor)
  paint_valance(pen, left - trim, right + trim, top - trim * 0.85, trim * 0.55)
}

fn paint_boards(pen: Pen, left: F64, right: F64, top: F64, height: F64) {
  boards = pen.create_linear_gradient(0, top, 0, top + height)
  boards.add_color_stop(0, "#b98652")
  boards.add_color_stop(0.45, "#6b452a")
  boards.add_color_stop(0.46, "#2c1b16")
  boards.add_color_stop(1, "#1c1214")
  pen.fill_style = boards
  pen.fill_rect(left, top, right - left, height)
}

// A drape hangs from `edge` toward the middle, so the right one's width is negative.
fn paint_drape(pen: Pen, edge: F64, width: F64, top: F64, foot: F64) {
  folds = 5
  velvet = pen.create_linear_gradient(edge, 0, edge + width, 0)
  for i in 0..=2 * folds {
    velvet.add_color_stop(F64(i) / F64(2 * folds), if i % 2 == 0 { "#4a0c1c" } else { "#a82139" })
  }

  pen.fill_style = velvet
  pen.fill_rect(edge, top, width, foot - top)
}

fn paint_valance(pen: Pen, left: F64, right: F64, top: F64, height: F64) {
  swags = 9
  span = (right - left) / F64(swags)
  velvet = pen.create_linear_gradient(0, top, 0, top + height * 1.6)
  velvet.add_color_stop(0, "#4a0c1c")
  velvet.add_color_stop(1, "#b5263f")
  pen.fill_style = velvet
  pen.fill_rect(left, top, right - left, height + 1.0)
  for i in 0..swags {
    pen.begin_path()
    pen.ellipse(left + span * (F64(i) + 0.5), top + height, span / 2.0, height * 0.6, 0, 0, pi)
    pen.fill()
    brush.stroke(pen, brush.brass, height / 14.0)
  }

  brush.line(
    pen,
    [Point { x: left, y: top }, Point { x: right, y: top }],
    brush.brass,
    height / 6.0,
  )
}
