// The stage's colors, and the few kinds of stroke that everything is painted with.
import browser
import math { tau }
import ../rules/optics { Depth }
import ./plane { Plane, Point }

pub type Pen = CanvasRenderingContext2D

pub const light = "#ffd98a"
pub const shadow = "#0a0710"
pub const cover = "#5d5470"
pub const cover_in_shadow = "#3a3349"
pub const lit_ray = "#ffae2e"
pub const dark_ray = "#6ec1ff"
pub const mistake = "#e5484d"
pub const question = "#d4ff5c"
pub const wood = "#7a5436"
pub const brass = "#c9974d"

pub table paper_color(depth: Depth) -> Str {
  :near   => "#ff8fb1"
  :middle => "#5fd6b0"
  :far    => "#b9a3ff"
}

pub fn trace_path(pen: Pen, points: [Point]) {
  pen.begin_path()
  for point in points { pen.line_to(point.x, point.y) }
}

pub fn fill(pen: Pen, corners: [Point], color: Str) {
  trace_path(pen, corners)
  pen.fill_style = color
  pen.fill()
}

pub fn line(pen: Pen, points: [Point], color: Str, width: F64) {
  trace_path(pen, points)
  stroke(pen, color, width)
}

pub fn outline(pen: Pen, corners: [Point], color: Str, width: F64) {
  trace_path(pen, corners)
  pen.close_path()
  stroke(pen, color, width)
}

pub fn dot(pen: Pen, center: Point, radius: F64, color: Str) {
  pen.begin_path()
  pen.arc(center.x, center.y, radius, 0, tau)
  pen.fill_style = color
  pen.fill()
}

pub fn ring(pen: Pen, center: Point, radius: F64, color: Str, width: F64) {
  pen.begin_path()
  pen.arc(center.x, center.y, radius, 0, tau)
  stroke(pen, color, width)
}

// An × in the middle of a cell. `margin` is the share of the cell that's left on each side.
pub fn cross(pen: Pen, plane: Plane, column: Int, row: Int, margin: F64, color: Str) {
  corners = plane.patch(column, row, 1, margin: margin)
  width = (plane.down / 14.0).clamp(1.0, 2.2)
  line(pen, [corners[0], corners[2]], color, width)
  line(pen, [corners[1], corners[3]], color, width)
}

pub fn grid_lines(pen: Pen, plane: Plane, color: Str) {
  (columns, rows) = (F64(plane.columns), F64(plane.rows))
  for i in 1..plane.columns {
    line(pen, [plane.at(F64(i), 0.0), plane.at(F64(i), rows)], color, 1.0)
  }

  for i in 1..plane.rows {
    line(pen, [plane.at(0.0, F64(i)), plane.at(columns, F64(i))], color, 1.0)
  }
}

// Paints whatever `paint` does, but fainter.
pub fn faded(pen: Pen, opacity: F64, paint: fn()) {
  pen.save()
  pen.global_alpha = pen.global_alpha * opacity
  paint()
  pen.restore()
}

pub fn stroke(pen: Pen, color: Str, width: F64) {
  pen.stroke_style = color
  pen.line_width = width
  pen.stroke()
}
