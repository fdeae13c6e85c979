// Paints the lamp, its light, and the panes of glass.
import browser
import ../rules/optics { Cell, Depth, Wall }
import ../rules/panes { Panes }
import ./brush { Pen }
import ./layout { Layout }
import ./plane { Plane, Point }

pub fn paint_beam(pen: Pen, layout: Layout, lamp: Point) {
  center = layout.wall.center()
  haze = pen.create_linear_gradient(lamp.x, lamp.y, center.x, center.y)
  haze.add_color_stop(0, "rgb(255 205 120 / 0.26)")
  haze.add_color_stop(1, "rgb(255 205 120 / 0.03)")
  pen.fill_style = haze
  corners = layout.wall.outline()
  for i, corner in corners {
    brush.trace_path(pen, [lamp, corner, corners[(i + 1) % 4]])
    pen.fill()
  }
}

pub fn paint_panes(pen: Pen, layout: Layout, wall: Wall, board: Panes) {
  for depth in Depth.all {
    plane = layout.pane(depth)
    if layout.shape == :wide {
      paint_post(pen, plane.at(F64(plane.columns) / 2.0, F64(plane.rows)))
    }

    paint_glass(pen, plane, depth)
    for cell in wall.pane(depth) {
      match board.at(cell) {
        :paper => paint_paper(pen, plane, cell)
        :clear => brush.cross(pen, plane, cell.column, cell.row, 0.36, "rgb(255 238 205 / 0.6)")
        :blank => {}
      }
    }
  }
}

fn paint_glass(pen: Pen, plane: Plane, depth: Depth) {
  corners = plane.outline(border: 3.0)
  brush.fill(pen, corners, "rgb(24 22 44 / 0.55)")

  // A streak of reflected light is what makes it read as glass.
  sheen = pen.create_linear_gradient(corners[0].x, corners[0].y, corners[2].x, corners[2].y)
  for (at, opacity) in [(0.0, 0.16), (0.3, 0.07), (0.31, 0.14), (0.42, 0.11), (0.43, 0.05)] {
    sheen.add_color_stop(at, "rgb(190 220 255 / {opacity})")
  }

  pen.fill_style = sheen
  pen.fill()
  brush.grid_lines(pen, plane, "rgb(210 228 255 / 0.2)")
  brush.faded(pen, 0.85, () => brush.outline(pen, corners, brush.paper_color(depth), 2.0))
}

pub fn paint_paper(pen: Pen, plane: Plane, cell: Cell) {
  corners = plane.patch(cell.column, cell.row, 1, margin: 0.05)
  brush.fill(pen, corners, brush.paper_color(cell.depth))

  // The bottom corner curls up.
  corner = corners[2]
  curl = [corner + (corners[1] - corner) * 0.28, corner, corner + (corners[3] - corner) * 0.28]
  brush.fill(pen, curl, "rgb(20 10 30 / 0.4)")
  brush.fill(pen, [curl[0], curl[0] + curl[2] - corner, curl[2]], "rgb(255 255 255 / 0.5)")
}

pub fn paint_doomed(pen: Pen, layout: Layout, cell: Cell) {
  plane = layout.pane(cell.depth)
  brush.fill(pen, plane.patch(cell.column, cell.row, 1, margin: 0.05), brush.mistake)
  brush.cross(pen, plane, cell.column, cell.row, 0.25, "white")
}

// A brass post holds each part up, and fades into the dark of the room.
pub fn paint_post(pen: Pen, top: Point) {
  metal = pen.create_linear_gradient(0, top.y, 0, top.y + 70.0)
  metal.add_color_stop(0, brush.brass)
  metal.add_color_stop(1, "rgb(201 151 77 / 0)")
  pen.fill_style = metal
  pen.fill_rect(top.x - 2.5, top.y + 4.0, 5.0, 66.0)
}

// The rail has a stop for each of the lamp's three positions.
pub fn paint_rail(pen: Pen, layout: Layout) {
  stops = [-1.0, 0.0, 1.0].map(x => layout.lamp_at(Point { x }) + Point { y: 22.0 })
  if layout.shape == :wide { paint_post(pen, stops[1] - Point { y: 4.0 }) }
  brush.line(pen, stops, brush.wood, 5.0)
  for stop in stops { brush.dot(pen, stop, 4.0, brush.brass) }
}

pub fn paint_lamp(pen: Pen, lamp: Point) {
  reach = 46.0
  glow = pen.create_radial_gradient(lamp.x, lamp.y, 4, lamp.x, lamp.y, reach)
  glow.add_color_stop(0, "rgb(255 226 160 / 0.95)")
  glow.add_color_stop(0.35, "rgb(255 190 100 / 0.3)")
  glow.add_color_stop(1, "rgb(255 170 80 / 0)")
  pen.fill_style = glow
  pen.fill_rect(lamp.x - reach, lamp.y - reach, 2.0 * reach, 2.0 * reach)
  brush.line(pen, [lamp + Point { y: 13.0 }, lamp + Point { y: 19.0 }], brush.brass, 10.0)
  brush.dot(pen, lamp, 11.0, "#fffaf0")
}
