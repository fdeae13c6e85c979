// Paints the wall under one lamp: what the player is shown of it, and how their paper compares.
import browser
import ../rules/clues { Clues }
import ../rules/optics { Lamp, Spot }
import ../rules/panes { Panes }
import ./brush { Pen }
import ./plane { Plane }

pub fn paint_frame(pen: Pen, plane: Plane, color: Str) {
  brush.fill(pen, plane.outline(border: (plane.down / 5.0).clamp(2.5, 8.0)), color)
}

pub fn paint_clues(pen: Pen, plane: Plane, lamp: Lamp, clues: Clues, board: Panes) {
  for spot in clues.wall.spots_under(lamp) { paint_covered(pen, plane, spot, board.shades(spot)) }
  for spot in clues.lit {
    if spot.lamp == lamp { paint_lit(pen, plane, spot, board.shades(spot)) }
  }

  for spot in clues.dark {
    if spot.lamp == lamp { paint_dark(pen, plane, spot, board.shades(spot)) }
  }

  brush.grid_lines(pen, plane, "rgb(58 44 66 / 0.55)")
}

fn paint_covered(pen: Pen, plane: Plane, spot: Spot, is_shaded: Bool) {
  corners = plane.patch(spot.column, spot.row, 1)
  brush.fill(pen, corners, if is_shaded { brush.cover_in_shadow } else { brush.cover })

  // Hatching tells a covered spot from a dark one, even where the player's own shadow falls on it.
  for (x1, y1, x2, y2) in [(0.0, 0.5, 0.5, 0.0), (0.0, 1.0, 1.0, 0.0), (0.5, 1.0, 1.0, 0.5)] {
    (x, y) = (F64(spot.column), F64(spot.row))
    brush.line(
      pen,
      [plane.at(x + x1, y + y1), plane.at(x + x2, y + y2)],
      "rgb(255 255 255 / 0.1)",
      1.0,
    )
  }
}

fn paint_lit(pen: Pen, plane: Plane, spot: Spot, is_shaded: Bool) {
  color = if is_shaded { brush.mistake } else { brush.light }
  brush.fill(pen, plane.patch(spot.column, spot.row, 1), color)
  if is_shaded { brush.cross(pen, plane, spot.column, spot.row, 0.3, "white") }
}

// A dark spot has a dot on it until the player's paper shades it.
fn paint_dark(pen: Pen, plane: Plane, spot: Spot, is_shaded: Bool) {
  brush.fill(pen, plane.patch(spot.column, spot.row, 1), brush.shadow)
  if not is_shaded {
    radius = max(plane.across.x * 0.11, 1.4)
    brush.dot(pen, plane.middle_of(spot.column, spot.row), radius, brush.dark_ray)
  }
}
