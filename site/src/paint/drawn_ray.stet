// A ray as it's drawn on the bench.
import ../rules/optics { Depth, Lamp, Spot }
import ./layout { Layout }
import ./plane { Point }

// It starts at the lamp, goes through a point on each pane, and ends on the bench's wall.
pub data Ray {
  spot: Spot,
  color: Text,
  lamp: Point,
  near: Point,
  middle: Point,
  far: Point,
  wall: Point,
}

// A ray that has been moved aside ends this far inside its spot, in cells, to clear the outline.
const spot_margin = 0.25

// The ray to this spot, on its usual path.
pub fn Ray.new(layout: Layout, spot: Spot, color: Str) -> Ray {
  Ray {
    spot,
    color,
    lamp: layout.lamp_at(Point { x: F64(spot.lamp.x) }),
    near: point_on_pane(layout, spot, :near),
    middle: point_on_pane(layout, spot, :middle),
    far: point_on_pane(layout, spot, :far),
    wall: layout.wall.middle_of(spot.column, spot.row),
  }
}

fn point_on_pane(layout: Layout, spot: Spot, depth: Depth) -> Point {
  pane = layout.pane(depth)
  shift = (depth.scale - 1) * (spot.lamp.x + 1)
  scale = F64(depth.scale)
  point = pane.at((F64(spot.column + shift) + 0.5) / scale, (F64(spot.row) + 0.5) / scale)
  if layout.ray_stagger == 0.0 { return point }

  // It's drawn in from the cell's edges, to leave room for the stagger.
  cell = spot.crossing(depth)
  stagger = Point { y: layout.ray_stagger * F64((spot.column - spot.lamp.x).floor_mod(3) - 1) }
  point.toward(pane.middle_of(cell.column, cell.row), 0.5) + stagger
}

// The same ray, moved to one side by `shift`, but kept `margin` inside its own cells. Both are in
// cells.
pub fn Ray.shifted(self, layout: Layout, shift: F64, margin: F64) -> Ray {
  by = if layout.shape == :tall { Point { x: shift } } else { Point { y: shift } }
  Ray {
    ..self,
    near: layout.pane(:near).nudged(@near, by, margin),
    middle: layout.pane(:middle).nudged(@middle, by, margin),
    far: layout.pane(:far).nudged(@far, by, margin),
    wall: layout.wall.nudged(@wall, by, max(margin, spot_margin)),
  }
}

// The bench's wall only shows one lamp's light, so a ray from another stops at the far pane.
pub fn Ray.reaches_wall(self, shown: Lamp) -> Bool { @spot.lamp == shown }

// The points that it's drawn through while the bench shows this lamp.
pub fn Ray.path(self, shown: Lamp) -> List<Point> {
  var points: List<Point> = [@lamp, @near, @middle, @far]
  if @reaches_wall(shown) { points.push(@wall) }
  points
}

// Whether any part of it, from the lamp to the wall, is less than this far from the point.
pub fn Ray.passes_within(self, distance: F64, point: Point) -> Bool {
  point.distance_to_line(@lamp, @near) < distance
    or point.distance_to_line(@near, @middle) < distance
    or point.distance_to_line(@middle, @far) < distance
    or point.distance_to_line(@far, @wall) < distance
}
