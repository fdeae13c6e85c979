// Where everything stands on the stage. The stage has a fixed size for each shape of window, and
// the page scales it to fit.
import ../rules/moves { Target }
import ../rules/optics { Cell, Depth, Lamp, Spot, Wall }
import ./plane { Plane, Point }

pub table Shape | width: F64 | height: F64 {
  wide          | 1240.0     | 620.0
  tall          | 380.0      | 740.0
  low           | 844.0      | 312.0
}

// A low window is a phone on its side.
pub fn Shape.for_window(width: Int, height: Int) -> Shape {
  if width < height { :tall } else if height <= 500 { :low } else { :wide }
}

pub data Layout {
  shape: Shape,
  // The wall as each lamp lights it, from left to right.
  views: List<Plane>,
  // The bench has the lamp, the panes from near to far, and the wall.
  lamp: Point,
  lamp_step: Point,
  panes: List<Plane>,
  wall: Plane,
  // Where the light runs along level rows, neighboring rays are staggered by this much, or one
  // would hide another.
  ray_stagger: F64 = 0.0,
}

pub fn Layout.pane(self, depth: Depth) -> Plane { @panes[Int(depth)] }
pub fn Layout.view_from(self, lamp: Lamp) -> Plane { @views[Int(lamp)] }

// Where the lamp is when it's this many steps to the right of its rail's center, and below it.
pub fn Layout.lamp_at(self, steps: Point) -> Point {
  @lamp + @lamp_step * steps.x + Point { y: @lamp_step.x * steps.y }
}

// The cell or spot that's at a point. The bench's wall is lit by `lamp`.
pub fn Layout.target_at(self, point: Point, lamp: Lamp) -> Target? {
  for depth in Depth.all {
    if @pane(depth).locate(point) is some((column, row)) {
      return :cell(Cell { depth, column, row })
    }
  }

  for other in Lamp.all {
    if @view_from(other).locate(point) is some((column, row)) {
      return :spot(Spot { lamp: other, column, row })
    }
  }

  (column, row) = try @wall.locate(point)
  :spot(Spot { lamp, column, row })
}

pub fn Layout.is_on_rail(self, point: Point) -> Bool {
  (point.x - @lamp.x).abs() < @lamp_step.x + 24.0 and -24.0 < point.y - @lamp.y < 44.0
}

pub fn Layout.nearest_stop(self, point: Point) -> Lamp {
  steps = (point.x - @lamp.x) / @lamp_step.x
  if steps < -0.5 { :left } else if steps > 0.5 { :right } else { :center }
}

// The bench part of the way to another layout.
pub fn Layout.toward(self, other: Layout, share: F64) -> Layout {
  Layout {
    ..self,
    lamp: @lamp.toward(other.lamp, share),
    lamp_step: @lamp_step.toward(other.lamp_step, share),
    panes: Depth.all.map(depth => @pane(depth).toward(other.pane(depth), share)),
    wall: @wall.toward(other.wall, share),
  }
}

pub fn workbench(shape: Shape, wall: Wall) -> Layout {
  match shape {
    :wide => wide_workbench(wall)
    :tall => tall_workbench(wall)
    :low => low_workbench(wall)
  }
}

// The light goes from left to right, with the three views above it.
fn wide_workbench(wall: Wall) -> Layout {
  facing = flat(wall.columns, wall.rows, 485.0, 345.0)
  turned = Plane { ..facing, across: Point { x: 0.76, y: 0.2 } * facing.down }
  screen = turned.centered_on(Point { x: 1035.0, y: 372.0 })
  lamp = Point { x: 80.0, y: 490.0 }
  Layout {
    shape: :wide,
    views: [146.0, 420.0, 694.0].map(
      x => hung(flat(wall.columns, wall.rows, 246.0, 198.0), x, 44.0)
    ),
    lamp,
    lamp_step: screen.across * 0.8,
    panes: panes_between(lamp, screen, wall, 30.0),
    wall: screen,
  }
}

// Each pane is a copy of the wall that's been shrunk toward the lamp, which keeps the rays
// straight. They stand as close to the wall as they can without overlapping, to be as large as they
// can.
fn panes_between(lamp: Point, screen: Plane, wall: Wall, gap: F64) -> List<Plane> {
  var panes = List<Plane>(), edge = screen.origin.x
  for depth in Depth.all.reversed() {
    scale = F64(depth.scale)
    (columns, rows) = (wall.pane_columns(depth), wall.pane_rows(depth))
    corner = screen.at(1.0 - scale, 0.0)
    right = corner.x + screen.across.x * scale * F64(columns)
    shrink = (edge - gap - lamp.x) / (right - lamp.x)
    origin = lamp + (corner - lamp) * shrink
    (across, down) = (screen.across * scale * shrink, screen.down * scale * shrink)
    panes.insert(0, Plane { origin, across, down, columns, rows })
    edge = origin.x
  }

  panes
}

// The light goes from the bottom up. The panes are sized for a finger, so the rays bend a little.
fn tall_workbench(wall: Wall) -> Layout {
  Layout {
    shape: :tall,
    views: [65.0, 190.0, 315.0].map(x => hung(flat(wall.columns, wall.rows, 114.0, 84.0), x, 32.0)),
    lamp: Point { x: 190.0, y: 706.0 },
    lamp_step: Point { x: 34.0 },
    panes: [
      hung(flat_pane(wall, :near, 66.0), 190.0, 616.0),
      hung(flat_pane(wall, :middle, 105.0), 190.0, 499.0),
      hung(flat_pane(wall, :far, 180.0), 190.0, 307.0),
    ],
    wall: hung(flat(wall.columns, wall.rows, 340.0, 159.0), 190.0, 133.0),
  }
}

// The light goes from left to right, through panes that are sized for a finger. The top left corner
// is left for the page's heading.
fn low_workbench(wall: Wall) -> Layout {
  y = 203.0
  Layout {
    shape: :low,
    views: [462.0, 612.0, 762.0].map(
      x => hung(flat(wall.columns, wall.rows, 136.0, 84.0), x, 24.0)
    ),
    lamp: Point { x: 42.0, y },
    lamp_step: Point { x: 10.0 },
    panes: [
      narrowed(flat_pane(wall, :near, 84.0), 120.0).centered_on(Point { x: 134.0, y }),
      narrowed(flat_pane(wall, :middle, 125.0), 160.0).centered_on(Point { x: 286.0, y }),
      narrowed(flat_pane(wall, :far, 171.0), 266.0).centered_on(Point { x: 511.0, y }),
    ],
    wall: narrowed(flat(wall.columns, wall.rows, 340.0, 171.0), 176.0)
      .centered_on(Point { x: 746.0, y }),
    ray_stagger: 4.2,
  }
}

// Where things stand for a shadow play, with the wall large and facing the audience.
pub fn playhouse(shape: Shape, wall: Wall) -> Layout {
  bench = workbench(shape, wall)
  match shape {
    :wide => Layout {
      ..bench,
      lamp: Point { x: 84.0, y: 350.0 },
      lamp_step: Point { x: 11.0, y: 6.0 },
      panes: [
        edge_on(flat_pane(wall, :near, 80.0), 176.0, 346.0),
        edge_on(flat_pane(wall, :middle, 135.0), 252.0, 342.0),
        edge_on(flat_pane(wall, :far, 200.0), 352.0, 336.0),
      ],
      wall: flat(wall.columns, wall.rows, 680.0, 480.0).centered_on(Point { x: 825.0, y: 316.0 }),
    }
    :tall => Layout {
      ..bench,
      lamp: Point { x: 190.0, y: 670.0 },
      lamp_step: Point { x: 12.0 },
      panes: [
        hung(flat_pane(wall, :near, 39.0), 190.0, 586.0),
        hung(flat_pane(wall, :middle, 65.0), 190.0, 505.0),
        hung(flat_pane(wall, :far, 117.0), 190.0, 372.0),
      ],
      wall: flat(wall.columns, wall.rows, 318.0, 260.0).centered_on(Point { x: 190.0, y: 186.0 }),
    }
    :low => Layout {
      ..bench,
      lamp: Point { x: 84.0, y: 190.0 },
      lamp_step: Point { x: 9.0, y: 5.0 },
      panes: [
        edge_on(flat_pane(wall, :near, 54.0), 166.0, 188.0),
        edge_on(flat_pane(wall, :middle, 90.0), 232.0, 186.0),
        edge_on(flat_pane(wall, :far, 135.0), 316.0, 184.0),
      ],
      wall: flat(wall.columns, wall.rows, 380.0, 250.0).centered_on(Point { x: 608.0, y: 158.0 }),
    }
  }
}

fn edge_on(plane: Plane, x: F64, y: F64) -> Plane {
  Plane { ..plane, across: Point { x: 0.3, y: 0.16 } * plane.down }.centered_on(Point { x, y })
}

// The largest grid of squares that fits in a box.
fn flat(columns: Int, rows: Int, width: F64, height: F64) -> Plane {
  side = min(width / F64(columns), height / F64(rows))
  Plane { origin: Point {}, across: Point { x: side }, down: side, columns, rows }
}

fn flat_pane(wall: Wall, depth: Depth, height: F64) -> Plane {
  flat(wall.pane_columns(depth), wall.pane_rows(depth), 340.0, height)
}

// Squeezes a flat grid's columns, if it's wider than this.
fn narrowed(plane: Plane, width: F64) -> Plane {
  Plane { ..plane, across: Point { x: min(plane.across.x, width / F64(plane.columns)) } }
}

// Moves a flat grid so that the middle of its top edge is here.
fn hung(plane: Plane, x: F64, y: F64) -> Plane {
  Plane { ..plane, origin: Point { x: x - plane.across.x * F64(plane.columns) / 2.0, y } }
}
