import ../rules/optics { Wall }
import ./layout { Shape, workbench }

// The tests' own idea of how far a ray is drawn, which is kept apart from the code's.
pub fn to_far_pane(ray: Ray) -> List<Point> { [ray.lamp, ray.near, ray.middle, ray.far] }
pub fn to_wall(ray: Ray) -> List<Point> { to_far_pane(ray) + [ray.wall] }

pub fn expect_own_cells(ray: Ray, layout: Layout) {
  expect ray.lamp == layout.lamp_at(Point { x: F64(ray.spot.lamp.x) })
  expect layout.wall.locate(ray.wall) == some((ray.spot.column, ray.spot.row))
  for (depth, point) in [(Depth.near, ray.near), (Depth.middle, ray.middle), (Depth.far, ray.far)] {
    cell = ray.spot.crossing(depth)
    expect layout.pane(depth).locate(point) == some((cell.column, cell.row))
  }
}

test "a ray is drawn through the cells that it really crosses" {
  shape = each(Shape.wide, Shape.tall, Shape.low)
  for wall in Wall.all {
    layout = workbench(shape, wall)
    for spot in wall.spots() {
      ray = Ray(layout, spot, "white")
      expect ray.spot == spot
      expect_own_cells(ray, layout)
      for lamp in Lamp.all {
        expect ray.path(lamp) == if lamp == spot.lamp { to_wall(ray) } else { to_far_pane(ray) }
      }
    }
  }
}
