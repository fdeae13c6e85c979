test "every grid is on the stage, and none overlaps another" {
  shape = each(Shape.wide, Shape.tall, Shape.low)
  for wall in Wall.all {
    layout = workbench(shape, wall)
    planes = layout.views + layout.panes + [layout.wall]
    for plane in planes {
      for corner in plane.outline(border: 4.0) {
        expect 0.0 < corner.x < shape.width and 0.0 < corner.y < shape.height
        expect planes.all(other => other.locate(corner) is none)
      }
    }
  }
}

test "wherever the pointer is, a cell that it finds is on this wall's panes" {
  shape = each(Shape.wide, Shape.tall, Shape.low)
  for wall in Wall.all {
    layout = workbench(shape, wall)
    var found = Set<Cell>()

    // A drag can leave the stage, so this goes past its edges.
    for x in -40..1280 by 4 {
      for y in -40..780 by 4 {
        target = layout.target_at(Point { x: F64(x), y: F64(y) }, :center)
        if target is some(:cell(cell)) { found.add(cell) }
      }
    }

    expect found == Set.of(wall.cells())
  }
}
