// Helpers with which a page test plays as a person would, and reads the canvas back.
import test_tabs { BrowserTab, css, role }
import ./paint/layout { Layout, Shape, playhouse, workbench }
import ./paint/plane { Plane, Point }
import ./rules/optics { Cell, Depth, Lamp, Wall }

pub data Player { tab: BrowserTab, wall: Wall = :small, shape: Shape = :wide }

pub fn near(column: Int, row: Int) -> Cell { Cell { depth: :near, column, row } }
pub fn middle(column: Int, row: Int) -> Cell { Cell { depth: :middle, column, row } }
pub fn far(column: Int, row: Int) -> Cell { Cell { depth: :far, column, row } }

pub fn Player.layout(self) -> Layout { workbench(@shape, @wall) }

// Converts a point of the stage to pixels of the canvas.
pub fn Player.pixel(self, point: Point) -> Point {
  point * (@tab.bounding_box(css("#stage")).width / @shape.width)
}

pub fn Player.middle_of(self, cell: Cell) -> Point {
  @layout().pane(cell.depth).middle_of(cell.column, cell.row)
}

pub fn Player.point_at(self, point: Point) {
  pixel = @pixel(point)
  @tab.point_at(css("#stage"), pixel.x, pixel.y)
}

pub fn Player.click_at(self, point: Point) {
  @point_at(point)
  @tab.pointer_down()
  @tab.pointer_up()
}

pub fn Player.click(self, cell: Cell) { @click_at(@middle_of(cell)) }

pub fn Player.tallies(self) -> List<Text> { @tab.texts(css(".tally b")) }
pub fn Player.status(self) -> Text { @tab.texts(css(".words [role=status]")).join("") }

// The color at a point of the stage, as in "#ffd98a".
pub fn Player.color_at(self, point: Point) -> Text {
  pixel = @pixel(point)
  color = @tab.color_at(css("#stage"), pixel.x, pixel.y)
  "#{color.r.hex(2)}{color.g.hex(2)}{color.b.hex(2)}"
}

// Reads a wall from the canvas. A spot is . if it's lit, ! if it's lit but the player shades it,
// o if it's dark, # if it's dark and the player shades it, and ? if it's covered.
pub fn Player.read_wall(self, plane: Plane) -> List<Text> {
  scale = @pixel(Point { x: 1.0 }).x
  List.filled_by(
    plane.rows,
    row => List
      .filled_by(plane.columns, column => {
        edge = plane.at(F64(column) + 0.5, F64(row) + 0.2) * scale
        color = @tab.color_at(css("#stage"), edge.x, edge.y)
        if color.r > 200 {
          if color.g > 150 { "." } else { "!" }
        } else if color.r > 40 {
          "?"
        } else {
          center = plane.middle_of(column, row) * scale
          if @tab.color_at(css("#stage"), center.x, center.y).b > 200 { "o" } else { "#" }
        }
      })
      .join(""),
  )
}

pub fn Player.read_view(self, lamp: Lamp) -> List<Text> { @read_wall(@layout().view_from(lamp)) }

// Solves the first puzzle.
pub fn Player.solve_first(self) {
  for cell in [near(1, 1), middle(3, 2), far(5, 0), far(0, 1), far(7, 2)] { @click(cell) }
}

// Reads the wall of a shadow play, with a # for each cell that's in shadow.
pub fn Player.read_play(self) -> List<Text> {
  plane = playhouse(@shape, @wall).wall
  scale = @pixel(Point { x: 1.0 }).x
  List.filled_by(
    plane.rows,
    row => List
      .filled_by(plane.columns, column => {
        pixel = plane.middle_of(column, row) * scale
        if @tab.color_at(css("#stage"), pixel.x, pixel.y).g < 40 { "#" } else { "." }
      })
      .join(""),
  )
}
