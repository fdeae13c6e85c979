// Helpers with which a page test plays as a person would, and reads the canvas back.
import json
import test_tabs { BrowserTab, css, open_blank_tab, open_tab }
import ./paint/drawn_ray { Ray }
import ./paint/layout { Layout, Shape, playhouse, workbench }
import ./paint/plane { Plane, Point }
import ./rules/examples { first_answer }
import ./rules/optics { Cell, Lamp, Spot, Wall }
import ./rules/panes { Panes }
import ./rules/place { Place }
import ./rules/record { Record }
import ./rules/scenes { Gel, scenes }

// The colors of a dark ray and a lit one.
pub const blue = "#6ec1ff"
pub const gold = "#ffae2e"

// A hint's ring settles at this radius, in cells.
pub const ring_radius = 0.8

pub data Player { tab: BrowserTab, wall: Wall = :small, shape: Shape = :wide }

pub fn open_scene(number: Int) -> Player {
  Player { tab: open_tab("/?play={number}"), wall: scenes[number - 1].wall }
}

pub fn open_workshop() -> Player { Player { tab: open_tab("/?play=workshop-small") } }

// The window is an upright phone's, unless it's given another size.
pub fn open_touch_screen(
  address: Str,
  width: Int = 390,
  height: Int = 844,
  wall: Wall = :small,
) -> Player {
  tab = open_blank_tab()
  tab.add_touch_screen()
  tab.resize(width, height, pixel_ratio: 2.0)
  tab.visit(address)
  Player { tab, wall, shape: Shape.for_window(width, height) }
}

pub fn Player.layout(self) -> Layout { workbench(@shape, @wall) }

// Converts a point of the stage to pixels of the canvas.
pub fn Player.pixel(self, point: Point) -> Point {
  point * (@tab.bounding_box(css("#stage")).width / @shape.width)
}

pub fn Player.middle_of(self, cell: Cell) -> Point {
  @layout().pane(cell.depth).middle_of(cell.column, cell.row)
}

// Where a spot's ray runs, unless it has moved into a lane.
pub fn Player.ray_to(self, spot: Spot) -> Ray { Ray(@layout(), spot, "") }

pub fn Player.in_view(self, spot: Spot) -> Point {
  @layout().view_from(spot.lamp).middle_of(spot.column, spot.row)
}

// Columns and rows count from 1, as in rules/examples.tests.
pub fn middle_on(plane: Plane, column: Int, row: Int) -> Point {
  plane.middle_of(column - 1, row - 1)
}

pub fn Player.on_wall(self, column: Int, row: Int) -> Point {
  middle_on(@layout().wall, column, row)
}

pub fn Player.on_play_wall(self, column: Int, row: Int) -> Point {
  middle_on(playhouse(@shape, @wall).wall, column, row)
}

pub fn Player.point_at(self, point: Point) {
  pixel = @pixel(point)
  @tab.point_at(css("#stage"), pixel.x, pixel.y)
}

pub fn Player.click_at(self, point: Point) {
  @point_at(point)
  @tab.pointer_down()
  @tab.pointer_up()
}

pub fn Player.click(self, cell: Cell) { @click_at(@middle_of(cell)) }

pub fn Player.tap_at(self, point: Point) {
  pixel = @pixel(point)
  @tab.finger_down(css("#stage"), pixel.x, pixel.y)
  @tab.finger_up()
}

pub fn Player.tap(self, cell: Cell) { @tap_at(@middle_of(cell)) }

pub fn Player.saved_record(self) -> Record {
  json.decode<Record>(@tab.stored(:local, "record") else "\{}")
}

pub fn Player.saved_panes(self, place: Place) -> Panes {
  @saved_record().board(place, place.staging().wall)
}

// These save as another tab would. This one may miss the news.
pub fn Player.save_record(self, record: Record, is_heard: Bool = true) {
  @tab.store(:local, "record", json.encode(record), is_heard: is_heard)
}

pub fn Player.save_panes(self, place: Place, panes: Panes, is_heard: Bool = true) {
  var record = @saved_record()
  record.keep_board(place, place.staging().wall, panes)
  @save_record(record, is_heard: is_heard)
}

pub fn Player.tallies(self) -> List<Text> { @tab.texts(css(".tally b")) }
pub fn Player.status(self) -> Text { @tab.texts(css(".words [role=status]")).join("") }

// The color at a point of the stage, as in "#ffd98a".
pub fn Player.color_at(self, point: Point) -> Text { @colors_at([point])[0] }

pub fn Player.colors_at(self, points: [Point]) -> List<Text> {
  scale = @pixel(Point { x: 1.0 }).x
  points.map(point => {
    color = @tab.color_at(css("#stage"), point.x * scale, point.y * scale)
    "#{color.r.hex(2)}{color.g.hex(2)}{color.b.hex(2)}"
  })
}

// Reads a wall from the canvas. A spot is . if it's lit, ! if it's lit but the player shades it,
// o if it's dark, # if it's dark and the player shades it, and ? if it's covered.
pub fn Player.read_wall(self, plane: Plane) -> List<Text> {
  scale = @pixel(Point { x: 1.0 }).x
  List.filled_by(
    plane.rows,
    row => List
      .filled_by(plane.columns, column => {
        edge = plane.at(F64(column) + 0.5, F64(row) + 0.2) * scale
        color = @tab.color_at(css("#stage"), edge.x, edge.y)
        if color.r > 200 {
          if color.g > 150 { "." } else { "!" }
        } else if color.r > 40 {
          "?"
        } else {
          center = plane.middle_of(column, row) * scale
          if @tab.color_at(css("#stage"), center.x, center.y).b > 200 { "o" } else { "#" }
        }
      })
      .join(""),
  )
}

pub fn Player.read_view(self, lamp: Lamp) -> List<Text> { @read_wall(@layout().view_from(lamp)) }

// Solves the first puzzle.
pub fn Player.solve_first(self) {
  for cell in first_answer { @click(cell) }
}

// The red, green and blue at a pixel of the canvas.
pub fn Player.channels_at(self, pixel: Point) -> List<F64> {
  color = @tab.color_at(css("#stage"), pixel.x, pixel.y)
  [F64(color.r), F64(color.g), F64(color.b)]
}

fn channels(color: Str) -> List<F64> {
  [1, 3, 5].map(at => F64(color[at..at + 2].parse_digits(16) else panic("not a color")))
}

fn blend(from: [F64], to: [F64], share: F64) -> List<F64> {
  List.filled_by(3, i => from[i] + (to[i] - from[i]) * share)
}

// The color of the middle of a cell in a play, if it gets this share of its light. When it's lit,
// it has the gel's color for its row, and a glow that fades from the wall's center to its sides.
pub fn Player.play_color(self, gel: Gel, column: Int, row: Int, light: F64) -> List<F64> {
  (x, y) = (F64(column) - 0.5, F64(row) - 0.5)
  (width, height) = (F64(@wall.columns), F64(@wall.rows))
  tint = blend(channels(gel.top), channels(gel.foot), y / height)
  glow = 0.55 * max(1.0 - (x - width / 2.0).hypot(y - height / 2.0) / (width / 2.0), 0.0)
  blend(channels("#0a0710"), blend(tint, channels("#fffceb"), glow), light)
}

// The largest difference between two colors, in any one channel.
pub fn contrast(color: [F64], other: [F64]) -> F64 {
  max((color[0] - other[0]).abs(), max((color[1] - other[1]).abs(), (color[2] - other[2]).abs()))
}

// Reads the wall of a shadow play, to within 3 in 255. A cell is . if it's lit, and otherwise has a
// digit that says how many quarters of its light it gets. It's ? if it has any other color.
pub fn Player.read_play(self, gel: Gel = :meadow) -> List<Text> {
  plane = playhouse(@shape, @wall).wall
  scale = @pixel(Point { x: 1.0 }).x
  shades: List<(Text, F64)> = [("0", 0.0), ("1", 0.25), ("2", 0.5), (".", 1.0)]
  List.filled_by(
    plane.rows,
    row => List
      .filled_by(plane.columns, column => {
        seen = @channels_at(plane.middle_of(column, row) * scale)
        shade = shades.first_where(
          it => contrast(seen, @play_color(gel, column + 1, row + 1, it.1)) <= 3.0
        )
        shade?.0 else "?"
      })
      .join(""),
  )
}

// The wall as the first play begins, in the letters of `read_play`.
pub const first_picture: List<Text> = [
  ".....2..", "2.......", ".......2", ".000....", ".000.11.", ".000.11.",
]
