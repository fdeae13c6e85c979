import test_tabs { BrowserTab, css, open_blank_tab, open_tab, wait }
import ./paint/plane { Point }
import ./player { Player, far, middle, near }

with test_tabs

fn open_phone(address: Str, width: Int = 390, height: Int = 844) -> Player {
  tab = open_blank_tab()
  tab.add_touch_screen()
  tab.resize(width, height, pixel_ratio: 2.0)
  tab.visit(address)
  Player { tab, shape: :tall }
}

fn tap(player: Player, point: Point) {
  pixel = player.pixel(point)
  player.tab.finger_down(css("#stage"), pixel.x, pixel.y)
  player.tab.finger_up()
}

test "the page opens on the first scene" {
  tab = open_tab("/")
  expect tab.texts(css("h1")) == ["Cutouts Near the Lamp"] and tab.is_visible(css("canvas"))
  expect tab.title() == "1. First Steps · Cutouts Near the Lamp"
}

test "a puzzle can be solved on a phone, where a tap on a view only moves the lamp" {
  player = open_phone("/")
  tap(player, player.layout().view_from(:right).middle_of(3, 1))
  expect player.tab.texts(css(".lamp[aria-pressed=true]")) == ["Right lamp"]
  expect player.tab.is_disabled("Undo")
  expect player.read_wall(player.layout().wall)[0] == ".....o??"

  for cell in [near(1, 1), middle(3, 2), far(5, 0), far(0, 1), far(7, 2)] {
    tap(player, player.middle_of(cell))
  }

  expect player.tab.is_visible("Next")
}

test "everything fits on a phone, and the canvas has a pixel for each of the screen's" {
  player = open_phone(each("/?play=10", "/?play=workshop-large"))
  tab = player.tab
  expect not tab.overflows_horizontally(css("html"))
  stage = tab.bounding_box(css("#stage"))
  expect not stage.overlaps(tab.bounding_box(css("footer")))
  expect ((tab.attribute(css("#stage"), "width") else "").to_float() else 0.0).is_near(
    stage.width * 2.0,
    2.0,
  )
}

fn expect_in_window(tab: BrowserTab, selector: Str, width: Int, height: Int) {
  for box in tab.bounding_boxes(css(selector)) {
    expect box.x >= 0.0 and box.x + box.width <= F64(width)
    expect box.y >= 0.0 and box.y + box.height <= F64(height)
  }
}

test "on a phone's side, a hint's rays and its words are in the window together" {
  tab = open_phone("/?play=10", 844, 390).tab
  tab.tap("Hint")
  expect tab.count(css(".tally")) == 3 and tab.is_visible("Do it")
  for selector in [".tally", "#stage", ".hint", ".hint-button", "html"] {
    expect_in_window(tab, selector, 844, 390)
  }
}

test "the stage is drawn again when the window turns" {
  tab = open_tab("/")
  tab.resize(600, 900)
  wait(100ms)
  expect Player { tab, shape: :tall }.read_view(:left)[0] == ".....o.."
}

test "the page stands up to being used at random" {
  set_time_limit(2m)
  tab = open_tab(each("/", "/?play=workshop-small"))
  tab.run_random_steps(60)
  expect tab.is_visible(css("canvas"))
}

fn open_paused_play() -> Player {
  player = open_phone("/")
  player.solve_first()
  player.tab.click("Pause")
  wait(3s)
  player
}

// Slides a finger by this many of the lamp's steps.
fn slide(player: Player, x: F64, y: F64) {
  from = player.pixel(Point { x: 190.0, y: 400.0 })
  to = from + player.pixel(Point { x, y } * 28.0)
  player.tab.finger_down(css("#stage"), from.x, from.y)
  player.tab.finger_move(css("#stage"), to.x, to.y)
  player.tab.finger_up()
  wait(1s)
}

test "a finger can carry the lamp down, until the frogs have left the wall" {
  player = open_paused_play()
  slide(player, 0.0, 6.0)
  expect player.read_play()
    == [".....#..", "#.......", ".......#", "........", "........", "........"]
}

test "in any direction, a finger carries the lamp as far as a mouse does" {
  set_time_limit(2m)
  (x, y) = each((0.0, -2.0), (2.0, 0.0), (-1.0, 2.0))
  player = open_paused_play()
  slide(player, x, y)
  by_finger = player.read_play()

  player.tab.reload()
  player.tab.click("Pause")
  wait(3s)
  player.point_at(Point { x: 190.0, y: 400.0 })
  player.tab.pointer_down()
  player.point_at(Point { x: 190.0, y: 400.0 } + Point { x, y } * 28.0)
  wait(1s)
  expect player.read_play() == by_finger
}
