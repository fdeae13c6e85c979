import test_tabs { css, open_blank_tab, open_tab, wait }
import ./paint/layout { Shape, playhouse }
import ./player { Player, contrast, first_picture }
import ./rules/examples { far, first_answer_without, near }
import ./rules/scenes { scenes }

with test_tabs

test "the last square starts a play, in which the frogs hop and the flies stay still" {
  player = Player { tab: open_tab("/") }
  player.solve_first()
  expect player.status() == "A big frog and a little frog are jumping for flies."
  wait(2500ms)
  expect player.read_play() == first_picture
  wait(480ms)
  expect player.read_play()
    == [".....2..", "2..000..", "...000.2", "...00011", "......11", "........"]
}

test "solved panes can't be changed by a stray click, but they can be solved again" {
  player = Player { tab: open_tab("/") }
  player.solve_first()
  player.click(near(2, 2))
  expect player.tab.is_visible("Pause")
  expect player.tab.is_disabled("Solve it again")
  wait(2s)
  player.tab.click("Solve it again")
  expect player.tallies() == ["0 of 1", "0 of 1", "0 of 3"]
  expect player.read_view(:left)[0] == ".....o.."
}

test "a drag that passes through the answer doesn't solve the puzzle" {
  player = Player { tab: open_tab("/") }
  for cell in first_answer_without(far(6, 1)) { player.click(cell) }
  player.point_at(player.middle_of(far(6, 1)))
  player.tab.pointer_down()
  wait(1s)
  player.point_at(player.middle_of(far(7, 1)))
  player.tab.pointer_up()
  expect player.tallies() == ["1 of 1", "1 of 1", "4 of 3"]
}

test "for someone who asks for less motion, the play waits to be started" {
  player = Player { tab: open_blank_tab() }
  player.tab.set_reduced_motion(true)
  player.tab.visit("/")
  player.solve_first()
  wait(2s)
  expect player.read_play() == first_picture and player.tab.is_visible("Play")
}

fn open_paused_viaduct(width: Int, height: Int, pixel_ratio: F64) -> Player {
  player = Player { tab: open_blank_tab(), wall: :large, shape: Shape.for_window(width, height) }
  player.tab.resize(width, height, pixel_ratio: pixel_ratio)
  player.save_panes(:scene(9), scenes[8].panes)
  player.tab.visit("/?play=9")
  player.tab.click("Pause")
  wait(3s)
  player
}

test "the cloud, the train and the viaduct each have their own shade" {
  expect open_paused_viaduct(1280, 800, 1.0).read_play(gel: :dusk) == [
    ".000..........",
    ".000..........",
    ".000...11..11.",
    ".......11..11.",
    ".1111..111111.",
    ".1111..111111.",
    "22222222222222",
    ".2...2..2...2.",
    ".2...2..2...2.",
  ]
}

// The colors of five pixels in a line, whose middle is at this place on the play's wall.
fn colors_across(player: Player, column: F64, row: F64, step: Point) -> List<List<F64>> {
  center = player.pixel(playhouse(player.shape, player.wall).wall.at(column, row))
  [-2.0, -1.0, 0.0, 1.0, 2.0].map(i => player.channels_at(center + step * i))
}

fn line_strength(colors: [List<F64>]) -> F64 {
  var strength = 0.0
  for color in colors { strength = max(strength, contrast(color, colors[0])) }
  strength
}

test "a figure has no seams, and no light leaks between two shades, at any size" {
  set_time_limit(3m)
  (width, height, ratio) =
    each((1280, 800, 1.0), (1111, 700, 1.25), (360, 740, 2.0), (844, 390, 1.0))
  player = open_paused_viaduct(width, height, ratio)
  (across, down) = (Point { x: 1.0 / ratio }, Point { y: 1.0 / ratio })

  // The grid shows on the lit wall, and any line in the viaduct is fainter.
  grid = line_strength(colors_across(player, 4.0, 7.5, across))
  expect grid > 6.0
  for column in 1..14 {
    expect line_strength(colors_across(player, F64(column), 6.5, across)) <= grid
  }

  expect line_strength(colors_across(player, 1.5, 7.0, down)) <= grid
  expect line_strength(colors_across(player, 2.0, 1.5, across)) == 0.0
  expect line_strength(colors_across(player, 2.5, 2.0, down)) == 0.0

  // Where the train stands on the viaduct, the red stays between theirs, but for the grid.
  reds = colors_across(player, 2.5, 6.0, down).map(color => color[0])
  expect reds.all(red => reds[0] - grid / 2.0 <= red <= reds[4] + 3.0)
}

test "a cell fades straight from one shade to the next, and one that keeps its shade stays still" {
  player = Player { tab: open_tab("/") }
  player.solve_first()
  player.tab.click("Pause")
  wait(3s)
  player.tab.press_in(css("#stage"), "left")
  wait(1s)
  expect player.read_play()[4] == "...00011"

  // The next step takes one cell from near to lit, one from middle to near, and leaves one near.
  player.tab.press("left")
  wait(100ms)
  seen = [4, 7, 6].map(column => player.channels_at(player.pixel(player.on_play_wall(column, 5))))
  (black, lit) = (player.play_color(:meadow, 4, 5, 0.0), player.play_color(:meadow, 4, 5, 1.0))
  share = (seen[0][1] - black[1]) / (lit[1] - black[1])
  expect 0.2 < share < 0.8
  expect contrast(seen[1], player.play_color(:meadow, 7, 5, 0.25 * (1.0 - share))) <= 3.0
  expect seen[2] == black
}
