// Carries the lamp by hand in a shadow play.
import test_tabs { css, open_tab, wait }
import ./paint/plane { Point }
import ./player { Player, first_picture, open_scene, open_touch_screen }

with test_tabs

test "the play can be paused, and the lamp carried by hand" {
  player = Player { tab: open_tab("/") }
  player.solve_first()
  player.tab.click("Pause")
  wait(4s)
  expect player.read_play() == first_picture

  player.point_at(Point { x: 300.0, y: 300.0 })
  player.tab.pointer_down()
  player.point_at(Point { x: 300.0 + 28.0, y: 300.0 })
  player.tab.pointer_up()
  wait(1s)
  carried = player.read_play()
  expect carried == [".....2..", "2.......", ".......2", "00......", "00..11..", "00..11.."]
  player.tab.click("Play")
  wait(700ms)
  expect player.read_play() != carried
}

test "carrying the lamp down lifts the shadows, and carrying it up drops them" {
  player = Player { tab: open_tab("/") }
  player.solve_first()
  player.tab.click("Pause")
  wait(4s)
  player.point_at(Point { x: 300.0, y: 300.0 })
  player.tab.pointer_down()
  player.point_at(Point { x: 300.0, y: 300.0 + 28.0 })
  wait(1s)
  expect player.read_play()
    == [".....2..", "2000....", ".000...2", ".000.11.", ".....11.", "........"]
  player.point_at(Point { x: 300.0, y: 300.0 - 28.0 })
  wait(1s)
  expect player.read_play()
    == [".....2..", "2.......", ".......2", "........", "........", ".000.11."]
}

fn open_paused_play() -> Player {
  player = open_touch_screen("/")
  player.solve_first()
  player.tab.click("Pause")
  wait(3s)
  player
}

// Slides a finger by this many of the lamp's steps.
fn slide(player: Player, x: F64, y: F64) {
  from = player.pixel(Point { x: 190.0, y: 400.0 })
  to = from + player.pixel(Point { x, y } * 28.0)
  player.tab.finger_down(css("#stage"), from.x, from.y)
  player.tab.finger_move(css("#stage"), to.x, to.y)
  player.tab.finger_up()
  wait(1s)
}

test "a finger can carry the lamp down, until the frogs have left the wall" {
  player = open_paused_play()
  slide(player, 0.0, 6.0)
  expect player.read_play()
    == [".....2..", "2.......", ".......2", "........", "........", "........"]
}

test "in any direction, a finger carries the lamp as far as a mouse does" {
  set_time_limit(2m)
  (x, y) = each((0.0, -2.0), (2.0, 0.0), (-1.0, 2.0))
  player = open_paused_play()
  slide(player, x, y)
  by_finger = player.read_play()

  player.tab.reload()
  player.tab.click("Pause")
  wait(3s)
  player.point_at(Point { x: 190.0, y: 400.0 })
  player.tab.pointer_down()
  player.point_at(Point { x: 190.0, y: 400.0 } + Point { x, y } * 28.0)
  wait(1s)
  expect player.read_play() == by_finger
}

test "the lamp stops after 14 steps, so 14 more bring it back" {
  player = open_scene(1)
  player.solve_first()
  player.tab.click("Pause")
  wait(3s)
  player.tab.focus(css("#stage"))
  for _ in 0..20 { player.tab.press("right") }
  wait(1s)
  expect player.read_play()
    == [".....2..", "2.......", ".......2", "........", "........", "........"]

  for _ in 0..14 { player.tab.press("left") }
  wait(1s)
  expect player.read_play() == first_picture
}
