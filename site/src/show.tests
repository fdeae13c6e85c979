import test_tabs { css, open_blank_tab, open_tab, wait }
import ./player { Player, far, middle, near }

with test_tabs

const solved: List<Text> = [".....2..", "2.......", ".......2", ".000....", ".000.11.", ".000.11."]

test "the last square starts a play, in which the frogs hop and the flies stay still" {
  player = Player { tab: open_tab("/") }
  player.solve_first()
  expect player.status() == "A big frog and a little frog are jumping for flies."
  wait(2500ms)
  expect player.read_play() == solved
  wait(480ms)
  expect player.read_play()
    == [".....2..", "2..000..", "...000.2", "...00011", "......11", "........"]
}

test "the play can be paused, and the lamp carried by hand" {
  player = Player { tab: open_tab("/") }
  player.solve_first()
  player.tab.click("Pause")
  wait(4s)
  expect player.read_play() == solved

  player.point_at(Point { x: 300.0, y: 300.0 })
  player.tab.pointer_down()
  player.point_at(Point { x: 300.0 + 28.0, y: 300.0 })
  player.tab.pointer_up()
  wait(1s)
  carried = player.read_play()
  expect carried == [".....2..", "2.......", ".......2", "00......", "00..11..", "00..11.."]
  player.tab.click("Play")
  wait(700ms)
  expect player.read_play() != carried
}

test "carrying the lamp down lifts the shadows, and carrying it up drops them" {
  player = Player { tab: open_tab("/") }
  player.solve_first()
  player.tab.click("Pause")
  wait(4s)
  player.point_at(Point { x: 300.0, y: 300.0 })
  player.tab.pointer_down()
  player.point_at(Point { x: 300.0, y: 300.0 + 28.0 })
  wait(1s)
  expect player.read_play()
    == [".....2..", "2000....", ".000...2", ".000.11.", ".....11.", "........"]
  player.point_at(Point { x: 300.0, y: 300.0 - 28.0 })
  wait(1s)
  expect player.read_play()
    == [".....2..", "2.......", ".......2", "........", "........", ".000.11."]
}

test "solved panes can't be changed by a stray click, but they can be solved again" {
  player = Player { tab: open_tab("/") }
  player.solve_first()
  player.click(near(1, 1))
  expect player.tab.is_visible("Pause")
  expect player.tab.is_disabled("Solve it again")
  wait(2s)
  player.tab.click("Solve it again")
  expect player.tallies() == ["0 of 1", "0 of 1", "0 of 3"]
  expect player.read_view(:left)[0] == ".....o.."
}

test "a drag that passes through the answer doesn't solve the puzzle" {
  player = Player { tab: open_tab("/") }
  for cell in [near(1, 1), middle(3, 2), far(0, 1), far(7, 2)] { player.click(cell) }
  player.point_at(player.middle_of(far(5, 0)))
  player.tab.pointer_down()
  wait(1s)
  player.point_at(player.middle_of(far(6, 0)))
  player.tab.pointer_up()
  expect player.tallies() == ["1 of 1", "1 of 1", "4 of 3"]
}

test "for someone who asks for less motion, the play waits to be started" {
  player = Player { tab: open_blank_tab() }
  player.tab.set_reduced_motion(true)
  player.tab.visit("/")
  player.solve_first()
  wait(2s)
  expect player.read_play() == solved and player.tab.is_visible("Play")
}
