import test_tabs { css, open_tab }
import ./paint/layout { Shape }
import ./player { Player, open_scene }
import ./rules/examples { far, middle, near, spot_at }
import ./rules/optics { Cell, Wall }

with test_tabs

fn is_ruled_out(player: Player, cell: Cell) -> Bool {
  pixel = player.pixel(player.middle_of(cell))
  player.tab.color_at(css("#stage"), pixel.x, pixel.y).r > 150
}

test "a quick drag fills every cell on its way, and is undone as one move" {
  player = Player { tab: open_tab("/") }
  player.point_at(player.middle_of(far(1, 3)))
  player.tab.pointer_down()
  player.point_at(player.middle_of(far(7, 3)))
  player.tab.pointer_up()
  expect player.tallies()[2] == "7 of 3"
  expect player.tab.texts(css(".tally.over")) == ["Far 7 of 3"]
  player.tab.click("Undo")
  expect player.tallies()[2] == "0 of 3" and player.tab.is_disabled("Undo")
  player.tab.click("Redo")
  expect player.tallies()[2] == "7 of 3"
  player.tab.click("Clear the panes")
  expect player.tallies()[2] == "0 of 3"
  player.tab.click("Undo")
  expect player.tallies()[2] == "7 of 3"
}

test "a cell is ruled out by the right button, or by the other tool" {
  player = Player { tab: open_tab("/") }
  player.point_at(player.middle_of(near(1, 1)))
  player.tab.right_click(css("#stage"))
  player.tab.click("Rule out")
  player.click(near(3, 1))
  expect [1, 2, 3].map(column => is_ruled_out(player, near(column, 1))) == [true, false, true]
  expect player.tallies() == ["0 of 1", "0 of 1", "0 of 3"]
}

test "a click on a lit spot clears its whole ray, and a click on a dark one does nothing" {
  player = Player { tab: open_tab("/") }
  player.click_at(player.in_view(spot_at(:right, 6, 1)))
  expect player.tab.is_disabled("Undo")
  player.click_at(player.in_view(spot_at(:right, 4, 2)))
  player.tab.hover("Undo")
  expect Wall.small.cells().filter(cell => is_ruled_out(player, cell))
    == [near(3, 1), middle(3, 1), far(4, 2)]
}

test "the lamp can be dragged along its rail" {
  player = Player { tab: open_tab("/") }
  player.point_at(player.layout().lamp)
  player.tab.pointer_down()
  player.point_at(player.middle_of(near(1, 1)))
  player.tab.pointer_up()
  expect player.tab.texts(css(".lamp[aria-pressed=true]")) == ["Right lamp"]
  expect player.tallies()[0] == "0 of 1"
}

test "a touch that's interrupted leaves no paper, and a second finger is ignored" {
  player = Player { tab: open_tab("/") }
  (first, second) =
    (player.pixel(player.middle_of(far(2, 2))), player.pixel(player.middle_of(near(2, 2))))
  player.tab.finger_down(css("#stage"), first.x, first.y)
  player.tab.finger_down(css("#stage"), second.x, second.y, finger: 2)
  expect player.tallies() == ["0 of 1", "0 of 1", "1 of 3"]
  player.tab.cancel_touch()
  expect player.tallies() == ["0 of 1", "0 of 1", "0 of 3"] and player.tab.is_disabled("Undo")

  player.tab.finger_down(css("#stage"), second.x, second.y)
  player.tab.finger_up()
  expect player.tallies() == ["1 of 1", "0 of 1", "0 of 3"]
}

test "a click that puts a long hint away places one square, though the hand shakes" {
  player = open_scene(11)
  player.tab.resize(900, 600)
  for _ in 0..3 { player.tab.click(css(".hint-button")) }
  expect player.tallies() == ["1 of 1", "0 of 10", "0 of 9"]

  // The pointer moves by one pixel in the window, wherever the stage is by then.
  point = player.layout().pane(:middle).at(4.5, 3.2)
  (pixel, before) = (player.pixel(point), player.tab.bounding_box(css("#stage")))
  player.point_at(point)
  player.tab.pointer_down()
  after = player.tab.bounding_box(css("#stage"))
  player.tab.point_at(
    css("#stage"),
    pixel.x + before.x - after.x + 1.0,
    pixel.y + before.y - after.y,
  )
  player.tab.pointer_up()
  expect player.tallies() == ["1 of 1", "1 of 10", "0 of 9"]
}

test "the stage stays where it is for as long as it's pressed, whatever the words under it say" {
  set_time_limit(2m)
  (width, height) = each((320, 800), (390, 844), (820, 1180), (810, 560), (900, 600), (568, 320))
  shape = Shape.for_window(width, height)
  player = Player { tab: open_tab("/?play=11"), wall: :large, shape }
  player.tab.resize(width, height)

  // The presses come after the opening words, a short hint and a long one.
  for (row, presses) in [(1, 0), (2, 1), (3, 3)] {
    for _ in 0..presses { player.tab.click(css(".hint-button")) }
    player.point_at(player.middle_of(far(3, row)))
    stage = player.tab.bounding_box(css("#stage"))
    player.tab.pointer_down()
    expect player.tab.bounding_box(css("#stage")) == stage
    for point in [player.layout().wall.center(), player.layout().lamp] {
      player.point_at(point)
      expect player.tab.bounding_box(css("#stage")) == stage
    }

    player.tab.pointer_up()
    player.tab.click("Undo")
  }
}

test "a covered spot says that it could be either, and pressing it does nothing" {
  player = open_scene(1)
  spot = player.in_view(spot_at(:left, 3, 3))
  player.point_at(spot)
  expect player.tab.texts(css("#pointed"))
    == ["Left lamp, column 3, row 3: covered, so it could be either."]
  player.click_at(spot)
  expect player.tab.is_disabled("Undo") and player.tab.is_disabled("Clear the panes")
}
