import sim { always }
import test_tabs { css, open_tab, wait }
import ./player { Player }
import ./rules/examples { far, middle, near, scene }

with test_tabs

test "the first puzzle shows its three views, and the bench's wall follows the lamp" {
  player = Player { tab: open_tab("/") }
  left = player.read_view(:left)
  expect left == [".....o..", "o.......", "..??...o", "..??oo..", "...ooooo", "...ooooo"]
  expect player.read_view(:right)
    == [".....o??", "o.....??", "..??...o", "oo??....", "??..????", "??..????"]
  expect player.read_wall(player.layout().wall)
    == [".....o..", "o.......", "????..??", "????..??", ".ooo.oo.", ".ooo.oo."]
  expect player.tallies() == ["0 of 1", "0 of 1", "0 of 3"]
  expect player.status() == "32 dark spots need a shadow."

  player.tab.click("Left lamp")
  expect player.read_wall(player.layout().wall) == left
}

test "a square casts its shadow in every view, and a wrong one shows red" {
  player = Player { tab: open_tab("/") }
  player.click(near(2, 2))

  // The pointer's highlight would tint the paper.
  player.tab.hover("Undo")
  expect player.color_at(player.middle_of(near(2, 2))) == "#ff8fb1"
  expect player.read_view(:left)[3..] == ["..??##..", "...###oo", "...###oo"]
  expect player.read_view(:right)[3] == "##??...."

  // The shadow also darkens the covered spots that it falls on.
  left = player.layout().view_from(:left)
  expect [2.375, 3.375].map(x => player.color_at(left.at(x, 3.375))) == ["#5d5470", "#3a3349"]
  expect player.tab.texts(css(".tally.met")) == ["Near 1 of 1"]
  expect player.status() == "16 dark spots need a shadow."

  player.click(middle(4, 1))
  expect player.read_view(:center)[..2] == [".....#!.", "o....!!."]
  expect player.tallies() == ["1 of 1", "1 of 1", "0 of 3"]
  expect player.status() == "Your paper shades 10 spots that should be lit."

  player.click(middle(4, 1))
  expect player.tallies() == ["1 of 1", "0 of 1", "0 of 3"]
}

test "an unsolved puzzle's dark spots are all one black, whichever pane shades them" {
  set_time_limit(2m)
  player = Player { tab: open_tab("/") }
  for cell in [near(2, 2), middle(4, 3), far(6, 1)] { player.click(cell) }
  player.tab.hover(css("h1"))
  expect player.read_wall(player.layout().wall)
    == [".....#..", "o.......", "????..??", "????..??", ".###.##.", ".###.##."]

  // This reads beside the dot, so it also takes in the spots that are still waiting for a shadow.
  for spot in scene(1).clues.dark {
    (x, y) = (F64(spot.column) + 0.5, F64(spot.row) + 0.2)
    expect player.color_at(player.layout().view_from(spot.lamp).at(x, y)) == "#0a0710"
    if spot.lamp == :center {
      expect player.color_at(player.layout().wall.at(x, y)) == "#0a0710"
    }
  }
}

test "going from a play to an unsolved puzzle shows its shades in no frame" {
  player = Player { tab: open_tab("/") }
  player.solve_first()
  player.tab.click("Pause")
  wait(3s)

  // In a play, this place is behind a far square of the second scene, and of none of the first.
  pixel = player.pixel(player.on_play_wall(1, 3))
  play = player.channels_at(pixel)
  workbench = Player { tab: open_tab("/?play=2", browser: "other") }.channels_at(pixel)
  always(
    () => [play, workbench].has(player.channels_at(pixel)),
    () => {
      player.tab.click("Next")
      wait(100ms)
    },
  )

  expect player.channels_at(pixel) == workbench and workbench != play
}

test "the stage is drawn again when the window turns" {
  tab = open_tab("/")
  tab.resize(600, 900)
  wait(100ms)
  expect Player { tab, shape: :tall }.read_view(:left)[0] == ".....o.."
}
