import test_tabs { css, open_tab, role, wait }
import ./player { Player, open_scene, open_workshop }
import ./rules/examples { far }

with test_tabs

fn press_all(player: Player, keys: Str) {
  for key in keys.words() { player.tab.press(key) }
}

test "the first puzzle can be solved with keys alone" {
  player = Player { tab: open_tab("/") }
  player.tab.focus(css("#stage"))
  press_all(player, "down x down right space")
  expect player.tab.texts(css("#pointed")) == ["Near pane, column 2, row 2: paper."]
  press_all(player, "right right right right right right down enter")
  press_all(player, "right right up space up right right right right right space")
  expect player.tallies() == ["1 of 1", "1 of 1", "2 of 3"]
  press_all(player, "down down right right space")
  expect player.tab.is_visible("Pause")

  // Nothing that changes the panes works during the play, and an arrow takes the lamp.
  press_all(player, "space ctrl+z h")
  wait(3s)
  press_all(player, "left")
  expect player.tab.is_visible("Play")
}

test "the shortcuts that the help lists do what it says" {
  player = Player { tab: open_tab("/") }
  press_all(player, "3")
  expect player.tab.texts(css(".lamp[aria-pressed=true]")) == ["Right lamp"]
  press_all(player, "h escape h")
  expect player.tab.is_visible("Do it") and player.tallies()[0] == "0 of 1"
  press_all(player, "h")
  expect player.tallies()[0] == "1 of 1"
  press_all(player, "ctrl+z")
  expect player.tallies()[0] == "0 of 1"
  press_all(player, "ctrl+shift+z")
  expect player.tallies()[0] == "1 of 1"
}

test "Undo in the middle of a drag takes back that drag, and ends it" {
  player = Player { tab: open_tab("/") }
  player.click(far(1, 1))
  player.point_at(player.middle_of(far(1, 4)))
  player.tab.pointer_down()
  press_all(player, "ctrl+z")
  player.point_at(player.middle_of(far(5, 4)))
  player.tab.pointer_up()
  expect player.tallies()[2] == "1 of 3"
}

test "keys don't reach the puzzle while the help is open" {
  player = Player { tab: open_tab("/") }
  player.tab.click("How to play")
  press_all(player, "h h")
  expect player.tab.is_visible(role(:dialog))
  press_all(player, "escape")
  expect player.tab.count(role(:dialog)) == 0 and player.status() == "32 dark spots need a shadow."
}

fn hold(player: Player, key: Str) {
  player.tab.key_down(key)
  for _ in 0..3 { player.tab.key_repeat(key) }
  player.tab.key_up(key)
}

test "holding H down shows one hint, and doesn't give the puzzle away" {
  player = Player { tab: open_tab("/") }
  hold(player, "h")
  expect player.tab.count(css(".hint")) == 1
  expect player.tallies() == ["0 of 1", "0 of 1", "0 of 3"]
}

// Only the arrows, Undo and Redo are meant to repeat.
test "holding any other key does just what pressing it does" {
  set_time_limit(2m)
  key = each("1", "2", "3", "h", "a", "escape", "space", "enter", "x")
  screens = [false, true].map(is_held => {
    player = Player { tab: open_tab("/?play=1", browser: "{is_held}") }
    player.tab.press_in(css("#stage"), "down")
    if is_held { hold(player, key) } else { player.tab.press(key) }
    player.tab.screen()
  })

  expect screens[0] == screens[1]
}

fn cursor_of(player: Player) -> Text { player.tab.texts(css("#pointed")).join("") }

fn open_at_far_cell() -> Player {
  player = open_scene(1)
  player.tab.focus(css("#stage"))
  press_all(player, "right " + "right ".repeat(15) + "down down down")
  expect cursor_of(player) == "Far pane, column 7, row 4: empty."
  player
}

test "after a hint, taken or not, the next arrow goes on from where the cursor was" {
  player = open_at_far_cell()
  press_all(player, "h escape right")
  expect cursor_of(player) == "Far pane, column 8, row 4: empty."
  press_all(player, "h h left")
  expect player.tallies() == ["1 of 1", "0 of 1", "0 of 3"]
  expect cursor_of(player).starts_with("Far pane, column 7, row 4:")
}

test "no kind of help changes where the next arrow goes, from a pane or from the wall" {
  set_time_limit(2m)
  help = each("h", "h escape h", "h h h h", "h h ctrl+z", "a h", "a h h", "h 3")
  player = open_at_far_cell()
  press_all(player, "{help} escape up")
  expect cursor_of(player).starts_with("Far pane, column 7, row 3:")
  press_all(player, "right right right {help} escape down")
  expect cursor_of(player).contains("lamp, column 2, row 4:")
}

test "Space, Enter, X and A do nothing while a hint has hidden the cursor" {
  player = open_at_far_cell()
  press_all(player, "h escape")
  before = player.tab.screen()
  for key in ["space", "enter", "x", "a"] {
    player.tab.press(key)
    expect player.tab.screen() == before and player.tab.is_disabled("Undo")
  }
}

test "a hidden cursor waits while the mouse leaves the stage, but not for another puzzle" {
  player = open_scene(1)
  player.point_at(player.middle_of(far(7, 4)))
  player.tab.press_in(css("#stage"), "h")
  player.tab.hover(css("h1"))
  press_all(player, "escape right")
  expect cursor_of(player) == "Far pane, column 8, row 4: empty."

  player.tab.press("h")
  player.tab.click("Program")
  player.tab.click(css("a[href='?play=2']"))
  player.tab.press_in(css("#stage"), "right")
  expect cursor_of(player) == "Near pane, column 1, row 1: empty."
}

test "H keeps the cursor's place in the workshop too, where it gives no hint" {
  player = open_workshop()
  player.tab.focus(css("#stage"))
  press_all(player, "right right right right h right space")
  expect player.tallies() == ["0", "1", "0"]
}
