// Asks about cells on the page.
import test_tabs { css, open_blank_tab, open_tab, wait }
import ./paint/plane { Point }
import ./player { Player, blue, gold, open_scene, ring_radius }
import ./rules/examples { far, marked, middle, near, spot_at }
import ./rules/optics { Cell }
import ./rules/scenes { scenes }

with test_tabs

fn ask_by_key(player: Player, cell: Cell) {
  player.point_at(player.middle_of(cell))
  player.tab.press("a")
}

// Takes the pointer's tint off the stage, and lets the rays finish growing.
fn settle(player: Player) {
  player.tab.hover(css("h1"))
  wait(1s)
}

fn is_ringed(player: Player, cell: Cell) -> Bool {
  radius = player.layout().pane(cell.depth).down * ring_radius
  [Point { y: radius }, Point { y: -radius }].all(
    offset => player.color_at(player.middle_of(cell) + offset) == "#ffffff"
  )
}

// Looks for the question mark's color down the middle of the cell.
fn has_question_mark(player: Player, cell: Cell) -> Bool {
  plane = player.layout().pane(cell.depth)
  List
    .filled_by(7, i => plane.at(F64(cell.column) + 0.5, F64(cell.row) + 0.2 + 0.1 * F64(i)))
    .any(point => player.color_at(point) == "#d4ff5c")
}

fn button(player: Player) -> Text { player.tab.texts(css(".hint-button")).join("") }
fn is_asking(player: Player) -> Bool { player.tab.count(css(".hint")) == 1 }

test "a cell that two rays settle is answered at once, and asking isn't a move" {
  player = open_scene(10)
  ask_by_key(player, far(8, 9))
  settle(player)
  expect player.status().ends_with("So the ringed far cell holds paper.")
  expect is_ringed(player, far(8, 9)) and not has_question_mark(player, far(8, 9))
  ray = player.ray_to(spot_at(:right, 8, 9))
  expect player.color_at(ray.far.toward(ray.wall, 0.5)) == blue
  expect player.tab.is_disabled("Undo") and player.tab.stored(:local, "record") is none

  player.tab.click("Do it")
  expect player.saved_panes(:scene(10)).squares(:large) == [far(8, 9)] and not is_asking(player)
}

test "an answer says that a square on its gold ray has to go, and Do it takes that off" {
  player = open_scene(10)
  player.click(middle(5, 5))
  ask_by_key(player, far(8, 9))
  expect player.status().ends_with("holds paper. On the gold ray, your middle square has to go.")
  player.tab.click("Do it")
  expect player.saved_panes(:scene(10)).squares(:large) == [far(8, 9)]
}

test "a clear cell is ruled out by Do it, and after that there's nothing to do" {
  player = open_scene(2)
  ask_by_key(player, near(1, 1))
  expect player.status() == "The near pane holds no paper, so the ringed cell is clear."
  ask_by_key(player, far(1, 1))
  argument = "This spot is lit, so its whole ray is clear. The ringed far cell is clear."
  expect player.status() == argument
  player.tab.click("Do it")
  expect player.saved_panes(:scene(2)).at(far(1, 1)) == :clear

  ask_by_key(player, far(1, 1))
  expect player.status() == "{argument} Your mark is right." and button(player) == "Hint"
  player.tab.click("Hint")
  expect player.status().ends_with("So the ringed middle cell holds paper.")
  expect button(player) == "Do it" and player.tallies() == ["0 of 0", "0 of 1", "0 of 6"]
}

test "Do it counts the missing squares down, and then the question mark becomes a ring" {
  set_time_limit(2m)
  player = open_scene(4)
  ask_by_key(player, far(1, 3))
  settle(player)
  expect has_question_mark(player, far(1, 3)) and not is_ringed(player, far(1, 3))
  expect is_ringed(player, far(8, 2))
  for missing in reverse 1..=8 {
    expect player.status().starts_with("{missing} square")
    player.tab.click("Do it")
  }

  settle(player)
  expect is_ringed(player, far(1, 3)) and not has_question_mark(player, far(1, 3))
  expect player.status()
    == "The far pane holds 8 squares, and the faint rays prove the outlined ones. "
      + "The ringed cell is clear."
  player.tab.click("Do it")
  expect player.saved_panes(:scene(4)).at(far(1, 3)) == :clear and not is_asking(player)
  expect player.tallies() == ["0 of 0", "0 of 4", "8 of 8"]
}

test "a question outlasts the lamp and the tool, and Undo takes back one step and ends it" {
  player = open_scene(4)
  ask_by_key(player, far(1, 3))
  for _ in 0..2 { player.tab.click("Do it") }
  player.tab.click("Right lamp")
  player.tab.click("Rule out")
  player.point_at(player.layout().view_from(:center).center())
  expect player.status().starts_with("6 squares are missing")

  player.tab.click("Undo")
  expect player.saved_panes(:scene(4)).squares(:small) == [far(8, 2)] and not is_asking(player)
  player.tab.click("Hint")
  settle(player)
  expect is_ringed(player, middle(3, 1))
}

test "a question is ended by Escape, a move, Redo, another puzzle, a reload or another tab" {
  set_time_limit(2m)
  ending = each("escape", "press", "clear", "ctrl+shift+z", "puzzle", "reload", "other tab")
  player = open_scene(4)
  for key in ["h", "h", "h", "h", "ctrl+z"] { player.tab.press(key) }
  ask_by_key(player, far(1, 3))
  expect player.status().starts_with("8 squares are missing")
  match ending {
    "press" => for _ in 0..2 { player.click(far(4, 1)) }
    "clear" => {
      player.tab.click("Clear the panes")
      player.tab.click("Undo")
    }
    "puzzle" => {
      player.tab.click("Program")
      player.tab.click("Open the workshop")
      player.tab.back()
    }
    "reload" => player.tab.reload()
    "other tab" => player.save_panes(:scene(4), marked([middle(3, 1)], [far(4, 1)]))
    else => player.tab.press(ending)
  }

  expect not is_asking(player) and button(player) == "Hint"
  expect player.tallies()[1] == "1 of 4"
}

test "a step that solves the puzzle ends the question" {
  set_time_limit(2m)
  player = open_scene(4)
  for cell in scenes[3].panes.squares(:small) {
    if cell != far(7, 6) { player.click(cell) }
  }

  ask_by_key(player, far(1, 3))
  expect player.status().starts_with("1 square is missing")
  player.tab.click("Do it")
  expect player.tab.is_visible("Solve it again")

  // The workbench stays for half a second before the play.
  before = player.color_at(player.layout().pane(:far).at(0.5, 3.0))
  wait(400ms)
  expect player.color_at(player.layout().pane(:far).at(0.5, 3.0)) == before
}

test "Hint rings a cell that was ruled out wrongly, and says so" {
  player = open_scene(10)
  player.tab.click("Rule out")
  for cell in [far(8, 9), far(3, 3)] { player.click(cell) }
  player.tab.click("Hint")
  settle(player)
  expect is_ringed(player, far(3, 3)) and player.status().ends_with("You ruled it out wrongly.")
  player.tab.click("Do it")
  expect player.saved_panes(:scene(10)).squares(:large) == [far(3, 3)] and not is_asking(player)
}

test "the A key does nothing on the wall, or in the workshop" {
  player = open_scene(4)
  player.point_at(player.layout().wall.center())
  player.tab.press("a")
  expect not is_asking(player) and player.tab.is_disabled("Undo")

  player.tab.visit("/?play=workshop-small")
  before = player.tab.screen()
  ask_by_key(player, far(1, 3))
  expect player.tab.screen() == before and not has_question_mark(player, far(1, 3))
}

test "with the Ask tool, a press or Space asks about a cell, and a drag about its first" {
  player = open_scene(4)
  player.tab.click("Ask")
  expect player.tab.texts(css(".segmented [aria-pressed=true]")) == ["Ask"]
  player.click(near(1, 1))
  expect player.status().starts_with("The near pane holds no paper")

  player.point_at(player.middle_of(far(1, 3)))
  player.tab.pointer_down()
  player.point_at(player.middle_of(far(8, 2)))
  player.point_at(player.on_wall(1, 1))
  player.tab.pointer_up()
  expect player.status().starts_with("8 squares are missing")
    and has_question_mark(player, far(1, 3))

  player.point_at(player.middle_of(far(8, 2)))
  player.tab.press_in(css("#stage"), "space")
  settle(player)
  expect is_ringed(player, far(8, 2)) and not has_question_mark(player, far(1, 3))
  expect player.tab.is_disabled("Undo") and player.tab.is_disabled("Clear the panes")
}

test "with the Ask tool, the wall and the right button still rule cells out" {
  player = open_scene(1)
  player.tab.click("Ask")
  player.click_at(player.in_view(spot_at(:right, 4, 2)))
  player.point_at(player.middle_of(near(1, 1)))
  player.tab.right_click(css("#stage"))
  expect player.saved_panes(:scene(1))
    == marked([], [near(3, 1), middle(3, 1), far(4, 2), near(1, 1)])
  expect not is_asking(player)
}

test "a touch that scrolls asks nothing, and leaves the last question as it was" {
  tab = open_blank_tab()
  tab.add_touch_screen()
  tab.resize(360, 640)
  tab.visit("/?play=4")
  player = Player { tab, shape: :tall }
  tab.tap("Ask")
  (first, second) =
    (player.pixel(player.middle_of(far(1, 3))), player.pixel(player.middle_of(far(8, 2))))
  tab.finger_down(css("#stage"), first.x, first.y)
  tab.cancel_touch()
  expect not is_asking(player)

  tab.finger_down(css("#stage"), first.x, first.y)
  tab.finger_up()
  top = tab.bounding_box(css("#stage")).y
  tab.finger_down(css("#stage"), second.x, second.y)
  tab.finger_move(css("#stage"), second.x, second.y - 80.0)
  tab.finger_up()
  expect tab.bounding_box(css("#stage")).y < top
  expect player.status().starts_with("8 squares are missing")
}

test "H in the middle of a press shows a hint, and takes no answer unseen" {
  player = open_scene(4)
  player.tab.click("Ask")
  player.point_at(player.middle_of(far(8, 2)))
  player.tab.pointer_down()
  player.tab.press("h")
  player.tab.pointer_up()
  expect player.status().ends_with("So the ringed middle cell holds paper.")
  expect player.tab.is_disabled("Undo")
}

test "the workshop has no Ask, and a press there places paper even if Ask was on" {
  player = open_scene(7)
  player.tab.click("Ask")
  player.tab.click("Program")
  player.tab.click("Open the workshop")
  player.click(far(1, 3))
  expect not player.tab.is_visible("Ask") and player.tallies() == ["0", "0", "1"]
}

test "How to play explains Ask, and lists its key" {
  tab = open_tab("/")
  tab.click("How to play")
  tab.click("Keys")
  expect tab.screen().contains("Choose Ask and press it")
  expect tab.is_visible("Ask about the cursor's cell")
}

test "a question can be followed while storage is full" {
  player = open_scene(4)
  player.tab.set_storage_full(true)
  ask_by_key(player, far(1, 3))
  for _ in 0..2 { player.tab.press("h") }
  expect player.status().starts_with("6 squares are missing") and player.tallies()[2] == "2 of 8"
}
