import test_tabs { css, wait }
import ./paint/layout { playhouse }
import ./player { Player, open_touch_screen, ring_radius }
import ./rules/examples { far, first_answer, first_answer_without, marked, middle, near, scene }
import ./rules/hint_order { next_hint }
import ./rules/optics { Cell }
import ./rules/panes { Panes }
import ./rules/place { Place }

with test_tabs

// These are in the stage's own units. The code has them too, and sharing them would hide a slip.
const upright_stage_width = 380.0
const ring_line_width = 4.5

fn scroll_of(player: Player) -> F64 { -player.tab.bounding_box(css("html")).y }
fn scroll_by(player: Player, pixels: F64) { player.tab.scroll_by(css("#bar"), 0.0, pixels) }

// The pixels from the window's top down to a cell's ring, and from the ring down to the bar.
fn room_round_ring(player: Player, cell: Cell) -> (F64, F64) {
  (stage, bar) = (player.tab.bounding_box(css("#stage")), player.tab.bounding_box(css("#bar")))
  center = stage.y + player.pixel(player.middle_of(cell)).y
  radius = player.layout().pane(cell.depth).down * ring_radius
  reach = (radius + ring_line_width / 2.0) * stage.width / upright_stage_width
  (center - reach, bar.y - center - reach)
}

fn is_just_above_bar(player: Player, cell: Cell) -> Bool {
  0.0 <= room_round_ring(player, cell).1 < 1.0
}

test "the first hint's ring is scrolled just clear of the bar, and the page can be scrolled back" {
  player = open_touch_screen("/", 360, 740)
  expect room_round_ring(player, near(2, 2)).1 < 0.0
  player.tab.tap("Hint")
  expect player.status().ends_with("the ringed near cell holds paper.")
  expect is_just_above_bar(player, near(2, 2))
  wait(1s)
  expect is_just_above_bar(player, near(2, 2))

  scroll_by(player, -500.0)
  player.tab.tap("Right lamp")
  player.tab.tap("Rule out")
  player.tab.resize(360, 700, pixel_ratio: 2.0)
  wait(1s)
  expect scroll_of(player) == 0.0 and player.tab.is_visible("Do it")
}

test "a finger that scrolls away from a hint isn't pulled back, though it began on a pane" {
  player = open_touch_screen("/", 360, 740)
  player.tab.tap("Hint")
  from = player.pixel(player.middle_of(far(3, 1)))
  player.tab.finger_down(css("#stage"), from.x, from.y)
  expect not player.tab.is_visible("Do it")
  player.tab.finger_move(css("#stage"), from.x, from.y + 200.0)
  player.tab.finger_up()
  wait(1s)
  expect scroll_of(player) == 0.0 and player.tab.is_visible("Do it")

  player.tab.finger_down(css("#stage"), from.x, from.y)
  player.tab.cancel_touch()
  wait(1s)
  expect scroll_of(player) == 0.0 and player.tab.is_visible("Do it")
}

test "a ring that's in view moves nothing, wherever the page is scrolled to" {
  player = open_touch_screen("/?play=3", 360, 740)
  start = each(0.0, 30.0)
  player.tab.tap("Ask")
  scroll_by(player, start)
  player.tap(middle(4, 3))
  wait(1s)
  expect player.status().contains("missing before") and room_round_ring(player, far(1, 5)).1 > 0.0
  expect scroll_of(player) == start
}

test "each step of a question is brought into view, and so is the same question asked again" {
  set_time_limit(2m)
  player = open_touch_screen("/?play=3", 360, 740)
  player.tab.tap("Ask")
  for _ in 0..2 {
    player.tap(middle(4, 3))
    while player.status().contains("missing before") {
      scroll_by(player, -500.0)
      player.tab.tap("Do it")
    }

    expect scroll_of(player) > 0.0 and is_just_above_bar(player, middle(4, 3))
    scroll_by(player, -500.0)
  }
}

test "a ring that's above the window is scrolled just into it" {
  player = open_touch_screen("/?play=2", 320, 400)
  for _ in 0..2 { player.tab.press("h") }
  scroll_by(player, 1000.0)
  expect room_round_ring(player, far(1, 3)).0 < 0.0
  player.tab.tap("Hint")
  expect 0.0 <= room_round_ring(player, far(1, 3)).0 < 1.0
}

test "every hint of a large scene has its ring in view, however tall its words make the bar" {
  set_time_limit(3m)
  player = open_touch_screen("/?play=11", 360, 740, wall: :large)
  puzzle = scene(11)
  var board = Panes()
  while next_hint(puzzle, board) is some(hint) {
    scroll_by(player, -500.0)
    player.tab.press("h")
    (above, below) = room_round_ring(player, hint.cell)
    expect above >= 0.0 and below >= 0.0 and (scroll_of(player) == 0.0 or below < 1.0)
    player.tab.press("h")
    hint.apply(edit board)
  }

  expect player.tab.is_visible("Next")
}

test "a hint in the middle of a press waits for it to end, and gives way to a scroll" {
  scrolls = each(false, true)
  player = open_touch_screen("/", 360, 740)
  player.point_at(player.on_wall(6, 1))
  player.tab.pointer_down()
  player.tab.press("h")
  wait(100ms)
  expect scroll_of(player) == 0.0 and player.tab.is_visible("Do it")
  if scrolls { scroll_by(player, 10.0) }
  player.tab.pointer_up()
  wait(100ms)
  expect if scrolls { scroll_of(player) == 10.0 } else { is_just_above_bar(player, near(2, 2)) }
}

// The pixels from the window's top down to a play's wall, and from the wall down to the bar.
fn room_round_wall(player: Player) -> (F64, F64) {
  (stage, bar) = (player.tab.bounding_box(css("#stage")), player.tab.bounding_box(css("#bar")))
  corners = playhouse(:tall, player.wall).wall.outline()
  (stage.y + player.pixel(corners[0]).y, bar.y - stage.y - player.pixel(corners[2]).y)
}

fn shows_whole_wall(player: Player) -> Bool {
  (above, below) = room_round_wall(player)
  above >= 0.0 and below >= 0.0
}

const curtain_time = 3s

fn open_panes(place: Place, squares: [Cell], width: Int, height: Int) -> Player {
  player = open_touch_screen("/?play={place.code()}", width, height)
  player.tab.set_frame_rate(5)
  player.save_panes(place, marked(squares))
  player
}

// Leaves just near (2,2) to place, and shows the hint for that.
fn almost_solve_first(width: Int, height: Int) -> Player {
  player = open_panes(:scene(1), first_answer_without(near(2, 2)), width, height)
  player.tab.tap("Hint")
  player
}

test "a play's wall is scrolled into view on a short phone, and the page can be scrolled back" {
  (width, height) = each((375, 553), (360, 640))
  player = almost_solve_first(width, height)
  expect not shows_whole_wall(player)
  player.tab.tap("Do it")
  wait(curtain_time)
  expect shows_whole_wall(player) and player.tab.is_visible("Next")

  scroll_by(player, 1000.0)
  scrolled = scroll_of(player)
  wait(2s)
  expect scroll_of(player) == scrolled and not shows_whole_wall(player)
}

test "a play whose wall is in view leaves the page where the hint left it" {
  player = almost_solve_first(360, 740)
  scrolled = scroll_of(player)
  player.tab.tap("Do it")
  wait(curtain_time)
  expect scrolled > 0.0 and scroll_of(player) == scrolled and shows_whole_wall(player)
}

test "a rehearsal's wall is scrolled into view too" {
  player = open_panes(:workshop(:small), [near(2, 2)], 375, 553)
  scroll_by(player, 1000.0)
  player.tab.tap("Rehearse")
  wait(curtain_time)
  expect shows_whole_wall(player)
}

// The wall is under the bar at the top of the smallest window, and above it at the foot of the
// rest.
test "however a play begins, the page moves just if its wall is out of view, and only that once" {
  set_time_limit(3m)
  way = each("hint", "other tab", "rehearsal", "second rehearsal")
  (width, height, start) =
    each((320, 380, 0.0), (375, 553, 0.0), (375, 553, 1000.0), (360, 640, 90.0))
  is_rehearsal = way.ends_with("rehearsal")
  place = if is_rehearsal { Place.workshop(:small) } else { Place.scene(1) }
  player = open_panes(place, first_answer_without(middle(4, 3)), width, height)
  if way == "hint" { player.tab.press("h") }
  if way == "second rehearsal" {
    for button in ["Rehearse", "Edit"] {
      player.tab.tap(button)
      wait(1s)
    }
  }

  scroll_by(player, start - scroll_of(player))
  before = scroll_of(player)
  match way {
    "hint" => player.tab.press("h")
    "other tab" => player.save_panes(place, marked(first_answer))
    else => player.tab.tap("Rehearse")
  }

  wait(curtain_time)
  (above, below) = room_round_wall(player)
  moved = scroll_of(player) - before
  expect above >= 0.0 and below >= 0.0
  expect (moved >= 0.0 or above < 1.0) and (moved <= 0.0 or below < 1.0)

  scroll_by(player, 1000.0)
  foot = scroll_of(player)
  if is_rehearsal { player.tab.type("Light", "Sea") }
  player.tab.tap("Pause")
  wait(1s)
  expect scroll_of(player) == foot
}

test "a play's wall is in view after a tap that solves it, a reload, or a link from another play" {
  set_time_limit(2m)
  player = open_panes(:scene(1), first_answer_without(middle(4, 3)), 375, 553)
  player.save_panes(:scene(2), scene(2).solution)
  scroll_by(player, 150.0)
  player.tap(middle(4, 3))
  wait(curtain_time)
  expect player.tab.is_visible("Next") and shows_whole_wall(player)

  scroll_by(player, 1000.0)
  player.tab.reload()
  wait(curtain_time)
  expect shows_whole_wall(player)

  player.tab.tap("Program")
  player.tab.tap(css("a[href='?play=2']"))
  scroll_by(player, 1000.0)
  player.tab.back()
  wait(curtain_time)
  expect player.tab.address() == "/?play=1" and shows_whole_wall(player)

  scroll_by(player, 1000.0)
  player.tab.forward()
  wait(curtain_time)
  expect player.tab.address() == "/?play=2" and shows_whole_wall(player)
}

test "someone who scrolls away from the wall while the curtains open isn't pulled back" {
  (width, height) = each((375, 553), (360, 700))
  player = almost_solve_first(width, height)
  player.tab.tap("Do it")
  scroll_by(player, 1000.0)
  foot = scroll_of(player)
  wait(curtain_time)
  expect scroll_of(player) == foot and not shows_whole_wall(player)
}
