// Reads a hint's bright rays from the canvas.
import test_tabs { wait }
import ./paint/lanes { Ray, bright_rays, marks_along }
import ./player { Player, blue, gold, open_touch_screen }
import ./rules/examples { far, hint_on, hints_of, scene }
import ./rules/optics { Depth, Lamp, Spot }
import ./rules/panes { Panes }
import ./rules/scenes { scenes }

with test_tabs

// The panes as the hints before this one leave them.
fn panes_before(number: Int, nth: Int) -> Panes {
  var board = Panes()
  for hint in hints_of(scene(number))[..nth - 1] { hint.apply(edit board) }
  board
}

fn show_hint(width: Int, height: Int, number: Int, nth: Int) -> Player {
  player = open_touch_screen("/?play={number}", width, height, wall: scenes[number - 1].wall)
  player.save_panes(:scene(number), panes_before(number, nth))
  player.tab.tap("Hint")
  wait(1s)
  player
}

// How many gold lines and blue ones there are side by side, halfway from one pane to the next.
fn lines_between(player: Player, nearer: Depth, farther: Depth) -> (Int, Int) {
  (first, second) =
    (player.layout().pane(nearer).outline(), player.layout().pane(farther).outline())
  (from, to) = if player.shape == :tall {
    ((first[0] + second[3]) / 2.0, (first[1] + second[2]) / 2.0)
  } else {
    ((first[1] + second[0]) / 2.0, (first[2] + second[3]) / 2.0)
  }

  colors = player.colors_at(List.filled_by(300, i => from.toward(to, F64(i) / 300.0)))
  starts = List.filled_by(299, i => i + 1).filter(i => colors[i] != colors[i - 1])
  (starts.count(i => colors[i] == gold), starts.count(i => colors[i] == blue))
}

test "the gold ray that an answer argues from shows beside the blue one" {
  player = open_touch_screen("/?play=12", 360, 740, wall: scenes[11].wall)
  player.tab.tap("Ask")
  player.tap(far(6, 2))
  wait(1s)
  expect player.status()
    == "Something stops the blue ray, since its spot is dark. "
      + "The gold ray clears its near and middle cells. So the ringed far cell holds paper."
  expect lines_between(player, :near, :middle) == (1, 1)
  expect lines_between(player, :middle, :far) == (1, 1)
}

test "rays that cross the same cells can be counted, in every layout" {
  set_time_limit(2m)
  (width, height, number, nth, lines) =
    each((360, 740, 12, 11, (0, 2)), (360, 740, 5, 1, (2, 1)), (844, 390, 10, 23, (1, 1)))
  player = show_hint(width, height, number, nth)
  expect [lines_between(player, :near, :middle), lines_between(player, :middle, :far)].has(lines)
}

test "on a desktop, a gold ray shows among four blue ones" {
  player = show_hint(1280, 800, 11, 10)
  expect player.status().starts_with("4 dark rays")
  expect lines_between(player, :middle, :far).0 == 1
}

fn expect_own_colors(player: Player, rays: [Ray], lamp: Lamp) {
  for ray in rays {
    path = if ray.spot.lamp == lamp { ray.points[..] } else { ray.points[..4] }
    expect player.colors_at(marks_along(path)).count(color => color == ray.color) >= 34
  }
}

// paint/lanes.tests keeps the rays apart. This sees that nothing else is painted over them.
test "a third of each ray has its own color, wherever the lamp is and whatever is pointed at" {
  set_time_limit(3m)
  (width, height, number, nth) = each(
    (360, 740, 12, 3),
    (360, 740, 12, 11),
    (360, 740, 5, 1),
    (844, 390, 10, 23),
    (1280, 800, 11, 10),
  )
  player = show_hint(width, height, number, nth)
  hint = hint_on(panes_before(number, nth), scene(number))
  rays = bright_rays(player.layout(), hint)
  for lamp in Lamp.all {
    player.tab.press("{Int(lamp) + 1}")
    expect_own_colors(player, rays, lamp)
  }

  player.point_at(player.middle_of(hint.dark[0].crossing(:middle)))
  expect_own_colors(player, rays, :right)

  // This spot's ray runs beside the blue one, or under it.
  beside = Spot { ..hint.dark[0], row: (hint.dark[0].row - 1).abs() }
  player.tab.press("{Int(beside.lamp) + 1}")
  player.point_at(player.layout().wall.middle_of(beside.column, beside.row))
  expect_own_colors(player, rays, beside.lamp)
}
