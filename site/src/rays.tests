// Reads rays from the canvas: those of a hint, and that of whatever is pointed at.
import test_tabs { css, open_tab, wait }
import ./paint/drawn_ray { Ray, to_far_pane, to_wall }
import ./paint/lanes { bright_rays, marks_along }
import ./player { Player, blue, gold, open_scene, open_touch_screen }
import ./rules/examples { far, hint_on, hints_of, middle, near, scene, spot_at }
import ./rules/optics { Depth, Lamp, Spot }
import ./rules/panes { Panes }
import ./rules/scenes { scenes }

with test_tabs

// The color of a spot's ray, in the gap between the near and middle panes.
fn ray_color(player: Player, spot: Spot) -> Text {
  ray = player.ray_to(spot)
  player.color_at((ray.near + ray.middle) / 2.0)
}

// The same for a bright ray of a scene's first hint, which may have moved into a lane.
fn lane_color(player: Player, number: Int, spot: Spot) -> Text {
  hint = hint_on(Panes(), scene(number))
  ray = bright_rays(player.layout(), hint).first_where(it => it.spot == spot) else panic("no ray")
  player.color_at((ray.near + ray.middle) / 2.0)
}

test "pointing at a spot draws its ray, and says what it shows" {
  player = Player { tab: open_tab("/") }
  player.point_at(player.in_view(spot_at(:right, 6, 1)))
  expect player.tab.texts(css("#pointed"))
    == ["Right lamp, column 6, row 1: dark, so there's paper on its ray."]
  expect ray_color(player, spot_at(:right, 6, 1)) == blue
  player.point_at(player.on_wall(3, 6))
  expect ray_color(player, spot_at(:right, 3, 6)) == gold
    and ray_color(player, spot_at(:right, 6, 1)) != blue
}

test "pointing at a cell outlines its shadow under each lamp" {
  player = Player { tab: open_tab("/") }
  player.point_at(player.middle_of(near(2, 1)))
  for (lamp, right_edge) in [(Lamp.left, 6.0), (Lamp.center, 4.0), (Lamp.right, 2.0)] {
    expect player.color_at(player.layout().view_from(lamp).at(right_edge, 1.5)) == "#ff8fb1"
  }
}

test "a hint draws its rays, and changes nothing until it's taken" {
  player = Player { tab: open_tab("/") }
  player.tab.click("Hint")
  wait(1s)
  expect player.status()
    == "Something stops the blue ray, since its spot is dark. "
      + "The gold rays clear its middle and far cells. So the ringed near cell holds paper."
  expect player.tab.texts(css(".lamp[aria-pressed=true]")) == ["Left lamp"]
  expect ray_color(player, spot_at(:left, 5, 4)) == blue
  expect ray_color(player, spot_at(:left, 5, 3)) == gold
  expect lane_color(player, 1, spot_at(:center, 5, 4)) == gold
  expect player.color_at(player.layout().view_from(:center).at(4.5, 4.0)) == gold
  expect player.color_at(player.layout().pane(:near).at(1.5, 2.0)) == "#ffffff"
  expect player.tallies() == ["0 of 1", "0 of 1", "0 of 3"]

  player.tab.click("Do it")
  expect player.color_at(player.middle_of(near(2, 2))) == "#ff8fb1"
  expect ray_color(player, spot_at(:left, 5, 4)) != blue
  player.tab.click("Undo")
  expect player.status() == "32 dark spots need a shadow." and player.tab.is_visible("Hint")
}

test "a hint draws no gold ray or outline for a pane whose count is zero" {
  player = open_scene(2)
  player.tab.click("Hint")
  wait(1s)
  expect player.status().contains("The near pane holds no paper.")
  expect ray_color(player, spot_at(:left, 5, 3)) == blue
  expect lane_color(player, 2, spot_at(:right, 5, 3)) == gold
  expect ray_color(player, spot_at(:left, 4, 1)) != gold
  expect player.color_at(player.layout().pane(:far).at(4.5, 3.0)) == gold
  expect player.color_at(player.layout().pane(:near).at(1.2, 0.0)) != gold
}

test "a hint points out paper on a lit ray, and goes once that's taken off" {
  player = Player { tab: open_tab("/") }
  player.click(far(3, 1))
  player.tab.click("Hint")
  wait(1s)
  expect player.status()
    == "This spot is lit, so its whole ray is clear. The ringed far square has to go. "
      + "You placed it wrongly."
  expect ray_color(player, spot_at(:left, 3, 1)) == gold
  player.click(far(3, 1))
  expect player.status() == "32 dark spots need a shadow."
}

test "a hint's ray reaches the bench's wall only while that shows its lamp" {
  player = Player { tab: open_tab("/") }
  player.tab.click("Hint")
  wait(1s)
  ray = player.ray_to(spot_at(:left, 5, 4))
  expect player.color_at(ray.far.toward(ray.wall, 0.5)) == blue
  player.tab.click("Right lamp")
  expect player.color_at(ray.far.toward(ray.wall, 0.5)) != blue
  expect ray_color(player, spot_at(:left, 5, 4)) == blue
}

test "a hint about a full pane draws its blue and gold rays faintly, and outlines the squares" {
  player = open_scene(4)
  player.click(middle(1, 2))
  for _ in 0..2 * 12 { player.tab.click(css(".hint-button")) }
  player.tab.click("Left lamp")
  wait(1s)

  // These are on a faint blue ray and a faint gold one, and on the outlines of their spots.
  (layout, view) = (player.layout(), player.layout().view_from(:left))
  threads = [(6, 5), (7, 1)].map(((column, row)) => {
    ray = player.ray_to(spot_at(:left, column, row))
    ray.far.toward(ray.wall, 0.3)
  })

  probes = threads + [view.at(5.5, 4.12), view.at(6.5, 0.12)]
  before = probes.map(point => player.color_at(point))
  player.tab.click("Hint")
  wait(1s)
  expect player.status()
    == "The middle pane holds 4 squares, and the faint rays prove the outlined ones. "
      + "The ringed one has to go. You placed it wrongly."
  expect ray_color(player, spot_at(:left, 5, 3)) != blue
  expect player.color_at(layout.view_from(:right).at(0.5, 1.0)) != gold
  expect player.color_at(layout.pane(:middle).at(2.5, 0.0)) == blue
  for i, point in probes { expect player.color_at(point) != before[i] }

  player.tab.click("Do it")
  expect player.tab.is_visible("Solve it again")
}

test "the hint for a 35th far square leaves the other 34 in plain sight, and changes one cell" {
  set_time_limit(2m)
  player = open_scene(10)
  player.click(far(5, 1))
  for _ in 0..2 * 35 { player.tab.press("h") }
  var expected = player.saved_panes(:scene(10))
  player.tab.click("Hint")
  wait(1s)

  proved = scenes[9].panes.squares(:large).filter(cell => cell.depth == :far)
  expect proved.count(cell => player.color_at(player.middle_of(cell)) == "#b9a3ff") == 34
  expect player.color_at(player.layout().pane(:far).at(4.5, 1.0)) == "#ffffff"
  expect player.status()
    == "The far pane holds 34 squares, and the faint rays prove the outlined ones. "
      + "The ringed one has to go. You placed it wrongly."

  player.tab.click("Do it")
  expected.set(far(5, 1), :clear)
  expect player.saved_panes(:scene(10)) == expected
}

test "pointing at a hint's own spot draws no second line beside its lane" {
  player = Player { tab: open_tab("/") }
  player.tab.click("Hint")
  wait(1s)
  beside = ray_color(player, spot_at(:center, 5, 4))
  player.point_at(player.in_view(spot_at(:center, 5, 4)))
  expect beside != gold and ray_color(player, spot_at(:center, 5, 4)) == beside
}

test "on a phone's side, a gold ray shows beside a blue one in the same row" {
  player = open_touch_screen("/?play=10", 844, 390, wall: :large)
  player.tab.tap("Hint")
  wait(1s)
  for (lamp, color) in [(Lamp.left, blue), (Lamp.center, gold)] {
    ray = player.ray_to(spot_at(lamp, 6, 5))
    expect player.color_at(ray.middle.toward(ray.far, 0.5)) == color
  }
}

// The panes as the hints before this one leave them.
fn panes_before(number: Int, nth: Int) -> Panes {
  var board = Panes()
  for hint in hints_of(scene(number))[..nth - 1] { hint.apply(edit board) }
  board
}

fn show_hint(width: Int, height: Int, number: Int, nth: Int) -> Player {
  player = open_touch_screen("/?play={number}", width, height, wall: scenes[number - 1].wall)
  player.save_panes(:scene(number), panes_before(number, nth))
  player.tab.tap("Hint")
  wait(1s)
  player
}

// How many gold lines and blue ones there are side by side, halfway from one pane to the next.
fn lines_between(player: Player, nearer: Depth, farther: Depth) -> (Int, Int) {
  (first, second) =
    (player.layout().pane(nearer).outline(), player.layout().pane(farther).outline())
  (from, to) = if player.shape == :tall {
    ((first[0] + second[3]) / 2.0, (first[1] + second[2]) / 2.0)
  } else {
    ((first[1] + second[0]) / 2.0, (first[2] + second[3]) / 2.0)
  }

  colors = player.colors_at(List.filled_by(300, i => from.toward(to, F64(i) / 300.0)))
  starts = List.filled_by(299, i => i + 1).filter(i => colors[i] != colors[i - 1])
  (starts.count(i => colors[i] == gold), starts.count(i => colors[i] == blue))
}

test "the gold ray that an answer argues from shows beside the blue one" {
  player = open_touch_screen("/?play=12", 360, 740, wall: scenes[11].wall)
  player.tab.tap("Ask")
  player.tap(far(6, 2))
  wait(1s)
  expect player.status()
    == "Something stops the blue ray, since its spot is dark. "
      + "The gold ray clears its near and middle cells. So the ringed far cell holds paper."
  expect lines_between(player, :near, :middle) == (1, 1)
  expect lines_between(player, :middle, :far) == (1, 1)
}

test "rays that cross the same cells can be counted, in every layout" {
  set_time_limit(2m)
  (width, height, number, nth, lines) =
    each((360, 740, 12, 11, (0, 2)), (360, 740, 5, 1, (2, 1)), (844, 390, 10, 23, (1, 1)))
  player = show_hint(width, height, number, nth)
  expect [lines_between(player, :near, :middle), lines_between(player, :middle, :far)].has(lines)
}

test "on a desktop, a gold ray shows among four blue ones" {
  player = show_hint(1280, 800, 11, 10)
  expect player.status().starts_with("4 dark rays")
  expect lines_between(player, :middle, :far).0 == 1
}

fn expect_own_colors(player: Player, rays: [Ray], lamp: Lamp) {
  for ray in rays {
    path = if ray.spot.lamp == lamp { to_wall(ray) } else { to_far_pane(ray) }
    expect player.colors_at(marks_along(path)).count(color => color == ray.color) >= 34
  }
}

// paint/lanes.tests keeps the rays apart. This sees that nothing else is painted over them.
test "a third of each ray has its own color, wherever the lamp is and whatever is pointed at" {
  set_time_limit(3m)
  (width, height, number, nth) = each(
    (360, 740, 12, 3),
    (360, 740, 12, 11),
    (360, 740, 5, 1),
    (844, 390, 10, 23),
    (1280, 800, 11, 10),
  )
  player = show_hint(width, height, number, nth)
  hint = hint_on(panes_before(number, nth), scene(number))
  rays = bright_rays(player.layout(), hint)
  for lamp in Lamp.all {
    player.tab.press("{Int(lamp) + 1}")
    expect_own_colors(player, rays, lamp)
  }

  player.point_at(player.middle_of(hint.dark[0].crossing(:middle)))
  expect_own_colors(player, rays, :right)

  // This spot's ray runs beside the blue one, or under it.
  beside = Spot { ..hint.dark[0], row: (hint.dark[0].row - 1).abs() }
  player.tab.press("{Int(beside.lamp) + 1}")
  player.point_at(player.layout().wall.middle_of(beside.column, beside.row))
  expect_own_colors(player, rays, beside.lamp)
}
