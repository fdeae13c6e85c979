// The page on a phone, upright and on its side: what fits, and what a finger can reach.
import test_tabs { BrowserTab, css, wait }
import ./paint/plane { Point }
import ./player { open_touch_screen }
import ./rules/answers { answer_for }
import ./rules/examples { far, first_answer, marked, middle, scene, spot_at }
import ./rules/optics { Depth }
import ./rules/panes { Panes }

with test_tabs

test "a puzzle can be solved on a phone, where a tap on a view only moves the lamp" {
  player = open_touch_screen("/")
  player.tap_at(player.in_view(spot_at(:right, 4, 2)))
  expect player.tab.texts(css(".lamp[aria-pressed=true]")) == ["Right lamp"]
  expect player.tab.is_disabled("Undo")
  expect player.read_wall(player.layout().wall)[0] == ".....o??"

  for cell in first_answer { player.tap(cell) }

  expect player.tab.is_visible("Next")
}

test "everything fits on a phone, and the canvas has a pixel for each of the screen's" {
  player = open_touch_screen(each("/?play=10", "/?play=workshop-large"))
  tab = player.tab
  expect not tab.overflows_horizontally(css("html"))
  stage = tab.bounding_box(css("#stage"))
  expect not stage.overlaps(tab.bounding_box(css("footer")))
  expect ((tab.attribute(css("#stage"), "width") else "").to_float() else 0.0).is_near(
    stage.width * 2.0,
    2.0,
  )
}

fn expect_in_window(tab: BrowserTab, selector: Str, width: Int, height: Int) {
  for box in tab.bounding_boxes(css(selector)) {
    expect box.x >= 0.0 and box.x + box.width <= F64(width)
    expect box.y >= 0.0 and box.y + box.height <= F64(height)
  }
}

test "on a phone's side, a hint's rays and its words are in the window together" {
  tab = open_touch_screen("/?play=10", 844, 390).tab
  tab.tap("Hint")
  expect tab.count(css(".tally")) == 3 and tab.is_visible("Do it")
  for selector in [".tally", "#stage", ".hint", ".hint-button", "html"] {
    expect_in_window(tab, selector, 844, 390)
  }
}

// Everything is in the window, no two labels overlap, and the tools are large enough for a finger.
fn expect_to_fit(tab: BrowserTab, width: Int, height: Int) {
  labels = "h1, h2, .tally, .words, .house button, .house select"
  expect_in_window(tab, "html, #stage, .words p, {labels}", width, height)
  expect not tab.overflows_horizontally(css("html"))
  expect not tab.bounding_box(css("#stage")).overlaps(tab.bounding_box(css("#bar")))
  boxes = tab.bounding_boxes(css(labels))
  for i, box in boxes { expect not boxes[..i].any(other => other.overlaps(box)) }
  for box in tab.bounding_boxes(css("header button, .tools button, .tools select")) {
    expect box.width >= 36.0 and box.height >= 36.0
  }
}

test "every screen fits on the side of any phone" {
  set_time_limit(3m)
  (width, height) = each((568, 320), (667, 375), (740, 360), (844, 340), (844, 390), (932, 430))
  player = open_touch_screen("/?play=improvised-medium-tricky-108", width, height)
  tab = player.tab
  expect_to_fit(tab, width, height)

  // Scene 11's tenth hint has the longest argument.
  tab.visit("/?play=11")
  for _ in 0..2 * 9 + 1 { tab.press("h") }
  expect player.status().size > 260
  expect_to_fit(tab, width, height)

  tab.visit("/?play=1")
  for cell in first_answer { player.tap(cell) }

  expect tab.is_visible("Next")
  expect_to_fit(tab, width, height)

  tab.visit("/?play=workshop-small")
  player.tap(far(1, 1))
  expect_to_fit(tab, width, height)
  tab.tap("Rehearse")
  expect_to_fit(tab, width, height)
}

test "turning a phone on its side leaves the cells and spots as large as they were, or nearly" {
  sizes = [(390, 844), (844, 390)].map(((width, height)) => {
    player = open_touch_screen("/?play=10", width, height, wall: :large)
    layout = player.layout()
    (layout.panes + layout.views).map(
      plane => player.pixel(Point { x: min(plane.across.x, plane.down) }).x
    )
  })

  for i, upright in sizes[0] { expect sizes[1][i] >= upright * 0.9 }
}

test "on a phone's side, where nothing scrolls, a drag down a pane lays paper" {
  player = open_touch_screen("/", 844, 390)
  (from, to) =
    (player.pixel(player.middle_of(far(3, 1))), player.pixel(player.middle_of(far(3, 5))))
  player.tab.finger_down(css("#stage"), from.x, from.y)
  player.tab.finger_move(css("#stage"), to.x, to.y)
  player.tab.finger_up()
  expect player.tallies()[2] == "5 of 3"
}

test "on a narrow phone, Redo brings back a move that was undone" {
  player = open_touch_screen("/", 360, 740)
  player.tap(far(3, 3))
  player.tab.tap("Undo")
  expect player.tallies()[2] == "0 of 3" and player.tab.is_visible("Redo")
  player.tab.tap("Redo")
  expect player.tallies()[2] == "1 of 3"
}

test "a phone has every tool that a desktop has, and upright they're in one row" {
  set_time_limit(2m)
  address = each("/?play=1", "/?play=workshop-medium")
  tools = ".tools button, .tools select"
  tab = open_touch_screen(address, 1280, 800).tab
  tab.press("h")
  on_desktop = tab.texts(css(tools))
  for (width, height) in [
    (360, 740), (375, 667), (390, 844), (430, 932), (440, 956), (481, 900), (667, 375),
  ] {
    tab.resize(width, height)
    expect tab.texts(css(tools)) == on_desktop
    expect_in_window(tab, tools, width, height)
    boxes = tab.bounding_boxes(css(tools))
    for box in boxes {
      expect box.width >= 36.0 and box.height >= 36.0
      expect width > height or box.y < boxes[0].y + boxes[0].height
    }
  }
}

test "on a phone, every tool and all of a question's words are in the window" {
  (width, height) = each((360, 740), (844, 390))
  player = open_touch_screen("/?play=4", width, height)
  tab = player.tab
  tools = ["Paper", "Rule out", "Ask", "Undo", "Redo", "Clear the panes", "Hint"]
  expect tools.all(name => tab.is_visible(name))
  expect_in_window(tab, ".tools button", width, height)
  expect not tools.any(name => tab.overflows_horizontally(name))
  tab.tap("Ask")
  player.tap(far(1, 3))
  expect player.status().starts_with("8 squares are missing")
  wait(1s)
  expect_in_window(tab, ".hint, .tools button", width, height)
  if width > height { expect_to_fit(tab, width, height) }
}

// The next step for scene 11's first far cell then takes counting, has been ruled out, and has a
// square on each cell of its gold ray.
fn wordiest_panes() -> Panes {
  step = answer_for(middle(5, 1), scene(11))
  on_gold_ray = Depth.all.map(depth => step.lit[0].crossing(depth))
  found = scene(11).steps.filter_map(it => it.square())[..9]
  marked(found + on_gold_ray, [step.cell])
}

test "the longest words for any scene's question fit on any phone" {
  set_time_limit(3m)
  (width, height) = each(
    (360, 740),
    (375, 667),
    (568, 320),
    (667, 375),
    (740, 360),
    (844, 340),
    (844, 390),
    (932, 430),
  )
  player = open_touch_screen("/", width, height, wall: :large)
  tab = player.tab
  player.save_panes(:scene(11), wordiest_panes())
  tab.visit("/?play=11")
  tab.tap("Ask")
  player.tap(far(1, 1))
  expect player.status().char_count() > 400
  expect player.status().ends_with("your near, middle and far squares have to go.")
  wait(1s)
  expect_in_window(tab, ".hint, .tools button", width, height)
  if width > height { expect_to_fit(tab, width, height) }
}
