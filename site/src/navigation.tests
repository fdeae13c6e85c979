import test_tabs { css, open_blank_tab, open_tab, wait }
import ./player { Player, open_scene }
import ./rules/counting { hints_count }
import ./rules/examples { far, friends_link, middle, near }
import ./rules/panes { Panes }
import ./rules/place { Place }

with test_tabs

test "Next leads on, and a later visit starts at the first scene that's unsolved" {
  player = Player { tab: open_tab("/") }
  player.solve_first()
  wait(2s)
  player.tab.click("Next")
  expect player.tab.texts(css("h2")) == ["2. Match Point Gentle"]
  expect player.tallies() == ["0 of 0", "0 of 1", "0 of 6"] and player.tab.is_disabled("Undo")
  player.tab.back()
  expect player.tab.is_visible("Solve it again")
  player.tab.visit("/")
  expect player.tab.address() == "/?play=2"
}

test "each puzzle's panes are kept, through a reload too" {
  player = open_scene(3)
  player.click(near(1, 1))
  player.tab.visit("/?play=1")
  expect player.tallies() == ["0 of 1", "0 of 1", "0 of 3"]
  player.tab.visit("/?play=3")
  expect player.tallies() == ["1 of 1", "0 of 2", "0 of 6"]
}

test "two tabs on one puzzle share their moves, and neither can undo the other's" {
  (first, second) = (open_scene(1), open_scene(1))
  first.click(near(2, 2))
  second.click(far(6, 1))
  expect first.tallies() == ["1 of 1", "0 of 1", "1 of 3"] and second.tallies() == first.tallies()
  expect first.tab.is_disabled("Undo")
}

test "a puzzle can be played while nothing can be saved" {
  player = Player { tab: open_tab("/") }
  player.tab.set_storage_full(true)
  player.solve_first()
  expect player.tab.is_visible("Solve it again")
}

test "a broken link and a damaged record still give a puzzle" {
  tab = open_blank_tab()
  tab.store(:local, "record", `{"boards":[{"code":"1","marks":"##"}],"solved":[99]}`)
  tab.visit("/?play=nonsense")
  expect tab.is_visible("That link doesn't lead to a puzzle, so here's another.")
  expect Player { tab }.tallies() == ["0 of 1", "0 of 1", "0 of 3"]
}

test "a link can hold a whole puzzle, and the setter removes its hidden square" {
  // This has two near squares side by side, and a far one that's always in their shadow.
  player = Player { tab: open_tab("/?play=cut-small-gentle-hop-sea-060000000800000000") }
  expect player.tallies() == ["0 of 2", "0 of 0", "0 of 0"]
  player.click(near(2, 1))
  player.click(near(3, 1))
  expect player.status() == "Applause for whoever cut this one."
}

test "the heading of a Gentle link says if it takes counting" {
  tab = open_tab("/?play=improvised-medium-gentle-6")
  expect tab.texts(css("h2")) == ["Improvisation 6 Gentle, takes counting"]
  tab.visit("/?play=improvised-medium-gentle-7")
  expect tab.texts(css("h2")) == ["Improvisation 7 Gentle"]
}

test "a link of any kind has that warning just when its hints count, unless it's Fiendish" {
  set_time_limit(2m)
  tab = open_tab("/")
  others = ["gentle", "tricky", "fiendish"].flat_map(level => [
    "improvised-medium-{level}-108",
    "improvised-medium-{level}-109",
    "cut-small-{level}-sway-dusk-720040088861000000",
    "cut-small-{level}-hop-sea-060000000800000000",
  ])

  for code in List.filled_by(12, i => "{i + 1}") + others {
    tab.visit("/?play={code}")
    heading = tab.texts(css("h2"))[0]
    expect heading.ends_with("takes counting")
      == (hints_count(code) and not heading.contains("Fiendish"))
  }
}

test "an improvisation leads to another, and only a solved scene counts as solved" {
  player = open_scene(1)
  player.click(near(2, 2))
  player.tab.visit("/?play=improvised-small-gentle-7")
  while player.tab.count(css(".hint-button")) == 1 { player.tab.click(css(".hint-button")) }
  wait(2s)
  player.tab.click("Next")
  expect player.tab.address().starts_with("/?play=improvised-small-gentle-")
  expect player.tab.is_visible("Hint")
  player.tab.click("Program")
  expect player.tab.is_visible("0 of 12 solved")
}

// rules/links.tests has this puzzle too. Here the setter runs as JavaScript, on a record from an
// earlier visit.
test "an old link gives its old puzzle in the browser, with the panes that were saved for it" {
  marks = ["..#. x...", "..#.. ..... ....x", "........ #......."].join("").replace(" ", "")
  board = `{"code":"improvised-small-fiendish-7","marks":"` + marks.pad_end(71, '.') + `"}`
  player = Player { tab: open_blank_tab() }
  player.tab.store(:local, "record", `{"boards":[` + board + `],"solved":[]}`)
  player.tab.visit("/?play=improvised-small-fiendish-7")
  expect player.tallies() == ["1 of 2", "1 of 3", "1 of 4"]
  expect player.read_view(:right)
    == ["..??????", "#.??????", "??????..", "??????..", "????oooo", "????oooo"]

  for cell in [near(3, 2), middle(4, 3), middle(5, 3), far(4, 3), far(3, 4), far(4, 5)] {
    player.click(cell)
  }

  expect player.tab.is_visible("Solve it again")
}

test "a friend's half-finished puzzle is still there after the 30th improvisation is solved" {
  set_time_limit(2m)
  player = Player { tab: open_tab("/?play={friends_link}") }
  player.click(near(2, 1))

  // The first 29 are solved without the page, which would take minutes.
  var record = player.saved_record()
  for seed in 1..30 {
    place = Place.improvised(:small, :gentle, u32(seed))
    record.keep_board(place, :small, place.staging().panes)
  }

  player.save_record(record)
  player.tab.visit("/?play=improvised-small-gentle-30")
  for cell in Place.improvised(:small, :gentle, 30).staging().panes.squares(:small) {
    player.click(cell)
  }

  player.tab.visit("/?play={friends_link}")
  expect player.tallies() == ["1 of 4", "0 of 1", "0 of 6"]
  for seed in [1, 2, 30] {
    player.tab.visit("/?play=improvised-small-gentle-{seed}")
    expect player.tab.is_visible("Solve it again") == (seed != 1)
  }
}

const three_near_squares = Panes.from_pictures("###", "", "")

test "a tab that missed another's save doesn't write over it" {
  player = open_scene(1)
  player.save_panes(:scene(1), three_near_squares, is_heard: false)
  player.click(far(2, 1))
  player.tab.reload()
  expect player.tallies() == ["3 of 1", "0 of 1", "1 of 3"]
}

test "every move ends the same way, whether or not the tab had heard of another's save" {
  set_time_limit(2m)
  move = each("press", "ctrl+z", "ctrl+shift+z", "h", "clear")
  scene = each(1, 2)
  endings = [true, false].map(is_heard => {
    player = Player { tab: open_tab("/?play=1", browser: "{is_heard}") }

    // This leaves a move to undo, one to redo, and a hint to take.
    for key in ["h", "h", "h", "h", "ctrl+z", "h"] { player.tab.press(key) }
    player.save_panes(:scene(scene), three_near_squares, is_heard: is_heard)
    match move {
      "press" => player.click(far(2, 1))
      "clear" => player.tab.click("Clear the panes")
      else => player.tab.press(move)
    }

    (player.tallies(), player.tab.stored(:local, "record"))
  })

  expect endings[0] == endings[1]
}
