// What's kept between visits, and shared between tabs. drafts.tests has the workshop's cleared
// drafts.
import test_tabs { open_blank_tab, open_tab }
import ./player { Player, open_scene }
import ./rules/examples { far, friends_link, middle, near }
import ./rules/panes { Panes }
import ./rules/place { Place }

with test_tabs

test "each puzzle's panes are kept, through a reload too" {
  player = open_scene(3)
  player.click(near(1, 1))
  player.tab.visit("/?play=1")
  expect player.tallies() == ["0 of 1", "0 of 1", "0 of 3"]
  player.tab.visit("/?play=3")
  expect player.tallies() == ["1 of 1", "0 of 2", "0 of 6"]
}

test "two tabs on one puzzle share their moves, and neither can undo the other's" {
  (first, second) = (open_scene(1), open_scene(1))
  first.click(near(2, 2))
  second.click(far(6, 1))
  expect first.tallies() == ["1 of 1", "0 of 1", "1 of 3"] and second.tallies() == first.tallies()
  expect first.tab.is_disabled("Undo")
}

test "a puzzle can be played while nothing can be saved" {
  player = Player { tab: open_tab("/") }
  player.tab.set_storage_full(true)
  player.solve_first()
  expect player.tab.is_visible("Solve it again")
}

// rules/links.tests has this puzzle too. Here the setter runs as JavaScript, on a record from an
// earlier visit.
test "an old link gives its old puzzle in the browser, with the panes that were saved for it" {
  marks = ["..#. x...", "..#.. ..... ....x", "........ #......."].join("").replace(" ", "")
  board = `{"code":"improvised-small-fiendish-7","marks":"` + marks.pad_end(71, '.') + `"}`
  player = Player { tab: open_blank_tab() }
  player.tab.store(:local, "record", `{"boards":[` + board + `],"solved":[]}`)
  player.tab.visit("/?play=improvised-small-fiendish-7")
  expect player.tallies() == ["1 of 2", "1 of 3", "1 of 4"]
  expect player.read_view(:right)
    == ["..??????", "#.??????", "??????..", "??????..", "????oooo", "????oooo"]

  for cell in [near(3, 2), middle(4, 3), middle(5, 3), far(4, 3), far(3, 4), far(4, 5)] {
    player.click(cell)
  }

  expect player.tab.is_visible("Solve it again")
}

test "a friend's half-finished puzzle is still there after the 30th improvisation is solved" {
  set_time_limit(2m)
  player = Player { tab: open_tab("/?play={friends_link}") }
  player.click(near(2, 1))

  // The first 29 are solved without the page, which would take minutes.
  var crowded = player.saved_record()
  for seed in 1..30 {
    place = Place.improvised(:small, :gentle, u32(seed))
    crowded.keep_board(place, :small, place.staging().panes)
  }

  player.save_record(crowded)
  player.tab.visit("/?play=improvised-small-gentle-30")
  for cell in Place.improvised(:small, :gentle, 30).staging().panes.squares(:small) {
    player.click(cell)
  }

  player.tab.visit("/?play={friends_link}")
  expect player.tallies() == ["1 of 4", "0 of 1", "0 of 6"]
  for seed in [1, 2, 30] {
    player.tab.visit("/?play=improvised-small-gentle-{seed}")
    expect player.tab.is_visible("Solve it again") == (seed != 1)
  }
}

const three_near_squares = Panes.from_pictures("###", "", "")

test "a tab that missed another's save doesn't write over it" {
  player = open_scene(1)
  player.save_panes(:scene(1), three_near_squares, is_heard: false)
  player.click(far(2, 1))
  player.tab.reload()
  expect player.tallies() == ["3 of 1", "0 of 1", "1 of 3"]
}

test "every move ends the same way, whether or not the tab had heard of another's save" {
  set_time_limit(2m)
  move = each("press", "ctrl+z", "ctrl+shift+z", "h", "clear")
  scene = each(1, 2)
  endings = [true, false].map(is_heard => {
    player = Player { tab: open_tab("/?play=1", browser: "{is_heard}") }

    // This leaves a move to undo, one to redo, and a hint to take.
    for key in ["h", "h", "h", "h", "ctrl+z", "h"] { player.tab.press(key) }
    player.save_panes(:scene(scene), three_near_squares, is_heard: is_heard)
    match move {
      "press" => player.click(far(2, 1))
      "clear" => player.tab.click("Clear the panes")
      else => player.tab.press(move)
    }

    (player.tallies(), player.tab.stored(:local, "record"))
  })

  expect endings[0] == endings[1]
}
