import test_tabs { css, open_blank_tab, open_tab, wait }
import ./player { Player, open_scene }
import ./rules/counting { hints_count }
import ./rules/examples { near, scene }
import ./rules/optics { Cell }
import ./rules/record { Record }

with test_tabs

test "Next leads on, and a later visit starts at the first scene that's unsolved" {
  player = Player { tab: open_tab("/") }
  player.solve_first()
  wait(2s)
  player.tab.click("Next")
  expect player.tab.texts(css("h2")) == ["2. Match Point Gentle"]
  expect player.tallies() == ["0 of 0", "0 of 1", "0 of 6"] and player.tab.is_disabled("Undo")
  player.tab.back()
  expect player.tab.is_visible("Solve it again")
  player.tab.visit("/")
  expect player.tab.address() == "/?play=2"
}

test "a broken link and a damaged record still give a puzzle" {
  tab = open_blank_tab()
  tab.store(:local, "record", `{"boards":[{"code":"1","marks":"##"}],"solved":[99]}`)
  tab.visit("/?play=nonsense")
  expect tab.is_visible("That link doesn't lead to a puzzle, so here's another.")
  expect Player { tab }.tallies() == ["0 of 1", "0 of 1", "0 of 3"]
}

test "a link can hold a whole puzzle, and the setter removes its hidden square" {
  // This has two near squares side by side, and a far one that's always in their shadow.
  player = Player { tab: open_tab("/?play=cut-small-gentle-hop-sea-060000000800000000") }
  expect player.tallies() == ["0 of 2", "0 of 0", "0 of 0"]
  player.click(near(2, 1))
  player.click(near(3, 1))
  expect player.status() == "Applause for whoever cut this one."
}

test "the heading of a Gentle link says if it takes counting" {
  tab = open_tab("/?play=improvised-medium-gentle-6")
  expect tab.texts(css("h2")) == ["Improvisation 6 Gentle, takes counting"]
  tab.visit("/?play=improvised-medium-gentle-7")
  expect tab.texts(css("h2")) == ["Improvisation 7 Gentle"]
}

test "a link of any kind has that warning just when its hints count, unless it's Fiendish" {
  set_time_limit(2m)
  tab = open_tab("/")
  others = ["gentle", "tricky", "fiendish"].flat_map(level => [
    "improvised-medium-{level}-108",
    "improvised-medium-{level}-109",
    "cut-small-{level}-sway-dusk-720040088861000000",
    "cut-small-{level}-hop-sea-060000000800000000",
  ])

  for code in List.filled_by(12, i => "{i + 1}") + others {
    tab.visit("/?play={code}")
    heading = tab.texts(css("h2"))[0]
    expect heading.ends_with("takes counting")
      == (hints_count(code) and not heading.contains("Fiendish"))
  }
}

test "an improvisation leads to another, and only a solved scene counts as solved" {
  player = open_scene(1)
  player.click(near(2, 2))
  player.tab.visit("/?play=improvised-small-gentle-7")
  while player.tab.count(css(".hint-button")) == 1 { player.tab.click(css(".hint-button")) }
  wait(2s)
  player.tab.click("Next")
  expect player.tab.address().starts_with("/?play=improvised-small-gentle-")
  expect player.tab.is_visible("Hint")
  player.tab.click("Program")
  expect player.tab.is_visible("0 of 12 solved")
}

// Solves a puzzle on the small wall, and returns the address that Next leads to.
fn next_after(code: Str, squares: [Cell], solved_scenes: List<Int>) -> Text {
  player = Player { tab: open_blank_tab() }
  player.save_record(Record { solved: solved_scenes })
  player.tab.visit("/?play={code}")
  for cell in squares { player.click(cell) }
  wait(2s)
  player.tab.click("Next")
  player.tab.address()
}

test "Next goes round to an earlier scene if no later one is unsolved" {
  all_but_2_and_4: List<Int> = [1, 3, 5, 6, 7, 8, 9, 10, 11, 12]
  expect next_after("4", scene(4).solution.squares(:small), all_but_2_and_4) == "/?play=2"
}

test "Next after the last unsolved scene improvises on that scene's wall, at its level" {
  all_but_3: List<Int> = [1, 2, 4, 5, 6, 7, 8, 9, 10, 11, 12]
  expect next_after("3", scene(3).solution.squares(:small), all_but_3)
    .starts_with("/?play=improvised-small-tricky-")
}

test "Next after a shared puzzle opens the first scene that's unsolved" {
  shared = "cut-small-gentle-hop-sea-060000000800000000"
  expect next_after(shared, [near(2, 1), near(3, 1)], [1, 2, 4]) == "/?play=3"
}

test "an improvisation can have a pane with no paper" {
  player = Player { tab: open_tab("/?play=improvised-small-gentle-205") }
  expect player.tallies() == ["0 of 2", "0 of 0", "0 of 4"]
}
