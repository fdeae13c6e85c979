import test_tabs { css, open_tab, role, wait }
import ./player { Player }
import ./rules/counting { hints_count }

with test_tabs

test "the program shows a solved scene's picture, even once its panes are cleared" {
  player = Player { tab: open_tab("/") }
  player.solve_first()
  wait(2s)
  player.tab.click("Solve it again")
  player.tab.click("Program")
  expect player.tab.is_visible("1 of 12 solved") and player.tab.count(css(".curtain")) == 11
  expect player.tab.count(css(".poster rect")) == 9 + 4 + 3
  expect player.tab.count(css(`.poster rect[x="7"][y="2"]`)) == 1

  player.tab.click(css(".tickets b", text: "Night Watch"))
  expect player.tab.count(role(:dialog)) == 0
  expect player.tallies() == ["0 of 0", "0 of 2", "0 of 34"]
}

test "an improvisation has the wall and level that were asked for, and its link repeats it" {
  player = Player { tab: open_tab("/") }
  player.tab.click("Program")
  player.tab.type("Wall", "Small")
  player.tab.type("Level", "Fiendish")
  player.tab.click("New puzzle")
  expect player.tab.address().starts_with("/?play=improvised-small-fiendish-")
  friend = Player { tab: open_tab(player.tab.address(), browser: "friend") }
  expect friend.read_view(:left) == player.read_view(:left) and friend.tallies() == player.tallies()
}

fn link_takes_counting(player: Player) -> Bool {
  hints_count(player.tab.address().strip_prefix("/?play=") else panic("not a puzzle"))
}

test "a Fiendish puzzle from New puzzle or Next takes counting" {
  set_time_limit(2m)
  player = Player { tab: open_tab("/") }
  for _ in 0..4 {
    player.tab.click("Program")
    player.tab.type("Wall", "Small")
    player.tab.type("Level", "Fiendish")
    player.tab.click("New puzzle")
    expect link_takes_counting(player)
  }

  for _ in 0..2 {
    while player.tab.count(css(".hint-button")) == 1 { player.tab.click(css(".hint-button")) }
    wait(2s)
    player.tab.click("Next")
    expect link_takes_counting(player)
  }
}
