// Undo in the workshop, where a cleared draft can be brought back. Cells count from 1 here.
import json
import test_tabs { open_tab }
import ./player { Player }
import ./rules/answers { far, middle, near }
import ./rules/optics { Cell, Wall }
import ./rules/record { Record }

with test_tabs

const draft: List<Cell> = [near(2, 1), middle(4, 3), far(1, 6)]

fn open_workshop() -> Player { Player { tab: open_tab("/?play=workshop-small") } }

fn cut_and_clear() -> Player {
  player = open_workshop()
  for cell in draft { player.click(cell) }
  player.tab.click("Clear the panes")
  player
}

fn saved_record(player: Player) -> Record {
  json.decode<Record>(player.tab.stored(:local, "record") else "\{}")
}

fn saved_draft(player: Player, wall: Wall) -> List<Cell> {
  saved_record(player).board(:workshop(wall), wall).squares(wall)
}

test "Undo brings back a cleared draft after another wall and a reload, and it's kept again" {
  player = cut_and_clear()
  player.tab.type("Wall", "Medium")
  expect player.tab.is_disabled("Undo")
  player.tab.type("Wall", "Small")
  player.tab.reload()
  expect player.tallies() == ["0", "0", "0"] and player.tab.is_enabled("Undo")
  player.tab.click("Undo")
  expect player.tallies() == ["1", "1", "1"] and player.tab.is_disabled("Undo")
  player.tab.reload()
  expect player.tallies() == ["1", "1", "1"] and saved_draft(player, :small) == draft
}

test "a cleared draft doesn't come back over paper from another tab" {
  first = cut_and_clear()
  open_workshop().click(far(3, 3))
  for _ in 0..2 {
    expect first.tab.is_disabled("Undo") and first.tallies() == ["0", "0", "1"]
    first.tab.press("ctrl+z")
    expect saved_draft(first, :small) == [far(3, 3)]
    first.tab.reload()
  }
}
