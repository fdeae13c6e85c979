// Undo in the workshop, where a cleared draft can be brought back.
import random
import test_tabs { css, open_blank_tab }
import ./player { Player, open_scene, open_workshop }
import ./rules/examples { far, middle, near }
import ./rules/optics { Cell, Depth, Wall }

with test_tabs

const draft: List<Cell> = [near(2, 1), middle(4, 3), far(1, 6)]

fn cut_and_clear() -> Player {
  player = open_workshop()
  for cell in draft { player.click(cell) }
  player.tab.click("Clear the panes")
  player
}

fn saved_draft(player: Player, wall: Wall) -> List<Cell> {
  player.saved_panes(:workshop(wall)).squares(wall)
}

test "Undo brings back a cleared draft after another wall and a reload, and it's kept again" {
  player = cut_and_clear()
  player.tab.type("Wall", "Medium")
  expect player.tab.is_disabled("Undo")
  player.tab.type("Wall", "Small")
  player.tab.reload()
  expect player.tallies() == ["0", "0", "0"] and player.tab.is_enabled("Undo")
  player.tab.click("Undo")
  expect player.tallies() == ["1", "1", "1"] and player.tab.is_disabled("Undo")
  player.tab.reload()
  expect player.tallies() == ["1", "1", "1"] and saved_draft(player, :small) == draft
}

test "a cleared draft doesn't come back over paper from another tab" {
  set_time_limit(2m)
  first = cut_and_clear()
  open_workshop().click(far(3, 3))
  for _ in 0..2 {
    expect first.tab.is_disabled("Undo") and first.tallies() == ["0", "0", "1"]
    first.tab.press("ctrl+z")
    expect saved_draft(first, :small) == [far(3, 3)]
    first.tab.reload()
  }
}

// A slow model of two tabs. Panes are lists of squares, and a tab's steps are the panes that Undo
// and Redo lead to.
data ModelWall { paper: List<Cell> = [], cleared: List<Cell>? = none }
data ModelTab { wall: Wall = :small, undos: List<List<Cell>> = [], redos: List<List<Cell>> = [] }
data Model { walls: List<ModelWall>, tabs: List<ModelTab> }

fn Model.open(edit self, tab: Int, wall: Wall) {
  @tabs[tab] = ModelTab { wall }
  if @walls[Int(wall)].cleared is some(cleared) { @tabs[tab].undos.push(cleared) }
}

// Returns the paper that was there. The other tab loses its steps, so it can't undo this.
fn Model.change(edit self, tab: Int, paper: List<Cell>, is_clearing: Bool) -> List<Cell> {
  wall = @tabs[tab].wall
  before = copy @walls[Int(wall)].paper
  @walls[Int(wall)] = ModelWall { paper, cleared: if is_clearing { before } else { none } }
  if @tabs[1 - tab].wall == wall { @open(1 - tab, wall) }
  before
}

fn Model.move(edit self, tab: Int, paper: List<Cell>, is_clearing: Bool) {
  before = @change(tab, paper, is_clearing)
  @tabs[tab].undos.push(before)
  @tabs[tab].redos.clear()
}

type Step = press | clear | undo | redo | other_wall | puzzle | reload

fn take_step(step: Step, cell: Cell, player: Player, tab: Int, edit model: Model) {
  wall = model.tabs[tab].wall
  paper = copy model.walls[Int(wall)].paper
  match step {
    :press => {
      Player { ..player, wall }.click(cell)
      model.move(tab, draft.filter(it => paper.has(it) != (it == cell)), false)
    }
    :clear => if not paper.is_empty() {
      player.tab.click("Clear the panes")
      model.move(tab, [], true)
    }
    :undo => {
      player.tab.press("ctrl+z")
      earlier = model.tabs[tab].undos.pop() else return
      before = model.change(tab, earlier, false)
      model.tabs[tab].redos.push(before)
    }
    :redo => {
      player.tab.press("ctrl+shift+z")
      later = model.tabs[tab].redos.pop() else return
      before = model.change(tab, later, later.is_empty())
      model.tabs[tab].undos.push(before)
    }
    :other_wall => {
      other = if wall == :small { Wall.medium } else { Wall.small }
      player.tab.type("Wall", other.label)
      model.open(tab, other)
    }
    :puzzle => {
      player.tab.click("Program")
      player.tab.click(css("a[href='?play=1']"))
      player.click(cell)
      player.tab.back()
      model.open(tab, wall)
    }
    :reload => {
      player.tab.reload()
      model.open(tab, wall)
    }
  }
}

test "whatever two tabs do, each wall's draft is kept, and Undo does what the rules say" {
  set_time_limit(5m)
  var rng = random.new(each(1, 2, 3))
  players = [open_workshop(), open_workshop()]
  var model = Model { walls: [ModelWall {}, ModelWall {}], tabs: [ModelTab {}, ModelTab {}] }
  steps = Step.all[..] + [Step.press, Step.press, Step.clear, Step.clear, Step.undo]
  var tab = 0
  for _ in 0..40 {
    if rng.below(4) == 0 { tab = 1 - tab }
    take_step(steps[rng.below(steps.size)], draft[rng.below(3)], players[tab], tab, edit model)
    for i, player in players {
      expected = model.tabs[i]
      paper = model.walls[Int(expected.wall)].paper
      expect player.tallies() == Depth.all.map(depth => "{paper.count(it => it.depth == depth)}")
      expect saved_draft(player, expected.wall) == paper
      expect player.tab.is_disabled("Undo") == expected.undos.is_empty()
      expect player.tab.is_disabled("Redo") == expected.redos.is_empty()
    }
  }
}

// Plays on from this tab's save in a browser of its own, and saves the result without a word.
fn miss_work(player: Player, work: fn(Player)) {
  other = Player { tab: open_blank_tab(browser: "other") }
  other.save_record(player.saved_record())
  other.tab.visit("/?play=workshop-small")
  work(other)
  player.save_record(other.saved_record(), is_heard: false)
}

test "Undo in a tab that missed another's save loses neither its paper nor the draft it cleared" {
  set_time_limit(2m)
  is_cleared = each(false, true)
  player = cut_and_clear()
  miss_work(player, other => {
    other.click(far(3, 3))
    if is_cleared { other.tab.click("Clear the panes") }
  })

  player.tab.click("Undo")
  expect player.tallies() == ["0", "0", "1"] and saved_draft(player, :small) == [far(3, 3)]
}

test "a draft isn't lost by clearing it again in a tab that missed the first time" {
  player = open_workshop()
  for cell in draft { player.click(cell) }
  miss_work(player, other => other.tab.click("Clear the panes"))
  player.tab.click("Clear the panes")
  player.tab.reload()
  player.tab.press("ctrl+z")
  expect saved_draft(player, :small) == draft
}

test "a draft that's cleared again by Redo can be brought back after a reload" {
  player = cut_and_clear()
  for button in ["Undo", "Redo"] { player.tab.click(button) }
  player.tab.reload()
  player.tab.press("ctrl+z")
  expect saved_draft(player, :small) == draft
}

test "a draft that's cleared while storage is full can be brought back after another wall" {
  player = open_workshop()
  player.tab.set_storage_full(true)
  for cell in draft { player.click(cell) }
  player.tab.click("Clear the panes")
  for wall in ["Medium", "Small"] { player.tab.type("Wall", wall) }
  player.tab.press("ctrl+z")
  expect player.tallies() == ["1", "1", "1"]
}

test "unlike a draft, a puzzle's cleared panes can't be brought back after a reload" {
  player = open_scene(1)
  player.click(far(3, 3))
  player.tab.click("Clear the panes")
  expect player.tab.is_enabled("Undo")
  player.tab.reload()
  expect player.tab.is_disabled("Undo")
}

test "once paper is placed after Clear, the old draft isn't saved, even if that's undone" {
  player = cut_and_clear()
  player.click(far(3, 3))
  player.tab.click("Undo")
  expect player.tallies() == ["0", "0", "0"] and player.tab.is_enabled("Undo")
  player.tab.reload()
  expect player.tallies() == ["0", "0", "0"] and player.tab.is_disabled("Undo")
}
