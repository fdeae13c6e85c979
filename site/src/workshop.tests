import test_tabs { css, open_blank_tab, open_tab, wait }
import ./player { Player, middle_on, open_workshop }
import ./rules/examples { far, middle, near }
import ./rules/optics { Wall }
import ./rules/scenes { Gel }

with test_tabs

// The far square in the top row is hidden by the two near ones under every lamp.
fn cut_draft() -> Player {
  player = open_workshop()
  for cell in [near(2, 1), near(3, 1), far(5, 1), far(1, 6)] { player.click(cell) }
  player
}

test "the workshop starts empty, with nothing to share" {
  player = Player { tab: open_tab("/"), wall: :medium }
  player.tab.click("Program")
  player.tab.click("Open the workshop")
  expect player.status() == "Put paper on the panes to make a puzzle of your own."
  expect player.tab.is_disabled("Share") and player.tab.is_disabled("Rehearse")
  player.tab.press("h")
  player.click_at(player.on_wall(1, 1))
  expect player.tab.is_disabled("Undo")
}

test "the wall shows the draft's shadows, and a hidden square is crossed out until it shows" {
  player = cut_draft()
  expect player.tallies() == ["2", "0", "2"]
  expect player.read_view(:right)
    == ["#####...", "#####...", "#####...", "........", "........", "#......."]
  expect player.status()
    == "The setter will remove 1 crossed-out square, which a player couldn't find."
  expect player.color_at(player.layout().pane(:far).at(4.5, 0.2)) == "#e5484d"
  player.click(near(3, 1))
  expect player.status() == "The three views show all of your paper."
}

test "each wall has a draft of its own" {
  player = cut_draft()
  player.tab.type("Wall", "Large")
  expect player.tallies() == ["0", "0", "0"]
  player.tab.type("Wall", "Small")
  expect player.tallies() == ["2", "0", "2"]
}

test "a friend gets the puzzle as it was rehearsed, without its hidden square" {
  maker = cut_draft()
  maker.tab.click("Rehearse")
  maker.click(near(1, 1))
  maker.tab.type("Motion", "Rise")
  maker.tab.type("Light", "Sea")
  maker.tab.click("Share")
  maker.tab.type("Level", "Fiendish")
  maker.tab.click("Copy the link")
  (_, query) = (maker.tab.copied() else "").cut('?')
  expect query == "play=cut-small-fiendish-rise-sea-060000000000008000"

  friend = Player { tab: open_tab("/?{query else ""}", browser: "friend") }
  expect friend.tallies() == ["0 of 2", "0 of 0", "0 of 1"]
  maker.tab.click("Try it")
  expect maker.tallies() == friend.tallies()
  maker.tab.back()
  maker.tab.click("Rehearse")
  expect maker.tab.value("Motion") == "rise"
}

test "a rehearsal leaves out the hidden square, even where the lamp would show it" {
  player = cut_draft()
  player.tab.click("Rehearse")
  player.tab.click("Pause")
  wait(2s)
  player.tab.press_in(css("#stage"), "down")
  player.tab.press("down")
  wait(1s)
  expect player.read_play(gel: :dusk)[0] == "........"
    and player.read_play(gel: :dusk)[5] == "2......."
}

test "three shadows look alike while they're cut, and have three shades in every rehearsal's light" {
  set_time_limit(2m)
  player = open_workshop()
  for cell in [near(2, 1), middle(4, 3), far(1, 6)] { player.click(cell) }
  player.tab.hover(css("h1"))
  walls = [player.layout().wall, player.layout().view_from(:center)]
  for plane in walls {
    for (column, row) in [(3, 2), (6, 5), (1, 6)] {
      expect player.color_at(middle_on(plane, column, row)) == "#0a0710"
    }
  }

  player.tab.click("Rehearse")
  player.tab.click("Pause")
  wait(2s)
  for gel in Gel.all {
    player.tab.type("Light", gel.label)
    expect player.read_play(gel: gel)
      == [".000....", ".000....", ".000....", "........", ".....11.", "2....11."]
  }

  player.tab.click("Edit")
  expect walls.all(plane => player.color_at(middle_on(plane, 1, 6)) == "#0a0710")
}

test "the motion and the light that were rehearsed are still there after a reload" {
  maker = cut_draft()
  maker.tab.click("Rehearse")
  maker.tab.type("Motion", "Rise")
  maker.tab.type("Light", "Sea")
  maker.tab.reload()
  maker.tab.click("Rehearse")
  expect (maker.tab.value("Motion"), maker.tab.value("Light")) == ("rise", "sea")
}

fn shared_link(maker: Player) -> Text {
  maker.tab.click("Share")
  maker.tab.click("Copy the link")
  maker.tab.click("Close")
  maker.tab.copied() else panic("nothing was copied")
}

// A link holds all that a draft is made of, so it shows if any of that is lost.
test "a draft gives the same link in a tab that's open already, and on a later visit" {
  set_time_limit(2m)
  other = open_workshop()
  maker = cut_draft()
  maker.tab.click("Rehearse")
  maker.tab.type("Motion", "Fall")
  maker.tab.type("Light", "Ember")
  link = shared_link(maker)
  maker.tab.close()
  expect shared_link(other) == link
  other.tab.visit("/?play=1")
  other.tab.visit("/?play=workshop-small")
  expect shared_link(other) == link
}

test "Share offers no link while there's no paper, as after going back to an empty draft" {
  maker = Player { tab: open_tab("/?play=workshop-large") }
  maker.tab.type("Wall", "Small")
  maker.click(near(2, 1))
  maker.tab.click("Share")
  expect maker.tab.is_visible("Copy the link") and maker.tab.is_visible("Try it")
  maker.tab.back()
  expect not maker.tab.is_visible("Copy the link") and not maker.tab.is_visible("Try it")
}

const needs_actor = "The play needs a near or middle square to move, so there's no link yet."

test "a draft with only far squares gets no link until it has a nearer one" {
  maker = open_workshop()
  for column in 2..=4 { maker.click(far(column, 2)) }
  expect maker.tab.is_disabled("Share") and maker.tab.is_visible(needs_actor)
  maker.click(middle(3, 3))
  expect not maker.tab.is_visible(needs_actor)
  expect shared_link(maker).ends_with("?play=cut-small-tricky-sway-dusk-000010000700000000")
}

test "a link with only far squares that was sent already can still be solved" {
  player = Player { tab: open_tab("/?play=cut-small-gentle-sway-dusk-000000000700000000") }
  for column in 2..=4 { player.click(far(column, 2)) }
  expect player.status() == "Applause for whoever cut this one."
}

test "a middle square that the setter will remove doesn't count, in a rehearsal either" {
  maker = open_workshop()
  expect maker.tab.is_visible(needs_actor)
  for column in 3..=6 {
    for row in 1..=2 { maker.click(far(column, row)) }
  }

  maker.click(middle(3, 1))
  expect maker.status().starts_with("The setter will remove")
  expect maker.tab.is_disabled("Share") and maker.tab.is_visible(needs_actor)
  maker.tab.click("Rehearse")
  expect maker.tab.is_disabled("Share") and maker.tab.is_visible(needs_actor)
}

test "the link goes if another tab takes the last nearer square while Share is open" {
  (maker, other) = (cut_draft(), open_workshop())
  maker.tab.click("Share")
  other.click(near(2, 1))
  expect maker.tab.is_visible("Copy the link") and maker.tab.is_visible("Try it")
  other.click(near(3, 1))
  expect not maker.tab.is_visible("Copy the link") and not maker.tab.is_visible("Try it")
  expect maker.tab.texts(css("dialog [role=alert]")) == [needs_actor]
}

const counting_warning = "This puzzle takes counting, which players only expect of a Fiendish one."

test "Share warns if a Gentle or Tricky puzzle would take counting" {
  maker = open_workshop()
  for cell in [near(2, 1), near(1, 2), near(2, 2), near(3, 2), middle(5, 3)] { maker.click(cell) }
  for cell in [far(5, 1), far(5, 2), far(1, 3), far(2, 3), far(7, 3), far(8, 3)] {
    maker.click(cell)
  }

  maker.tab.click("Share")
  for level in ["Tricky", "Fiendish", "Gentle"] {
    maker.tab.type("Level", level)
    expect maker.tab.is_visible(counting_warning) == (level != "Fiendish")
  }

  maker.tab.click("Try it")
  expect maker.tab.address() == "/?play=cut-small-gentle-sway-dusk-720040088861000000"
  expect maker.tab.texts(css("h2")) == ["Cut by Hand Gentle, takes counting"]
}

test "Share still has the level that was tried, after Back and a reload" {
  set_time_limit(2m)
  maker = open_workshop()
  for cell in [near(2, 1), middle(4, 3), far(1, 6)] { maker.click(cell) }
  maker.tab.click("Share")
  expect maker.tab.value("Level") == "tricky"
  maker.tab.type("Level", "Fiendish")
  maker.tab.click("Try it")
  maker.tab.back()
  maker.tab.reload()
  expect shared_link(maker).ends_with("?play=cut-small-fiendish-sway-dusk-020020000000008000")
}

fn choose_level(maker: Player, level: Str) {
  maker.tab.click("Share")
  maker.tab.type("Level", level)
  maker.tab.click("Close")
}

// These are all the choices that a link holds, and none may undo another.
test "the level, the motion and the light are all kept, for every wall and in every tab" {
  set_time_limit(3m)
  is_level_first = each(false, true)
  (other, maker) = (open_workshop(), cut_draft())
  if is_level_first { choose_level(maker, "Gentle") }
  maker.tab.click("Rehearse")
  maker.tab.type("Motion", "Fall")
  maker.tab.type("Light", "Ember")
  if not is_level_first { choose_level(maker, "Gentle") }
  expect shared_link(maker).contains("cut-small-gentle-fall-ember-")
  maker.tab.close()
  expect shared_link(other).contains("cut-small-gentle-fall-ember-")
  for wall in Wall.all {
    other.tab.visit("/?play=workshop-{wall.name}")
    Player { ..other, wall }.click(near(2, 2))
    expect shared_link(other).contains("cut-{wall.name}-gentle-fall-ember-")
  }
}

test "a save from before levels were kept still has its motion and light, and is Tricky" {
  maker = Player { tab: open_blank_tab() }
  maker.tab.store(:local, "rehearsal", `{"motion":"rise","gel":"sea"}`)
  maker.tab.visit("/?play=workshop-small")
  maker.click(near(2, 1))
  expect shared_link(maker).contains("cut-small-tricky-rise-sea-")
}

test "a level that's chosen while storage is full is kept for the visit" {
  set_time_limit(2m)
  maker = cut_draft()
  maker.tab.set_storage_full(true)
  choose_level(maker, "Fiendish")
  expect shared_link(maker).contains("cut-small-fiendish-")
}

test "in a rehearsal, a cell under a middle shadow and a far one has the middle one's shade" {
  player = open_workshop()
  for cell in [middle(3, 1), far(4, 1), far(6, 1)] { player.click(cell) }
  player.tab.click("Rehearse")
  player.tab.click("Pause")
  wait(2s)
  expect player.read_play(gel: :dusk)[0] == "...112.."
}

test "two hidden squares are both crossed out, and both left out of the link" {
  maker = open_workshop()
  for cell in [near(2, 1), near(3, 1), far(5, 1), far(5, 2)] { maker.click(cell) }
  expect maker.status()
    == "The setter will remove 2 crossed-out squares, which a player couldn't find."
  maker.tab.click("Share")
  maker.tab.click("Try it")
  expect maker.tab.address() == "/?play=cut-small-tricky-sway-dusk-060000000000000000"
  expect maker.tallies() == ["0 of 2", "0 of 0", "0 of 0"]
}
