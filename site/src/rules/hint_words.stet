// What the page says of a hint, or of a question's answer.
import ./clues { Clues }
import ./hints { Hint }
import ./optics { Cell, Depth }
import ./panes { Mark, Panes }
import ./questions { Reply }

pub fn explain_reply(reply: Reply, clues: Clues, board: Panes) -> Text {
  words = explain(reply.hint, clues, board)
  waiting = reply.waiting else return words
  "{waiting.missing.with_noun("square is", "squares are")} missing before the “?” can be answered. {words}"
}

pub fn explain(hint: Hint, clues: Clues, board: Panes) -> Text {
  var text = argument(hint, clues, board.has_paper(hint.cell))
    + verdict(board.at(hint.cell), hint.holds_paper)
  if hint.reason != :pane_full and not hint.rests_on.is_empty() {
    text.add(" Faint rays prove the counted squares.")
  }

  lost = casualties(hint, clues, board)
  if not lost.is_empty() and not hint.confirms(board) {
    squares = if lost.size == 1 { "square has" } else { "squares have" }
    rays = if hint.lit.size == 1 { "ray" } else { "rays" }
    text.add(" On the gold {rays}, your {name_panes(lost)} {squares} to go.")
  }

  text
}

fn argument(hint: Hint, clues: Clues, has_paper: Bool) -> Text {
  pane = hint.cell.depth.name
  is_clear = if has_paper { "square has to go" } else { "cell is clear" }
  match hint.reason {
    :zero_count => "The {pane} pane holds no paper, so the ringed {is_clear}."
    :lit_ray => "This spot is lit, so its whole ray is clear. The ringed {pane} {is_clear}."
    :only_way => "Something stops the blue ray, since its spot is dark. {grounds(hint, clues)}"
      + "So the ringed {pane} cell holds paper."
    :counting(crowded) => {
      left = (hint.dark.size - 1).with_noun("square", "squares")
      "{hint.dark.size} dark rays cross the ringed {pane} cell. {grounds(hint, clues)}"
        + "The {crowded.name} pane has only {left} not yet proved, too few to stop them all. "
        + "So the ringed cell holds paper."
    }
    :pane_full => {
      quota = clues.quota(hint.cell.depth)
      rays_prove = if hint.faint_dark.size + hint.faint_lit.size == 1 {
        "ray proves"
      } else {
        "rays prove"
      }

      ones = if quota == 1 { "one" } else { "ones" }
      "The {pane} pane holds {quota.with_noun("square", "squares")}, and the faint {rays_prove} "
        + "the outlined {ones}. The ringed {if has_paper { "one has to go" } else { is_clear }}."
    }
  }
}

// Says why the dark rays' other cells are clear, in sentences that each end with a space.
fn grounds(hint: Hint, clues: Clues) -> Text {
  var text = ""
  cleared = hint.cells_cleared_by_light(clues)
  if not cleared.is_empty() {
    text.add(if hint.lit.size == 1 { "The gold ray clears " } else { "The gold rays clear " })
    text.add(if hint.dark.size == 1 { "its " } else { "their " })
    text.add(name_panes(cleared))
    text.add(if cleared.size == 1 { " cell. " } else { " cells. " })
  }

  for depth in Depth.all {
    if clues.quota(depth) == 0 { text.add("The {depth.name} pane holds no paper. ") }
  }

  for depth in hint.full_panes { text.add("The {depth.name} pane has no squares to spare. ") }
  text
}

table verdict(mark: Mark, holds_paper: Bool) -> Str {
  :blank | _     => ""
  :paper | true  => " Your square is right."
  :paper | false => " You placed it wrongly."
  :clear | true  => " You ruled it out wrongly."
  :clear | false => " Your mark is right."
}

// The player's other squares that taking the hint would take off.
fn casualties(hint: Hint, clues: Clues, board: Panes) -> List<Cell> {
  board.squares(clues.wall)
    .filter(cell => cell != hint.cell and hint.lit.any(ray => ray.crosses(cell)))
}

// Names the panes that these cells are on, as in "near and far".
fn name_panes(cells: [Cell]) -> Text {
  panes = Depth.all.filter(depth => cells.any(cell => cell.depth == depth))
  if panes.size == 3 {
    "near, middle and far"
  } else {
    panes.map(depth => depth.name).join(" and ")
  }
}
