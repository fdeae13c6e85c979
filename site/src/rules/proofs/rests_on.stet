part of rests_on

pub spec fn is_first_find(i: Int, cell: Cell, steps: [Step]) -> Bool {
  0 <= i < steps.size and steps[i].square() == cell and not is_found_by(steps[..i], cell)
}

proof fn more_panes_rest_on_more(steps: [Step], fewer: [Depth], more: [Depth], clues: Clues) {
  require every depth in fewer { more.has(depth) }
  claim every cell in argument_rests_on(steps, fewer, clues) {
    argument_rests_on(steps, more, clues).has(cell)
  }

  if steps.last() is some(step) {
    earlier = steps[..steps.size - 1]
    more_panes_rest_on_more(earlier, fewer, more, clues)
    more_panes_rest_on_more(earlier, fewer, panes_relied_on(step, more, clues), clues)
    more_panes_rest_on_more(
      earlier,
      panes_relied_on(step, fewer, clues),
      panes_relied_on(step, more, clues),
      clues,
    )
  }
}

// If an argument rests on a square, it rests on whatever that does, which comes before it.
pub proof fn rests_on_earlier_squares(
  at: Int,
  i: Int,
  steps: [Step],
  depths: [Depth],
  clues: Clues,
) {
  spec squares = argument_rests_on(steps, depths, clues)

  require 0 <= at < squares.size and is_first_find(i, squares[at], steps)

  claim every cell in step_rests_on(i, steps, clues) { squares[..at].has(cell) }

  step = steps[steps.size - 1]
  earlier = steps[..steps.size - 1]
  if step.square() is some(cell) and depths.has(cell.depth) {
    wider = panes_relied_on(step, depths, clues)
    rest = argument_rests_on(earlier, wider, clues)
    if i == earlier.size {
      more_panes_rest_on_more(earlier, panes_relied_on(step, [], clues), wider, clues)
    } else if rest.find(squares[at]) is some(first) {
      prove first <= at and earlier[..i] == steps[..i]
      rests_on_earlier_squares(first, i, earlier, wider, clues)
    }
  } else {
    prove i < earlier.size and earlier[..i] == steps[..i]
    rests_on_earlier_squares(at, i, earlier, depths, clues)
  }
}
