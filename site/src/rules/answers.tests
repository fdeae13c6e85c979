import ./examples { far, middle, sample, sample_count, scene, spot_at }
import ./slow_model { arguments, model_rests_on, rests_directly_on, rule_for }

test "every cell is answered by the first rule that applies, and rests on what the model says" {
  set_time_limit(2m)
  puzzle = sample(each(0..sample_count))
  (by_hint, direct) = (arguments(puzzle), rests_directly_on(puzzle))
  for cell in puzzle.clues.wall.cells() {
    answer = answer_for(cell, puzzle)
    expect answer.cell == cell and answer.holds_paper == puzzle.solution.has_paper(cell)
    expect Set.of(answer.rests_on) == model_rests_on(cell, direct)
    expect Set.of(answer.rests_on).size == answer.rests_on.size

    // There's no faint blue ray but those of the squares that it rests on.
    expect answer.faint_dark.all(spot => answer.rests_on.any(square => spot.crosses(square)))
    has_faint = not (answer.faint_dark + answer.faint_lit).is_empty()
    expect has_faint == not answer.rests_on.is_empty()
    bright = (answer.dark.size, answer.lit.size)
    match rule_for(cell, puzzle) {
      1 => expect answer.reason == :zero_count and bright == (0, 0)
      2 => expect bright == (0, 1) and answer.lit[0].crosses(cell)
      3 => expect answer.reason == :only_way and bright.0 == 1 and bright.1 <= 2
      else => if by_hint.get(cell) is some(argument) {
        expect (answer.reason, answer.dark) == (argument.hint.reason, argument.hint.dark)
      } else {
        expect answer.reason == :pane_full and bright == (0, 0)
      }
    }
  }
}

test "two rays settle the far square that Hint leaves until late in scene 10" {
  answer = answer_for(far(8, 9), scene(10))
  expect answer.holds_paper and answer.dark == [spot_at(:right, 8, 9)]
  expect answer.lit.size == 1 and answer.lit[0].crosses(middle(5, 5))
  expect answer.faint_dark.is_empty() and answer.faint_lit.is_empty()
}

test "a square doesn't rest on those that Hint only happened to use for the ones that it does rest on" {
  answer = answer_for(middle(4, 3), scene(3))
  expect Set.of(answer.rests_on)
    == Set.of([far(1, 5), far(2, 5), far(1, 6), far(2, 4), far(3, 5), far(3, 6)])
}
