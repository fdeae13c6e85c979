test "a mouse's Back and Forward buttons leave the panes alone" {
  expect mark_for(each(3, 4), :paper) is none
}

test "just the two buttons that the help describes make a mark" (tool: Mark) {
  // A browser numbers up to 32 buttons, and a pen's eraser is one of them.
  marks = List.filled_by(32, button => mark_for(button, tool))
  expect marks[0] == tool and marks[2] == :clear
  expect marks.count(mark => mark is not none) == 2
}
