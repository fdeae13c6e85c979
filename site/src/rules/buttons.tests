test "a mouse's Back and Forward buttons leave the panes alone" {
  expect tool_for(each(3, 4), :paper) is none
}

test "just the two buttons that the help describes use a tool" (tool: Tool) {
  // A browser numbers up to 32 buttons, and a pen's eraser is one of them.
  tools = List.filled_by(32, button => tool_for(button, tool))
  expect tools[0] == tool and tools[2] == :clear
  expect tools.count(used => used is not none) == 2
}
