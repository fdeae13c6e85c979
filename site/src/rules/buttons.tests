test "a mouse's Back and Forward buttons leave the panes alone" {
  expect mark_for(each(3, 4), :paper) is none
}
