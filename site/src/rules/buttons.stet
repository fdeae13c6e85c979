// What each of a mouse's or a pen's buttons does on the stage. A finger counts as the main button.
import ./panes { Mark }

// These are the browser's numbers.
const main_button = 0
const right_button = 2

// The mark that a press makes, or none if the stage should ignore it.
pub fn mark_for(button: Int, tool: Mark) -> Mark? {
  if button == main_button { tool } else if button == right_button { :clear } else { none }
}
