// What each of a mouse's or a pen's buttons does on the stage. A finger counts as the main button.
import ./moves { Tool }

// These are the browser's numbers.
const main_button = 0
const right_button = 2

// The tool that a press uses, or none if the stage should ignore it.
pub fn tool_for(button: Int, tool: Tool) -> Tool? {
  if button == main_button { tool } else if button == right_button { :clear } else { none }
}
