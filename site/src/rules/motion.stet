// The lamp's path in a shadow play. It moves in whole steps, so that shadows keep to the wall's
// cells as they do in a puzzle.
import ./optics { Offset, Wall }
import ./panes { Panes }

// Each is named for what the shadows do, and the lamp does the opposite.
pub table Motion | label: Str {
  sway           | "Sway"
  hop            | "Hop"
  circle         | "Circle"
  cross          | "Cross"
  swim           | "Swim"
  rise           | "Rise"
  fall           | "Fall"
}

// A far square's shadow stays where it is, wherever the lamp goes.
pub fn can_move(cast: Panes, wall: Wall) -> Bool {
  cast.squares(wall).any(cell => cell.depth != :far)
}

// One turn of the play, which then repeats. It starts from the picture that the player has solved.
pub fn Motion.path(self, panes: Panes, wall: Wall) -> List<Offset> {
  chosen = @route(panes, wall)
  picture = panes.silhouette(wall, Offset {})
  if chosen.any(lamp => panes.silhouette(wall, lamp) != picture) { return chosen }

  // The moving shadows stay off the wall, or behind scenery. A crossing always brings them out.
  Motion.cross.route(panes, wall)
}

fn Motion.route(self, panes: Panes, wall: Wall) -> List<Offset> {
  match self {
    :sway => [0, -1, -2, -3, -2, -1, 0, 1, 2, 3, 2, 1].map(x => Offset { x })
    :hop => [(0, 0), (-1, 1), (-2, 0), (-1, 1), (0, 0), (1, 1), (2, 0), (1, 1)].map(to_offset)
    :circle => [
      (0, 0), (1, 0), (1, 1), (0, 1), (-1, 1), (-1, 0), (-1, -1), (0, -1), (1, -1), (1, 0),
    ].map(to_offset)
    :cross => passage(panes, wall, step => Offset { x: -step })
    :swim => passage(panes, wall, step => Offset { x: -step, y: step.floor_div(2).floor_mod(2) })
    :rise => passage(panes, wall, step => Offset { y: step })
    :fall => passage(panes, wall, step => Offset { y: -step })
  }
}

fn to_offset(pair: (Int, Int)) -> Offset { Offset { x: pair.0, y: pair.1 } }

// Carries the moving shadows off one side of the wall, and brings them back from the other.
fn passage(panes: Panes, wall: Wall, at: fn(Int) -> Offset) -> List<Offset> {
  var first = 0, last = 0
  while has_moving_shadow(panes, wall, at(last)) { last += 1 }
  while has_moving_shadow(panes, wall, at(first - 1)) { first -= 1 }

  var path = List<Offset>()
  for step in 0..=last { path.push(at(step)) }
  for step in first..0 { path.push(at(step)) }
  path
}

fn has_moving_shadow(panes: Panes, wall: Wall, lamp: Offset) -> Bool {
  movers = panes.squares(wall).filter(cell => cell.depth != :far)
  Panes.with_paper(movers).silhouette(wall, lamp).has(true)
}
