// A puzzle that someone has cut for themselves, in a form that fits in a link.
import codec
import ./motion { Motion, can_move }
import ./optics { Cell, Wall }
import ./panes { Panes }
import ./scenes { Gel }
import ./setter { Level, trimmed }

pub data Design { wall: Wall, level: Level, motion: Motion, gel: Gel, panes: Panes }
  // A link with no paper would lead nowhere.
  where not @panes.squares(@wall).is_empty()

// Returns none if its play would stand still.
pub fn Design.cut(wall: Wall, level: Level, motion: Motion, gel: Gel, panes: Panes) -> Design? {
  // There's a link just when the setter would keep a square whose shadow moves.
  claim (result is not none)
    == any cell: Cell { cell.depth != :far and trimmed(panes, wall).has_paper(cell) }

  if not can_move(trimmed(panes, wall), wall) { return none }
  Design { wall, level, motion, gel, panes }
}

// The paper is written in hex, with a bit for each of the wall's cells.
pub fn Design.code(self) -> Text {
  bytes = @wall.cells().chunks(8).map(cells => pack(cells, @panes))
  "{@wall.name}-{@level.name}-{@motion.name}-{@gel.name}-{codec.hex(bytes)}"
}

fn pack(cells: [Cell], panes: Panes) -> u8 {
  var byte: u8 = 0
  for bit, cell in cells {
    if panes.has_paper(cell) { byte |= 1 << bit }
  }

  byte
}

// Returns none for a code that's been damaged, or that has no paper. One with only far squares may
// have been sent by an earlier version, so it still opens.
pub fn Design.from_code(code: Str) -> Design? {
  [wall_name, level, motion, gel, hex] = code.split('-').list()[..] else return none
  wall = try Wall.from_name(wall_name)
  bytes = try codec.from_hex(hex)
  cells = wall.cells()
  if bytes.size != cells.size.ceil_div(8) { return none }

  var squares = List<Cell>()
  for i, cell in cells {
    if (bytes[i / 8] >> (i % 8)) & 1 == 1 { squares.push(cell) }
  }

  panes = Panes.with_paper(squares)
  if panes.squares(wall).is_empty() { return none }
  Design {
    wall,
    level: try Level.from_name(level),
    motion: try Motion.from_name(motion),
    gel: try Gel.from_name(gel),
    panes,
  }
}
