// People keep links and send them, and saved panes are kept by their link. So a link has to give
// the puzzle that it always has. If a change to the setter, the solver or a scene fails one of
// these tests, don't update the test: leave old links as they are, and give new puzzles a new kind
// of code.
import codec
import sha256 { sha256 }
import ./optics { Cell, Depth, Lamp, Spot }
import ./place { Place }
import ./scenes { Scene }

fn staged(code: Str) -> Scene {
  (Place.from_code(code) else panic("a broken link")).staging()
}

// Draws a grid, with a space between its rows.
fn draw(columns: Int, rows: Int, letter: fn(Int, Int) -> Str) -> Text {
  List
    .filled_by(rows, row => List.filled_by(columns, column => letter(column, row)).join(""))
    .join(" ")
}

// All that a link decides: its play, its counts, the answer's three panes, and the three views. A
// spot is . if it's lit, o if it's dark, and ? if it's covered.
fn portrait(code: Str) -> List<Text> {
  scene = staged(code)
  (puzzle, wall) = (scene.puzzle(), scene.wall)
  panes = Depth.all.map(
    depth => draw(wall.pane_columns(depth), wall.pane_rows(depth), (column, row) => {
      if puzzle.solution.has_paper(Cell { depth, column, row }) { "#" } else { "." }
    })
  )

  views = Lamp.all.map(lamp => draw(wall.columns, wall.rows, (column, row) => {
    match puzzle.clues.sight(Spot { lamp, column, row }) {
      :lit => "."
      :dark => "o"
      :covered => "?"
    }
  }))

  counts = Depth.all.map(depth => "{puzzle.clues.quota(depth)}").join(" ")
  ["{scene.motion.name} {scene.gel.name} {counts}"] + panes + views
}

fn fingerprint(codes: [Text]) -> Text {
  codec.hex(sha256(codes.flat_map(portrait).join("\n"))[..8])
}

fn improvised_codes(wall: Str) -> List<Text> {
  ["gentle", "tricky", "fiendish"].flat_map(level => {
    [0, 1, 2, 3, 99_999, 4_294_967_295].map(seed => "improvised-{wall}-{level}-{seed}")
  })
}

// These drafts go from sparse to full, so the setter has hidden and doubtful squares to remove.
fn shared_codes(wall: Str, bytes: Int) -> List<Text> {
  ["gentle", "tricky", "fiendish"].flat_map(level => {
    ["10", "21", "a4", "6b", "ff"].map(byte => "cut-{wall}-{level}-rise-ember-{byte.repeat(bytes)}")
  })
}

test "an improvised link keeps its squares and its covered spots" {
  expect portrait("improvised-small-fiendish-7") == [
    "hop noon 2 3 4",
    "..#. ..#.",
    "..#.. ..... ...##",
    "........ #....... ...#.... ..#..... ...#.... ........",
    "????oo?? ????oo?? ??.o???? ??o.???? ??.o???? ??..????",
    "???????? ???????? ????oo?? ????oo?? ???????? ????????",
    "..?????? o.?????? ??????.. ??????.. ????oooo ????oooo",
  ]
}

test "a shared link keeps its squares and its covered spots" {
  expect portrait("cut-small-tricky-rise-ember-a4a4a4a4a4a4a4a4a4") == [
    "rise ember 3 5 12",
    "..#. .#.#",
    "..#.. #.#.. #..#.",
    "#..#..#. #..#..#. #..#..#. ......#. ...#.... ...#....",
    "??.ooooo ??.ooooo oo.ooooo oo.oooo. oo?????? oo??????",
    "???????? ???????? ???????? ???????? ??oo??oo ??oo??oo",
    "o.??o.o. o.??o.o. o.????o. oo????oo ??.o???? ??.o????",
  ]
}

test "so do improvised links of every size and level" {
  expect fingerprint(improvised_codes("small")) == "0e96033749a5c268"
  expect fingerprint(improvised_codes("medium")) == "76be5ea43b1823d5"
  expect fingerprint(improvised_codes("large")) == "1fe6b3d3f96eb9ba"
}

test "so do shared links of every size and level" {
  expect fingerprint(shared_codes("small", 9)) == "a00d0f6abdda6608"
  expect fingerprint(shared_codes("medium", 19)) == "9964b834b491715f"
  expect fingerprint(shared_codes("large", 23)) == "b3ca34fece0e28d0"
}

test "so do the twelve scenes" {
  expect List.filled_by(12, i => fingerprint(["{i + 1}"])) == [
    "24ae050c3cd093f4", "e3ca4314ac7939dd", "f324210edf315ac6", "02ead5d47268ca2d",
    "268ecc4316d5200c", "5642847d133a3ff8", "f967c13fa9e4a71c", "d67b20f34c81954b",
    "3eedfe3cd7a2f40b", "67c4591564bba120", "32a6cf9de657f0ba", "4ffb71c9ce43fa8f",
  ]
}

test "an improvised link keeps its motion and its light, whichever they are" {
  plays = List.filled_by(6, seed => staged("improvised-small-gentle-{seed}"))
  expect plays.map(scene => "{scene.motion.name} {scene.gel.name}")
    == ["sway dusk", "hop noon", "circle moon", "sway sea", "hop meadow", "circle ember"]
}
