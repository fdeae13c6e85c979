// The program of plays that are drawn by hand, from the easiest to the hardest.
import ./motion { Motion }
import ./optics { Wall }
import ./panes { Panes }
import ./puzzle { Puzzle }
import ./setter { Level, set_puzzle }

// The colored glass that's put over the lamp for a shadow play, from the wall's top to its foot.
pub table Gel | label: Str | top: Literal | foot: Literal {
  dusk        | "Dusk"     | "#f2789f"    | "#ffd98a"
  noon        | "Noon"     | "#7cc7f2"    | "#fff1c2"
  moon        | "Moon"     | "#7f8ff0"    | "#d9e6ff"
  sea         | "Sea"      | "#b7f3e4"    | "#2fa3c4"
  meadow      | "Meadow"   | "#fff3b0"    | "#8fd694"
  ember       | "Ember"    | "#ffd36b"    | "#f5703b"
}

pub data Scene {
  title: Text,
  // This says what the picture is, so it's kept back until the puzzle is solved.
  caption: Text,
  wall: Wall,
  level: Level,
  motion: Motion,
  gel: Gel,
  panes: Panes,
  // This decides which parts of the wall are covered.
  seed: Int = 0,
}

pub fn Scene.puzzle(self) -> Puzzle { set_puzzle(@panes, @wall, @level, @seed) }

pub const scenes: List<Scene> = [
  Scene {
    title: "First Steps",
    caption: "A big frog and a little frog are jumping for flies.",
    wall: :small,
    level: :gentle,
    motion: :hop,
    gel: :meadow,
    panes: Panes.from_pictures(
      ".... .#..",
      "..... ..... ...#.",
      """
        .....#..
        #.......
        .......#
        ........
        ........
        ........
        """,
    ),
  },
  Scene {
    title: "Match Point",
    caption: "The longest rally of the summer.",
    wall: :small,
    level: :gentle,
    motion: :sway,
    gel: :noon,
    panes: Panes.from_pictures(
      ".... ....",
      "..... ..#.. .....",
      """
        ........
        ........
        #......#
        #......#
        ........
        ...##...
        """,
    ),
  },
  Scene {
    title: "Hush",
    caption: "Snow falls on the cottage all night.",
    wall: :small,
    level: :tricky,
    motion: :fall,
    gel: :moon,
    panes: Panes.from_pictures(
      "..#. ....",
      ".#... ..... ...#.",
      """
        ........
        ........
        ........
        .#......
        ###.....
        #.#.....
        """,
    ),
  },
  Scene {
    title: "Fair Wind",
    caption: "A little boat runs home under the evening star.",
    wall: :small,
    level: :tricky,
    motion: :cross,
    gel: :dusk,
    panes: Panes.from_pictures(
      ".... ....",
      "..#.. .###. .....",
      """
        ........
        .......#
        ........
        ........
        #.#..#.#
        .#..#.#.
        """,
    ),
  },
  Scene {
    title: "Going South",
    caption: "Geese fly by: one close, one high, and two far away.",
    wall: :medium,
    level: :gentle,
    motion: :swim,
    gel: :dusk,
    panes: Panes.from_pictures(
      "..... .#.#. ..#..",
      "..#.#.. ...#... ....... ....... .......",
      """
        ...........
        ...........
        ...........
        ...........
        ...........
        ...........
        ...........
        #.#.....#.#
        .#.......#.
        """,
    ),
  },
  Scene {
    title: "Countdown",
    caption: "Three, two, one, and the rocket clears the tower.",
    wall: :medium,
    level: :tricky,
    motion: :rise,
    gel: :ember,
    panes: Panes.from_pictures(
      "..... ..... .....",
      "...#... ...#... ..###.. ..#.#.. .......",
      """
        .........#.
        .#.........
        ...........
        ..........#
        ##.........
        #..........
        ##.........
        #..........
        #........##
        """,
    ),
  },
  Scene {
    title: "Below the Surface",
    caption: "A fish noses through the weeds.",
    wall: :medium,
    level: :tricky,
    motion: :swim,
    gel: :sea,
    panes: Panes.from_pictures(
      "..... ..... .....",
      "....... .#.##.. ..####. .#.##.. .......",
      """
        ........#..
        .........#.
        ...........
        ...........
        ...........
        ...........
        #..........
        .#........#
        #....#...#.
        """,
    ),
  },
  Scene {
    title: "A Perfect Fit",
    caption: "The piece that you were waiting for, at last.",
    wall: :medium,
    level: :fiendish,
    motion: :fall,
    gel: :moon,
    panes: Panes.from_pictures(
      ".#... ..... .....",
      "....... ....... ..###.. ...#... .......",
      """
        ...........
        ...........
        ...........
        ...........
        ...........
        ...........
        ...........
        ###......##
        #####..####
        """,
    ),
  },
  Scene {
    title: "Right on Time",
    caption: "The evening train crosses the viaduct, and loses a race with a cloud.",
    wall: :large,
    level: :tricky,
    motion: :cross,
    gel: :dusk,
    panes: Panes.from_pictures(
      ".#.... ...... ......",
      "........ ....#.#. .##.###. ........ ........",
      """
        ..............
        ..............
        ..............
        ..............
        ..............
        ..............
        ##############
        .#...#..#...#.
        .#...#..#...#.
        """,
    ),
  },
  Scene {
    title: "Night Watch",
    caption: "The owl sees everything.",
    wall: :large,
    level: :tricky,
    motion: :circle,
    gel: :moon,
    panes: Panes.from_pictures(
      "...... ...... ......",
      "........ ........ ..#..#.. ........ ........",
      """
        .#..........#.
        ..#........#..
        ..####..####..
        .#....##....#.
        .#..........#.
        .#..........#.
        .#....##....#.
        ..####..####..
        ......##......
        """,
    ),
  },
  Scene {
    title: "The Long Way Round",
    caption: "A camel plods past the pyramid, under the only cloud.",
    wall: :large,
    level: :fiendish,
    motion: :cross,
    gel: :ember,
    panes: Panes.from_pictures(
      "#..... ...... ......",
      "....##.. ..#.#... .####... .#..#... ........",
      """
        ..............
        ..............
        ..............
        ..............
        ..............
        ..............
        ...........#..
        ..........###.
        .........#####
        """,
    ),
  },
  Scene {
    title: "Something Stirs",
    caption: "A whale comes up to blow, beside a very small boat.",
    wall: :large,
    level: :fiendish,
    motion: :swim,
    gel: :sea,
    panes: Panes.from_pictures(
      "...... .#.##. ..###.",
      ".....#.. ........ ........ ........ ........",
      """
        ....#.........
        ..#####.......
        ..............
        ..............
        ..............
        ..............
        ..............
        #.............
        .#...........#
        """,
    ),
  },
]
