// What's on the stage. Each place has a code, which is both its address and the name it's saved by.
import ./design { Design }
import ./motion { Motion }
import ./optics { Wall }
import ./panes { Panes }
import ./scenes { Gel, Scene, scenes }
import ./setter { Level, scatter, trimmed }

pub type SceneNumber = Int where 1 <= it <= scenes.size

// New improvisations have numbers below this, so that their titles are short.
pub const new_seeds = 100_000

pub type Place =
  | scene(number: SceneNumber)
  | improvised(wall: Wall, level: Level, seed: u32)
  | shared(design: Design)
  | workshop(wall: Wall)

// Passes over the seeds that don't suit the level. Their links still give the puzzles that they
// did.
pub fn Place.new_improvisation(wall: Wall, level: Level, first_seed: u32) -> Place {
  claim result is :improvised(its_wall, its_level, _) and (its_wall, its_level) == (wall, level)

  // It never takes counting if it's Gentle or Tricky, and always does if it's Fiendish.
  claim result.staging().puzzle().takes_counting() == (level == :fiendish)

  var seed = first_seed
  loop {
    place = Place.improvised(wall, level, seed)
    if place.staging().puzzle().takes_counting() == (level == :fiendish) { return place }
    seed = u32((Int(seed) + 1) % new_seeds)
  }
}

pub fn Place.code(self) -> Text {
  match self {
    :scene(number) => "{number}"
    :improvised(wall, level, seed) => "improvised-{wall.name}-{level.name}-{seed}"
    :shared(design) => "cut-{design.code()}"
    :workshop(wall) => "workshop-{wall.name}"
  }
}

pub fn Place.from_code(code: Str) -> Place? {
  if code.strip_prefix("cut-") is some(rest) { return :shared(try Design.from_code(rest)) }
  match code.split('-').list()[..] {
    [number] => :scene(try SceneNumber.of(try number.to_int()))
    ["improvised", wall, level, seed] => :improvised(
      try Wall.from_name(wall),
      try Level.from_name(level),
      try u32.of(try seed.to_int()),
    )
    ["workshop", wall] => :workshop(try Wall.from_name(wall))
    else => none
  }
}

pub fn Place.staging(self) -> Scene {
  match self {
    :scene(number) => Scene { ..scenes[number - 1], title: "{number}. {scenes[number - 1].title}" }
    :improvised(wall, level, seed) => Scene {
      title: "Improvisation {seed}",
      caption: "A dance for paper squares, which nobody has rehearsed.",
      wall,
      level,
      motion: [Motion.sway, Motion.hop, Motion.circle][seed % 3],
      gel: Gel.all[Int(seed) % Gel.all.size],
      panes: trimmed(scatter(wall, seed), wall),
      seed,
    }
    :shared(design) => Scene {
      title: "Cut by Hand",
      caption: "Applause for whoever cut this one.",
      wall: design.wall,
      level: design.level,
      motion: design.motion,
      gel: design.gel,
      panes: design.panes,
    }
    :workshop(wall) => Scene {
      title: "Workshop",
      caption: "",
      wall,
      level: :gentle,
      motion: :sway,
      gel: :dusk,
      panes: Panes(),
    }
  }
}
