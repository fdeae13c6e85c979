import ./optics { Depth }

test "a place's code leads back to it" (number: SceneNumber, wall: Wall, level: Level, seed: u32) {
  design = Design { wall, level, motion: :hop, gel: :sea, panes: scatter(wall, seed) }
  for place in [
    Place.scene(number),
    Place.improvised(wall, level, seed),
    Place.shared(design),
    Place.workshop(wall),
  ] {
    expect Place.from_code(place.code()) == place
  }
}

test "a code that's been mangled leads nowhere" {
  for code in ["", "0", "13", "-1", "one", "improvised-huge-gentle-1", "improvised-small-gentle"] {
    expect Place.from_code(code) is none
  }
}

test "sixty improvisations, twenty on each wall, happen to have paper on every pane" {
  for seed in 0..60 {
    scene = Place.improvised(Wall.all[seed % 3], :gentle, u32(seed)).staging()
    expect Depth.all.all(depth => scene.panes.paper_count(depth) > 0)
  }
}
