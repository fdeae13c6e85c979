import ./optics { Depth }
import ./setter { trimmed }

test "every scene is drawn within its panes, and the setter keeps all of it" {
  for scene in scenes {
    drawn = Depth.all.sum(depth => scene.panes.paper_count(depth))
    expect scene.panes.squares(scene.wall).size == drawn
    expect trimmed(scene.panes, scene.wall) == scene.panes
  }
}

test "something moves in every scene's play" {
  for scene in scenes {
    path = scene.motion.path(scene.panes, scene.wall)
    expect Set.of(path.map(lamp => scene.panes.silhouette(scene.wall, lamp))).size >= 4
  }
}

test "a scene takes counting to solve if it's fiendish, and otherwise doesn't" {
  for scene in scenes {
    needs_counting = scene.puzzle().steps.any(step => step is :counting(_, _, _))
    expect (scene.title, needs_counting) == (scene.title, scene.level == :fiendish)
  }
}
