// Where a hint's bright rays run.
import ../rules/hints { Hint }
import ../rules/optics { Spot }
import ./brush
import ./layout { Layout }
import ./plane { Point }

// Its points are on the lamp, each pane, and the wall.
pub data Ray { spot: Spot, color: Text, points: List<Point> }

pub fn bright_rays(layout: Layout, hint: Hint) -> List<Ray> {
  hint.lit.map(spot => Ray { spot, color: brush.lit_ray, points: layout.ray(spot) })
    + hint.dark.map(spot => Ray { spot, color: brush.dark_ray, points: layout.ray(spot) })
}
