// Where a hint's bright rays run. Rays that cross the same cells would hide each other, so they
// move aside into lanes within those cells.
import ../rules/hints { Hint }
import ../rules/optics { Spot }
import ./brush
import ./layout { Layout }
import ./plane { Point }

// The first lanes run beside a ray's usual path, and hardly bend it. The last four are pressed
// against their margins, which spaces them evenly across every cell.
table Lane    | shift: F64 | margin: F64 {
  just_before | -0.13      | 0.12
  just_after  | 0.13       | 0.12
  before      | -0.38      | 0.12
  after       | 0.38       | 0.12
  first       | -1.0       | 0.12
  second      | -1.0       | 0.37
  third       | 1.0        | 0.37
  fourth      | 1.0        | 0.12
}

// With more rays than this, those of one color may merge.
const most_countable = 4

// A ray shows where it's this far from the others, and should do so for this share of its length.
const clearance = 4.2
const ample_share = 0.7

// Its points are on the lamp, each pane, and the wall.
pub data Ray { spot: Spot, color: Text, points: List<Point> }

data Plan { rays: List<Ray>, crowding: F64 }

// They're in the order to paint them. The gold ones come last, so no number of blue ones hides
// them.
pub fn bright_rays(layout: Layout, hint: Hint) -> List<Ray> {
  blue = hint.dark.map(spot => Ray { spot, color: brush.dark_ray, points: layout.ray(spot) })
  gold = hint.lit.map(spot => Ray { spot, color: brush.lit_ray, points: layout.ray(spot) })
  if blue.size + gold.size > most_countable { return part_colors(blue, gold, layout) }

  var best = Plan { rays: [], crowding: F64.max_value() }
  part_all(edit best, [], blue + gold, layout)
  best.rays
}

// Tries each way to place the waiting rays, until all of them show amply.
fn part_all(edit best: Plan, placed: [Ray], waiting: [Ray], layout: Layout) {
  // More rays can only add to this.
  crowding = placed.sum(ray => ray.shortfall(placed.filter(other => other.spot != ray.spot)))
  if crowding >= best.crowding { return }
  if waiting.first() is some(next) {
    for ray in next.choices(layout) { part_all(edit best, placed + [ray], waiting[1..], layout) }
  } else {
    best = Plan { rays: placed, crowding }
  }
}

// There are too many ways to try them all. So each gold ray has two turns to go where it leaves the
// blue ones most room, and they take what's left.
fn part_colors(blue: [Ray], take gold: List<Ray>, layout: Layout) -> List<Ray> {
  for turn in 0..2 * gold.size {
    i = turn % gold.size
    others = gold[..i] + gold[i + 1..]
    gold[i] = gold[i].best_choice(layout, moved => {
      rivals = others + [moved]
      blue.sum(ray => ray.clear_of(rivals, layout).shortfall(rivals))
    })
  }

  blue.map(ray => ray.clear_of(gold, layout)) + gold
}

// Staying where it is comes first, so it only moves if it has to.
fn Ray.choices(self, layout: Layout) -> List<Ray> {
  [self] + Lane.all.map(lane => Ray {
    ..self,
    points: layout.shifted_ray(@spot, lane.shift, lane.margin),
  })
}

fn Ray.best_choice(self, layout: Layout, cost: fn(Ray) -> F64) -> Ray {
  @choices(layout).min_by(cost) else panic("there's always the usual path")
}

fn Ray.clear_of(self, rivals: [Ray], layout: Layout) -> Ray {
  @best_choice(layout, ray => ray.shortfall(rivals))
}

// This is zero if the ray shows amply. It's cubed, so that one hidden ray counts for more than
// several that are nearly clear.
fn Ray.shortfall(self, rivals: [Ray]) -> F64 {
  max(ample_share - share_showing(self, rivals), 0.0).powi(3)
}

// A ray stops at the far pane while the lamp is elsewhere, so this is the worse of its two lengths.
fn share_showing(ray: Ray, rivals: [Ray]) -> F64 {
  steps = 12
  var length = 0.0, showing = 0.0, shares = List<F64>()
  for leg in 0..4 {
    (from, to) = (ray.points[leg], ray.points[leg + 1])
    stride = from.distance_to(to) / F64(steps)
    for step in 0..steps {
      point = from.toward(to, (F64(step) + 0.5) / F64(steps))
      length += stride
      if not rivals.any(rival => rival.passes_near(point)) { showing += stride }
    }

    shares.push(showing / length)
  }

  min(shares[2], shares[3])
}

fn Ray.passes_near(self, point: Point) -> Bool {
  for leg in 0..4 {
    if point.distance_to_line(@points[leg], @points[leg + 1]) < clearance { return true }
  }

  false
}
