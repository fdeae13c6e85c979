// Where a hint's bright rays run. Rays that cross the same cells would hide each other, so they
// move aside into lanes within those cells.
import ../rules/hints { Hint }
import ../rules/optics { Lamp }
import ./brush
import ./drawn_ray { Ray }
import ./layout { Layout }

// The first lanes run beside a ray's usual path, and hardly bend it. The last four are pressed
// against their margins, which spaces them evenly across every cell.
table Lane    | shift: F64 | margin: F64 {
  just_before | -0.13      | 0.12
  just_after  | 0.13       | 0.12
  before      | -0.38      | 0.12
  after       | 0.38       | 0.12
  first       | -1.0       | 0.12
  second      | -1.0       | 0.37
  third       | 1.0        | 0.37
  fourth      | 1.0        | 0.12
}

// With more rays than this, those of one color may merge.
const most_countable = 4

// A ray shows where it's this far from the others, and should do so for this share of its length.
const clearance = 4.2
const ample_share = 0.7

data Plan { rays: List<Ray>, crowding: F64 }

// They're in the order to paint them. The gold ones come last, so no number of blue ones hides
// them.
pub fn bright_rays(layout: Layout, hint: Hint) -> List<Ray> {
  blue = hint.dark.map(spot => Ray(layout, spot, brush.dark_ray))
  gold = hint.lit.map(spot => Ray(layout, spot, brush.lit_ray))
  if blue.size + gold.size > most_countable { return part_colors(blue, gold, layout) }

  var best = Plan { rays: [], crowding: F64.max_value() }
  part_all(edit best, [], blue + gold, layout)
  best.rays
}

// Tries each way to place the waiting rays, until all of them show amply.
fn part_all(edit best: Plan, placed: [Ray], waiting: [Ray], layout: Layout) {
  // More rays can only add to this.
  crowding = placed.sum(ray => shortfall(ray, placed.filter(other => other.spot != ray.spot)))
  if crowding >= best.crowding { return }
  if waiting.first() is some(next) {
    for ray in choices(next, layout) { part_all(edit best, placed + [ray], waiting[1..], layout) }
  } else {
    best = Plan { rays: placed, crowding }
  }
}

// There are too many ways to try them all. So each gold ray has two turns to go where it leaves the
// blue ones most room, and they take what's left.
fn part_colors(blue: [Ray], take gold: List<Ray>, layout: Layout) -> List<Ray> {
  for turn in 0..2 * gold.size {
    i = turn % gold.size
    others = gold[..i] + gold[i + 1..]
    gold[i] = best_choice(gold[i], layout, moved => {
      rivals = others + [moved]
      blue.sum(ray => shortfall(clear_of(ray, rivals, layout), rivals))
    })
  }

  blue.map(ray => clear_of(ray, gold, layout)) + gold
}

// Staying where it is comes first, so it only moves if it has to.
fn choices(ray: Ray, layout: Layout) -> List<Ray> {
  usual = Ray(layout, ray.spot, ray.color)
  [ray] + Lane.all.map(lane => usual.shifted(layout, lane.shift, lane.margin))
}

fn best_choice(ray: Ray, layout: Layout, cost: fn(Ray) -> F64) -> Ray {
  choices(ray, layout).min_by(cost) else panic("there's always the usual path")
}

fn clear_of(ray: Ray, rivals: [Ray], layout: Layout) -> Ray {
  best_choice(ray, layout, moved => shortfall(moved, rivals))
}

// This is zero if the ray shows amply. It's cubed, so that one hidden ray counts for more than
// several that are nearly clear.
fn shortfall(ray: Ray, rivals: [Ray]) -> F64 {
  max(ample_share - share_showing(ray, rivals), 0.0).powi(3)
}

// How much of a ray is drawn depends on where the lamp is, so this is its worst share.
fn share_showing(ray: Ray, rivals: [Ray]) -> F64 {
  steps = 12
  whole = ray.path(ray.spot.lamp)
  ends = Lamp.all.map(lamp => ray.path(lamp).size - 1)
  var length = 0.0, showing = 0.0, worst = 1.0
  for end in 1..whole.size {
    (from, to) = (whole[end - 1], whole[end])
    stride = from.distance_to(to) / F64(steps)
    for step in 0..steps {
      point = from.toward(to, (F64(step) + 0.5) / F64(steps))
      length += stride
      if not rivals.any(rival => rival.passes_within(clearance, point)) { showing += stride }
    }

    if ends.has(end) { worst = min(worst, showing / length) }
  }

  worst
}
