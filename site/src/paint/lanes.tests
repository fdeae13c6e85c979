import ../rules/answers { answer_for }
import ../rules/examples { hints_of, sample, sample_count }
import ../rules/optics { Depth, Spot, Wall }
import ../rules/setter { scatter, set_puzzle }
import ./drawn_ray { expect_own_cells, to_far_pane, to_wall }
import ./layout { Shape, workbench }
import ./plane { Point }

fn span(from: Point, to: Point) -> F64 { (to.x - from.x).hypot(to.y - from.y) }

// A hundred points that are evenly spaced along a path.
pub fn marks_along(path: [Point]) -> List<Point> {
  lengths = List.filled_by(path.size - 1, i => span(path[i], path[i + 1]))
  List.filled_by(100, step => {
    var left = lengths.sum() * (F64(step) + 0.5) / 100.0, leg = 0
    while left > lengths[leg] {
      left -= lengths[leg]
      leg += 1
    }

    path[leg].toward(path[leg + 1], left / lengths[leg])
  })
}

// Whether a ray's dark edge, or one of its dots, would touch a line that ran through this point.
fn touches(path: [Point], point: Point) -> Bool {
  for i in 1..path.size {
    (leg, reach, length) = (path[i] - path[i - 1], point - path[i - 1], span(path[i - 1], path[i]))
    is_beside = 0.0 <= leg.x * reach.x + leg.y * reach.y <= length * length
    if is_beside and (leg.x * reach.y - leg.y * reach.x).abs() < 3.7 * length { return true }
  }

  path.any(dot => span(dot, point) < 4.8)
}

// Up to four rays can be counted. With more, a ray only has to show from under the other color.
fn rivals_of(ray: Ray, rays: [Ray]) -> List<Ray> {
  if rays.size <= 4 { return rays.filter(other => other != ray) }
  painted_later = rays[(rays.find(ray) else panic("not one of the rays")) + 1..]
  painted_later.filter(other => other.color != ray.color)
}

fn expect_rays_to_show(hint: Hint, wall: Wall) {
  for shape in Shape.all {
    layout = workbench(shape, wall)
    rays = bright_rays(layout, hint)
    spots = hint.lit + hint.dark
    expect rays.size == spots.size and spots.all(spot => rays.any(ray => ray.spot == spot))
    for ray in rays {
      expect ray.color == if hint.lit.has(ray.spot) { brush.lit_ray } else { brush.dark_ray }
      expect_own_cells(ray, layout)

      // It ends at the far pane while the lamp is elsewhere. A third of it has to show, and the
      // rest of these 40 marks are for the ring to cover.
      others = rivals_of(ray, rays).map(to_wall)
      for path in [to_far_pane(ray), to_wall(ray)] {
        expect marks_along(path).count(mark => not others.any(it => touches(it, mark))) >= 40
      }
    }
  }
}

test "each bright ray of a scene's hints and answers shows, and goes through its own cells" {
  set_time_limit(2m)
  puzzle = sample(each(0..sample_count))
  answers = puzzle.solution.squares(puzzle.clues.wall).map(cell => answer_for(cell, puzzle))
  for hint in hints_of(puzzle) + answers { expect_rays_to_show(hint, puzzle.clues.wall) }
}

test "so does each of any Fiendish improvisation's hints" (wall: Wall, seed: u16) {
  set_time_limit(2m)
  for hint in hints_of(set_puzzle(scatter(wall, seed), wall, :fiendish, seed)) {
    expect_rays_to_show(hint, wall)
  }
}

test "so do four rays in one column, which have to share its width" {
  seed = each(3173, 11757)
  for hint in hints_of(set_puzzle(scatter(:large, seed), :large, :fiendish, seed)) {
    expect_rays_to_show(hint, :large)
  }
}

type Picks = List<u16> where 1 <= it.size <= 8

// A shared puzzle can have any argument that the README allows. Its dark rays cross the ringed
// cell, and each has its own cell on the crowded pane. Lit rays clear their other cells.
test "so does each ray of any argument" (wall: Wall, ringed: u16, crowded: Depth, picks: Picks) {
  cell = pick(wall.cells(), ringed)
  var dark = List<Spot>(), lit = List<Spot>()
  for number in picks {
    spot = pick(wall.spots().filter(it => it.crosses(cell)), number)
    if not dark.any(it => it.crosses(spot.crossing(crowded))) { dark.push(spot) }
  }

  clear_spots = wall.spots().filter(
    spot => not spot.crosses(cell) and not dark.any(it => spot.crosses(it.crossing(crowded)))
  )

  for i, spot in dark {
    for depth in Depth.all {
      rays = clear_spots.filter(it => it.crosses(spot.crossing(depth)))
      if not rays.is_empty() and not rays.any(it => lit.has(it)) {
        lit.push(pick(rays, picks[i] / 3))
      }
    }
  }

  expect_rays_to_show(Hint { cell, holds_paper: true, reason: :only_way, dark, lit }, wall)
}

fn pick<T: Copy>(items: [T], number: u16) -> T { items[Int(number) % items.size] }
