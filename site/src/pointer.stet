// Turns what a mouse, a pen or a finger does on the stage into moves.
import ./game
import ./paint/layout { Layout }
import ./paint/plane { Point }

// Only the pointer that pressed first is followed, until it's lifted.
data Drag { pointer: Int, last: Point, holds_lamp: Bool }

var drag: Drag? = none

fn position(event: PointerEvent, layout: Layout) -> Point {
  Point { x: event.x, y: event.y } * (layout.shape.width / event.width)
}

pub fn press(event: PointerEvent, layout: Layout) {
  if @drag is some(drag) and drag.pointer != event.id { return }
  point = position(event, layout)
  target = layout.target_at(point, game.lamp)
  @drag = Drag {
    pointer: event.id,
    last: point,
    holds_lamp: target is none and layout.is_on_rail(point),
  }

  game.point_at(target)
  match target {
    // A finger can't hover, so its first tap on another view only brings the lamp there.
    some(:spot(spot)) if spot.lamp != game.lamp => game.move_lamp(spot.lamp)
    some(pressed) => game.begin_stroke(pressed, if event.button == 2 { :clear } else { game.tool })
    none => if layout.is_on_rail(point) { game.move_lamp(layout.nearest_stop(point)) }
  }
}

pub fn move(event: PointerEvent, layout: Layout) {
  point = position(event, layout)
  if @drag is some(drag) {
    if drag.pointer != event.id { return }
    if drag.holds_lamp {
      game.move_lamp(layout.nearest_stop(point))
      return
    }

    sweep(drag.last, point, layout)
    @drag = Drag { ..drag, last: point }
  }

  target = layout.target_at(point, game.lamp)
  game.point_at(target)
  if target is some(:spot(spot)) { game.move_lamp(spot.lamp) }
}

// What a finger last touched stays marked, since that's its only way to look at a ray.
pub fn leave(event: PointerEvent) {
  if not event.touch { game.point_at(none) }
}

// A quick drag is reported in leaps, so this visits the cells in between.
fn sweep(from: Point, to: Point, layout: Layout) {
  leap = to - from
  steps = (leap.x.hypot(leap.y) / 4.0).ceil().to_int_clamped(1, 500)
  for step in 1..=steps {
    point = from + leap * (F64(step) / F64(steps))
    if layout.target_at(point, game.lamp) is some(target) { game.continue_stroke(target) }
  }
}

pub fn release(event: PointerEvent) {
  if @drag?.pointer != event.id { return }
  @drag = none
  game.end_stroke()
}

pub fn cancel(event: PointerEvent) {
  if @drag?.pointer != event.id { return }
  @drag = none
  game.cancel_stroke()
}
