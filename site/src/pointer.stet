// Turns what a mouse, a pen or a finger does on the stage into moves.
import page
import ./aim
import ./game
import ./paint/layout { Layout }
import ./paint/plane { Point }
import ./rules/buttons { tool_for }
import ./rules/moves { Target, Tool }
import ./rules/optics { Offset }
import ./show

// In a shadow play, the lamp takes a step each time that the pointer has moved this far.
const stride = 28.0

// What a drag has hold of.
type Grip = stroke(last: Point) | lamp_on_rail | lamp_in_play(pressed: Point, lamp: Offset)

// Only the pointer that pressed first is followed, until it's lifted.
data Drag { pointer: Int, grip: Grip, bar_height: F64? }

var drag: Drag? = none

// The bar under the stage keeps this height during a drag. If it followed its words, the stage
// would move under the pointer, and a click would become a drag across cells.
pub live held_bar_height = @drag?.bar_height

fn take_hold(event: PointerEvent, grip: Grip) {
  @drag = Drag { pointer: event.id, grip, bar_height: page.rect("#bar")?.height }
}

fn position(event: PointerEvent, layout: Layout) -> Point {
  Point { x: event.x, y: event.y } * (layout.shape.width / event.width)
}

pub fn press(event: PointerEvent, layout: Layout) {
  tool = tool_for(event.button, game.tool) else return
  if @drag is some(drag) and drag.pointer != event.id { return }
  point = position(event, layout)
  target = layout.target_at(point, aim.lamp)
  if show.is_on {
    take_hold(event, :lamp_in_play(point, show.lamp))
  } else if target is none and layout.is_on_rail(point) {
    take_hold(event, :lamp_on_rail)
    aim.move_lamp(layout.nearest_stop(point))
  } else {
    take_hold(event, :stroke(point))
    aim.point_at(target)
    if target is some(pressed) { press_target(pressed, tool) }
  }
}

fn press_target(target: Target, tool: Tool) {
  // A finger can't hover, so its first tap on another view only brings the lamp there.
  if target is :spot(spot) and spot.lamp != aim.lamp {
    aim.move_lamp(spot.lamp)
  } else {
    game.begin_stroke(target, tool)
  }
}

pub fn move(event: PointerEvent, layout: Layout) {
  point = position(event, layout)
  held = @drag else return hover(point, layout)
  if held.pointer != event.id { return }
  match held.grip {
    :stroke(last) => {
      sweep(last, point, layout)
      hover(point, layout)
      @drag = Drag { ..held, grip: :stroke(point) }
    }
    :lamp_on_rail => aim.move_lamp(layout.nearest_stop(point))
    :lamp_in_play(pressed, lamp) => {
      steps = (point - pressed) / stride
      show.carry_lamp(Offset { x: lamp.x + whole(steps.x), y: lamp.y + whole(steps.y) })
    }
  }
}

fn whole(steps: F64) -> Int { steps.round().to_int_clamped(-100, 100) }

fn hover(point: Point, layout: Layout) {
  if show.is_on { return }
  target = layout.target_at(point, aim.lamp)
  aim.point_at(target)
  if target is some(:spot(spot)) { aim.move_lamp(spot.lamp) }
}

// What a finger last touched stays marked, since that's its only way to look at a ray.
pub fn leave(event: PointerEvent) {
  if not event.touch { aim.point_at(none) }
}

// A quick drag is reported in leaps, so this visits the cells in between.
fn sweep(from: Point, to: Point, layout: Layout) {
  leap = to - from
  steps = (leap.x.hypot(leap.y) / 4.0).ceil().to_int_clamped(1, 500)
  for step in 1..=steps {
    point = from.toward(to, F64(step) / F64(steps))
    if layout.target_at(point, aim.lamp) is some(target) { game.continue_stroke(target) }
  }
}

pub fn release(event: PointerEvent) {
  if @drag?.pointer != event.id { return }
  @drag = none
  game.end_stroke()
}

pub fn cancel(event: PointerEvent) {
  if @drag?.pointer != event.id { return }
  @drag = none
  game.cancel_stroke()
}
