// Where the player is looking: the cursor, and which of the lamp's positions lights the bench.
import ./rules/cursor { Cursor, moved }
import ./rules/moves { Target }
import ./rules/optics { Lamp, Offset, Spot, Wall }

pub var lamp = Lamp.center
var current = Cursor.nowhere

pub live pointed: Target? = if @current is :shown(target) { target } else { none }

pub fn point_at(target: Target?) { @current.point_at(target) }
pub fn move_cursor(by: Offset, wall: Wall) { point_at(moved(@current.place(), by, wall, @lamp)) }
pub fn hide_cursor() { @current.hide() }
pub fn reset_cursor() { @current = :nowhere }

// This leaves the cursor alone, even if it's on a spot.
pub fn show_lamp(to: Lamp) { @lamp = to }

pub fn move_lamp(to: Lamp) {
  @lamp = to
  if @pointed is some(:spot(spot)) { point_at(:spot(Spot { ..spot, lamp: to })) }
}
