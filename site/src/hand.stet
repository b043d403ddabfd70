// Where the player's fingertip is, and whether it's pressed.
import ./rules/geometry { Point, side }

// This is none while the pointer is away from the chamber.
pub var at: Point? = none

// Of several fingers, the latest to come down is the fingertip.
var pressing_pointer: Int? = none

pub live press: Point? = if @pressing_pointer is none { none } else { @at }

pub fn pointer_down(event: PointerEvent) {
  if event.button != 0 { return }
  @pressing_pointer = event.id
  @at = point_of(event)
}

pub fn pointer_move(event: PointerEvent) {
  if @pressing_pointer is none or @pressing_pointer == event.id { @at = point_of(event) }
}

pub fn pointer_up(event: PointerEvent) {
  if @pressing_pointer == event.id { @pressing_pointer = none }
}

pub fn pointer_leave() {
  if @press is none { @at = none }
}

pub fn let_go() { @pressing_pointer = none }

// The event gives pixels from the top left, and the chamber may be drawn at any size.
fn point_of(event: PointerEvent) -> Point {
  scale = F64(side) / event.width
  Point {
    x: (event.x * scale).to_int_clamped(0, side),
    y: side - (event.y * scale).to_int_clamped(0, side),
  }
}
