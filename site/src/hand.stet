// Where the player's fingertip is, and whether it's pressed. A pointer or the keyboard can work it.
import ./rules/geometry { Point, side }

// The arrow keys start slowly, for aiming, and speed up. These are in lengths a tick.
const first_key_speed = 120
const key_acceleration = 22
const top_key_speed = 480

// This is none once the pointer that aimed it has left the chamber.
pub var at: Point? = none

// The pointer that last aimed it, which is none if the keys did.
var aiming_pointer: Int? = none

// The fingers that are down, in the order that they came. A pressed mouse or pen counts as one.
data Finger { id: Int, at: Point }
var fingers: List<Finger> = []

var held_keys = Set<Text>()
var key_speed = first_key_speed

live is_pressed = not @fingers.is_empty() or @held_keys.has(" ")
pub live press: Point? = if @is_pressed { @at } else { none }

pub fn pointer_down(event: PointerEvent) {
  if event.button != 0 { return }
  @fingers.push(Finger { id: event.id, at: point_of(event) })
  follow_fingers()
}

pub fn pointer_move(event: PointerEvent) {
  // A finger can't hover, so one that isn't counted was down before a pause.
  if @fingers.is_empty() and not event.touch {
    (@at, @aiming_pointer) = (point_of(event), event.id)
  }

  for edit finger in @fingers {
    if finger.id == event.id { finger.at = point_of(event) }
  }

  follow_fingers()
}

pub fn pointer_up(event: PointerEvent) {
  @fingers.retain(finger => finger.id != event.id)
  follow_fingers()
}

fn follow_fingers() {
  if @fingers.last() is some(latest) { (@at, @aiming_pointer) = (latest.at, latest.id) }
}

// A resting mouse leaves too, when a dialog covers the chamber.
pub fn pointer_leave(event: PointerEvent) {
  if @press is none and @aiming_pointer == event.id { @at = none }
}

pub fn key_down(event: KeyEvent) {
  if event.ctrl or event.alt or event.meta { return }
  if event.key is not ("ArrowLeft" | "ArrowRight" | "ArrowUp" | "ArrowDown" | " ") { return }
  event.prevent_default()
  @held_keys.add(event.key)
  if @at is none { place(Point { x: side / 2, y: side / 8 }) }
}

pub fn key_up(event: KeyEvent) { @held_keys.swap_remove(event.key) }

// A held key repeats into whatever has the focus by then, such as the dialog that it has just
// opened. These ones mustn't close, press or scroll anything there.
pub fn stifle_repeat(event: KeyEvent) {
  if event.repeat and event.key is "Escape" | "Enter" | " " { event.prevent_default() }
}

// A key that's let go while something else has the focus is never reported.
pub fn release_keys() { @held_keys = Set<Text>() }

pub fn let_go() {
  @fingers = []
  release_keys()
}

// Puts the fingertip somewhere for the keys to steer from, unless a pointer is holding it down.
pub fn place(point: Point?) {
  if @fingers.is_empty() { (@at, @aiming_pointer) = (point, none) }
}

// Moves the fingertip by one tick's worth of the arrow keys.
pub fn follow_keys() {
  (across, up) = (axis("ArrowLeft", "ArrowRight"), axis("ArrowDown", "ArrowUp"))
  if across == 0 and up == 0 {
    @key_speed = first_key_speed
  } else if @at is some(from) {
    @at = from.plus(Point { x: across * @key_speed, y: up * @key_speed }).kept_inside()
    @aiming_pointer = none
    @key_speed = min(@key_speed + key_acceleration, top_key_speed)
  }
}

fn axis(backward: Str, forward: Str) -> Int {
  (if @held_keys.has(forward) { 1 } else { 0 }) - (if @held_keys.has(backward) { 1 } else { 0 })
}

// The event gives pixels from the top left, and the chamber may be drawn at any size.
fn point_of(event: PointerEvent) -> Point {
  scale = F64(side) / event.width
  Point {
    x: (event.x * scale).to_int_clamped(0, side),
    y: side - (event.y * scale).to_int_clamped(0, side),
  }
}
