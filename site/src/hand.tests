import random
import test_tabs { BrowserTab, css, open_tab, wait }
import ./helpers/page { hover_at, is_warm, number_in, pixel_of, press_at, started, tally }
import ./rules/geometry { seed_site }

with test_tabs

const on_the_seed = seed_site(15, 2)

test "hovering is harmless, but a long press boils atoms out of the grain" {
  tab = started()
  hover_at(tab, on_the_seed)
  wait(2500ms)
  expect tally(tab, "Boiled away") == 0 and number_in(tab, css("#score")) >= 90
  tab.pointer_down()
  wait(2s)
  expect tally(tab, "Boiled away") >= 5
}

test "a press that's let go outside the chamber is over" {
  tab = started()
  press_at(tab, on_the_seed)
  tab.point_at(css("canvas"), 900.0, 700.0)
  tab.pointer_up()
  hover_at(tab, on_the_seed)
  wait(3s)
  expect tally(tab, "Boiled away") == 0
}

fn hold(tab: BrowserTab, key: Str, time: Duration) {
  tab.key_down(key)
  wait(time)
  tab.key_up(key)
}

test "the arrows steer the fingertip as far as the walls, and Space warms what's there" {
  tab = started()
  hold(tab, "left", 1500ms)
  hold(tab, "down", 750ms)
  hold(tab, "space", 750ms)
  expect is_warm(tab, seed_site(0, 1)) and not is_warm(tab, seed_site(15, 1))
}

test "Space heats while it's held, but not once the focus has left the chamber" {
  has_left = each(false, true)
  tab = started()
  tab.key_down("space")
  if has_left { tab.focus("Pause") }
  wait(3s)
  expect (tally(tab, "Boiled away") == 0) == has_left
}

test "a key that's let go during a pause doesn't stay down" {
  tab = started()
  tab.key_down("space")
  tab.press(each("p", "escape"))
  expect tab.is_visible("Paused")
  tab.key_up("space")
  tab.press("escape")
  wait(3s)
  expect not tab.is_visible("Paused") and tally(tab, "Boiled away") == 0
}

test "the chamber has the keys again after a pause by the button" {
  tab = started()
  tab.click("Pause")
  tab.click("Resume")
  expect tab.is_focused(css("canvas"))
}

// Whether the fingertip's circle is drawn round this point.
fn has_ring(tab: BrowserTab, center: Point) -> Bool {
  [-2500, 2500].all(x => is_warm(tab, center.plus(Point { x })))
}

test "the keys' aim outlasts a pause with the mouse resting on the chamber, until that moves" {
  tab = open_tab("/?rain=7")
  tab.set_frame_rate(4)
  tab.click("Play")

  // Half a second takes it 11,272 to the left of the middle.
  hold(tab, "left", 500ms)
  aim = Point { x: 3978, y: 3812 }
  wait(250ms)
  expect has_ring(tab, aim)
  for key in each(["p", "enter"], ["escape", "escape"]) { tab.press(key) }
  wait(250ms)
  expect has_ring(tab, aim) and not is_warm(tab, aim)
  hold(tab, "space", 500ms)
  expect is_warm(tab, aim)
  hover_at(tab, seed_site(22, 15))
  wait(500ms)
  expect has_ring(tab, seed_site(22, 15)) and not has_ring(tab, aim)
}

// These are in the air, where the rain takes 90 ticks to arrive.
table Spot | at: Point {
  left     | Point { x: 7000, y: 9000 }
  middle   | Point { x: 16_000, y: 9000 }
  right    | Point { x: 25_000, y: 9000 }
}

// At 20 frames a second, this is three ticks.
const frame = 50ms

fn touch(tab: BrowserTab, finger: Int, spot: Spot) {
  (x, y) = pixel_of(tab, spot.at)
  tab.finger_down(css("canvas"), x, y, finger: finger)
}

fn slide(tab: BrowserTab, finger: Int, spot: Spot) {
  (x, y) = pixel_of(tab, spot.at)
  tab.finger_move(css("canvas"), x, y, finger: finger)
}

fn heated_spots(tab: BrowserTab) -> List<Spot> {
  wait(2 * frame)
  Spot.all.filter(spot => is_warm(tab, spot.at))
}

test "a touch heats until it's interrupted, and lifting an earlier finger doesn't end it" {
  tab = started()
  (x, y) = pixel_of(tab, on_the_seed)
  tab.finger_down(css("canvas"), x, y)
  tab.cancel_touch()
  wait(2500ms)
  expect tally(tab, "Boiled away") == 0

  tab.finger_down(css("canvas"), 50.0, 50.0)
  tab.finger_down(css("canvas"), x, y, finger: 2)
  tab.finger_up()
  wait(2500ms)
  expect tally(tab, "Boiled away") >= 5
}

test "when a second finger lifts, the heat goes back to where the first is now" {
  tab = started(frame_rate: 20)
  touch(tab, 1, :left)
  touch(tab, 2, :right)
  slide(tab, 1, :middle)
  expect heated_spots(tab) == [:right]
  tab.finger_up(finger: 2)
  expect heated_spots(tab) == [:middle]
  slide(tab, 1, :left)
  expect heated_spots(tab) == [:left]
  tab.finger_up(finger: 1)
  expect heated_spots(tab) == []
}

test "when the first finger lifts, the heat stays under the second" {
  tab = started(frame_rate: 20)
  touch(tab, 1, :left)
  touch(tab, 2, :right)
  tab.finger_up(finger: 1)
  expect heated_spots(tab) == [:right]
  tab.finger_up(finger: 2)
  expect heated_spots(tab) == []
}

type Step = steer | dab | pause | hover(Spot) | leave

// Where the fingertip should be. `aim` is none while there should be no ring.
type Model { aim: Point? = none, is_aimed_by_keys: Bool = false }

fn Model.point_at(edit self, point: Point?) { (@aim, @is_aimed_by_keys) = (point, false) }

fn Model.use_keys(edit self) -> Point {
  if @aim is some(aim) { return aim }
  @is_aimed_by_keys = true
  Point { x: 15_250, y: 3812 }
}

fn take_step(tab: BrowserTab, edit model: Model, step: Step) {
  match step {
    :steer => {
      hold(tab, "up", frame)
      model.aim = model.use_keys().plus(Point { y: 426 })
      model.is_aimed_by_keys = true
    }
    :dab => {
      hold(tab, "space", 2 * frame)
      aim = model.use_keys()
      model.aim = aim
      expect is_warm(tab, aim)
    }
    :pause => {
      for key in ["p", "enter"] { tab.press(key) }
      if not model.is_aimed_by_keys { model.aim = none }
    }
    :hover(spot) => {
      hover_at(tab, spot.at)
      model.point_at(spot.at)
    }
    :leave => {
      tab.hover("Pause")
      if not model.is_aimed_by_keys { model.aim = none }
    }
  }
}

fn check_steps(steps: [Step]) {
  tab = started(frame_rate: 20)
  var model = Model {}
  for step in steps {
    take_step(tab, edit model, step)
    wait(2 * frame)
    for point in Spot.all.map(spot => spot.at) + [model.aim else Spot.left.at] {
      expect has_ring(tab, point) == (model.aim == point)
      expect not is_warm(tab, point)
    }
  }
}

// Generated parameters would take minutes in Chromium, so this draws a few sessions by hand.
fn drawn(seed: Int, choices: [Step]) -> List<Step> {
  var rng = random.new(seed)
  List.filled_by(10, _ => choices[rng.below(choices.size)])
}

test "the fingertip is where it was last aimed, however the keys, the mouse and pauses are mixed" {
  set_time_limit(120s)
  check_steps(drawn(each(0..8), [:steer, :dab, :pause, :hover(:left), :hover(:right), :leave]))
}

test "the heat is under the latest finger that's down, of those that came since the last pause" {
  set_time_limit(120s)
  tab = started(frame_rate: 20)
  var rng = random.new(each(0..8)), places = Map<Int, Spot>(), counted = List<Int>()
  for _ in 0..14 {
    (finger, spot) = (rng.between(1, 3), Spot.all[rng.below(3)])
    if rng.below(8) == 0 {
      for key in ["p", "enter"] { tab.press(key) }
      counted.clear()
    } else if not places.has(finger) {
      touch(tab, finger, spot)
      places[finger] = spot
      counted.push(finger)
    } else if rng.below(2) == 0 {
      slide(tab, finger, spot)
      places[finger] = spot
    } else {
      tab.finger_up(finger: finger)
      places.swap_remove(finger)
      counted.retain(other => other != finger)
    }

    expect heated_spots(tab) == if counted.last() is some(latest) { [places[latest]] } else { [] }
  }
}

test "a finger that was down before a pause doesn't take the keys' aim" {
  tab = started(frame_rate: 20)
  touch(tab, 1, :left)
  for key in ["p", "enter"] { tab.press(key) }
  hold(tab, "up", frame)
  slide(tab, 1, :right)
  tab.finger_up(finger: 1)
  tab.key_down("space")
  expect heated_spots(tab) == [:left]
}

test "an earlier finger that lifts outside the chamber leaves no heat behind" {
  tab = started(frame_rate: 20)
  touch(tab, 1, :left)
  touch(tab, 2, :middle)
  tab.finger_move(css("canvas"), 900.0, pixel_of(tab, Spot.left.at).1, finger: 1)
  for finger in [1, 2] { tab.finger_up(finger: finger) }
  expect heated_spots(tab) == [] and not is_warm(tab, Point { ..Spot.left.at, x: 30_400 })
}
