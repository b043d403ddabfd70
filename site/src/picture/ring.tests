import test_tabs { BrowserTab, wait }
import ../helpers/page { color_of, press_at, slide_to, started, tally }

with test_tabs

// This is on top of Ice with rain 41, ten seconds in.
const surface = Point { x: 15_250, y: 3964 }

// The gauge begins straight above the fingertip.
fn gauge_color(tab: BrowserTab, fingertip_at: Point) -> Text {
  color = color_of(tab, fingertip_at.plus(Point { x: 512, y: 2905 }))
  if color.r < 240 { "none" } else if color.g < 100 { "red" } else { "amber" }
}

fn is_warned(tab: BrowserTab) -> Bool { tab.is_visible("Too hot! Lift your finger.") }

test "the warning and the red gauge come in time to lift, and a replay has that gauge" {
  set_time_limit(120s)
  tab = started("/?mineral=ice&rain=41")
  wait(10s)

  // At this rate a frame is three ticks.
  tab.set_frame_rate(20)
  press_at(tab, surface)
  wait(400ms)
  expect not is_warned(tab) and gauge_color(tab, surface) == "amber"
  wait(50ms)
  expect is_warned(tab) and gauge_color(tab, surface) == "red"
  wait(250ms)
  tab.pointer_up()
  wait(100ms)
  expect not is_warned(tab) and gauge_color(tab, surface) == "amber"

  tab.set_frame_rate(4)
  wait(60s)
  expect tally(tab, "Boiled away") == 0
  tab.click("Watch it grow")
  for (tenths, color) in [(104, "amber"), (105, "red"), (107, "red"), (108, "none")] {
    slide_to(tab, tenths)
    wait(250ms)
    expect gauge_color(tab, surface) == color
  }
}

test "after scorching, lifting ends the warning, but the gauge is red until it has drained" {
  tab = started("/?mineral=ice&rain=41", frame_rate: 20)
  in_the_air = Point { x: 15_250, y: 20_000 }

  // A round's first frame only starts its clock.
  wait(50ms)
  press_at(tab, in_the_air)
  wait(3s)
  expect is_warned(tab)
  tab.pointer_up()
  wait(50ms)
  expect not is_warned(tab) and gauge_color(tab, in_the_air) == "red"
  wait(450ms)
  expect gauge_color(tab, in_the_air) == "red"
  wait(100ms)
  expect gauge_color(tab, in_the_air) == "amber"
}
