import test_tabs { BrowserTab, css, wait }
import ./helpers/page { advice_shown, color_of, press_at, slide_to, started, tally }
import ./rules/geometry { Point, seed_site }

test "the advice follows the fingertip from warm to scorching to spent, and back" with test_tabs {
  tab = started()
  press_at(tab, seed_site(15, 20))
  for (pause, advice) in [
    (1500ms, Advice.begin),
    (1500ms, Advice.too_hot),
    (1500ms, Advice.cut_out),
  ] {
    wait(pause)
    expect advice_shown(tab) == [advice.text]
  }

  tab.pointer_up()
  wait(4s)
  expect advice_shown(tab) == []
}

test "pressing on buried crystal says so, and the end of the round is announced" {
  var chamber = Chamber(:ice, 7)
  while chamber.ticks < 30 * 60 { chamber.tick(none) }
  chamber.tick(seed_site(15, 1))
  expect advice_for(chamber) == :too_deep
  chamber.tick(seed_site(15, 25))
  expect advice_for(chamber) is none

  while chamber.ticks < 62 * 60 { chamber.tick(none) }
  expect advice_for(chamber) == :last_touches and chamber.field.atoms.size == 690
  while chamber.ticks < 66 * 60 { chamber.tick(none) }
  expect advice_for(chamber) == :cooling
}

const warning_text = "Too hot! Lift your finger."
const surface = Point { x: 15_250, y: 3964 }

// The ticks of a press, counted from 1, on which Ice with rain 41 warns.
fn warned_ticks(start: Int, at: Point, length: Int) -> List<Int> {
  var chamber = Chamber(:ice, 41), warned = List<Int>()
  while chamber.ticks < start { chamber.tick(none) }
  for tick in 1..=length + 60 {
    chamber.tick(if tick <= length { at } else { none })
    if advice_for(chamber)?.text == warning_text { warned.push(tick) }
  }

  warned
}

test "a press on the surface warns from its 27th tick until it's lifted" {
  expect warned_ticks(600, surface, 42) == List.filled_by(16, i => 27 + i)
}

test "a press in the air warns only when it scorches" {
  expect warned_ticks(0, Point { x: 15_250, y: 30_000 }, 133) == [131, 132, 133]
}

// The gauge begins straight above the fingertip.
fn gauge_color(tab: BrowserTab) -> Text {
  color = color_of(tab, surface.plus(Point { x: 512, y: 2905 }))
  if color.r < 240 { "none" } else if color.g < 100 { "red" } else { "amber" }
}

test "the warning and the red gauge come in time to lift, and a replay has that gauge"
    with test_tabs {
  set_time_limit(120s)
  tab = started("/?mineral=ice&rain=41")
  wait(10s)

  // At this rate a frame is three ticks.
  tab.set_frame_rate(20)
  press_at(tab, surface)
  wait(400ms)
  expect not tab.is_visible(warning_text) and gauge_color(tab) == "amber"
  wait(50ms)
  expect tab.is_visible(warning_text) and gauge_color(tab) == "red"
  wait(250ms)
  tab.pointer_up()
  wait(100ms)
  expect not tab.is_visible(warning_text) and gauge_color(tab) == "amber"

  tab.set_frame_rate(4)
  wait(60s)
  expect tally(tab, "Boiled away") == 0
  tab.click("Watch it grow")
  for (tenths, color) in [(104, "amber"), (105, "red"), (107, "red"), (108, "none")] {
    slide_to(tab, tenths)
    wait(250ms)
    expect gauge_color(tab) == color
  }
}
