// The shortcuts, and the page as a whole.
import test_tabs { BrowserTab, css, wait }
import ./helpers/page { started }

with test_tabs

test "a round stays paused while Escape is held" {
  tab = started()
  tab.key_down("escape")
  tab.key_repeat("escape")
  expect tab.is_visible("Paused")
}

fn setting_of(tab: BrowserTab) -> (Bool, Bool, Text?) {
  sound = tab.attribute(css("header button"), "aria-pressed")
  (tab.is_visible("Paused"), tab.is_visible("Start the rain"), sound)
}

test "wherever the focus is, a key's repeats don't pause, resume, start or mute anything" {
  set_time_limit(120s)
  control = each("The chamber", "Sound", "Pause", "Resume", "Give up")
  tab = started()
  for key in ["escape", "enter", "space", "p", "m"] {
    if tab.is_visible("Start the rain") { tab.click("Start the rain") }
    if tab.is_visible("Paused") { tab.click("Resume") }
    if control is "Resume" | "Give up" { tab.click("Pause") }
    tab.focus(control)
    tab.key_down(key)
    pressed_once = setting_of(tab)
    for _ in 0..2 {
      tab.key_repeat(key)
      expect setting_of(tab) == pressed_once
    }

    tab.key_up(key)
  }
}

test "Space that's still held as the round ends doesn't scroll the slice out of sight" {
  set_time_limit(120s)
  tab = started()
  tab.resize(700, 640)
  wait(65s)
  tab.key_down("space")
  wait(6s)
  expect tab.is_visible("Grow another")
  before = tab.bounding_box(css("canvas"))
  for _ in 0..3 { tab.key_repeat("space") }
  wait(1s)
  expect tab.bounding_box(css("canvas")) == before
}

test "random use breaks nothing" {
  set_time_limit(180s)
  tab = started()
  tab.run_random_steps(40)
}
