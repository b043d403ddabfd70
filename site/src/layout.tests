// Every screen fits the width of any window of at least 320 by 320.
import test_tabs { BrowserTab, css, open_blank_tab, wait }
import ./playing { take_over_at }

with test_tabs

// A touch screen gets larger type and taller buttons.
fn opened(is_touch: Bool) -> BrowserTab {
  tab = open_blank_tab()
  if is_touch { tab.add_touch_screen() }
  tab.visit("/?mineral=ice&rain=41")
  tab.set_frame_rate(4)
  tab.resize(320, 320)
  tab
}

test "the verdict, its replay and a practice's verdict fit a phone that's held either way up" {
  set_time_limit(120s)
  tab = opened(each(false, true))
  tab.click("Start the rain")
  wait(70s)
  var too_wide = List<Text>()
  for screen in ["verdict", "replay", "practice's verdict"] {
    if screen == "replay" { tab.click("Watch it grow") }
    if screen == "practice's verdict" {
      tab.click("Back")
      take_over_at(tab, 659)
      wait(4s)
    }

    expect tab.is_visible("56%") == (screen != "replay")
    for (width, height) in [(320, 568), (568, 320), (640, 360), (667, 375), (800, 600)] {
      tab.resize(width, height)
      if tab.overflows_horizontally(css("html")) {
        too_wide.push("{screen} at {width} by {height}")
      }
    }
  }

  expect too_wide == []
}
