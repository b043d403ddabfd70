import test_tabs { BrowserTab, css, role, wait }
import ./helpers/page {
  figures, glimpse, ice_41_verdict, is_cold, is_in_view, number_in, press_at, slide_to, started,
  time_shown,
}
import ./rules/geometry { Point, seed_site }

with test_tabs

test "a moment is the same from either end, and pressing in the chamber changes none of it" {
  set_time_limit(120s)
  tab = ice_41_verdict()
  tab.click("Watch it grow")
  expect time_shown(tab) == "0.0" and figures(tab) == [90, 0, 0, 0, 0]
  slide_to(tab, 200)
  wait(250ms)
  expect time_shown(tab) == "20.0" and figures(tab) == [252, 22, 4, 11, 0]
  picture = glimpse(tab)

  tab.press_in("Time", "end")
  wait(250ms)
  expect time_shown(tab) == "66.0" and figures(tab)[0] == 380 and glimpse(tab) != picture
  slide_to(tab, 200)
  wait(250ms)
  expect figures(tab) == [252, 22, 4, 11, 0] and glimpse(tab) == picture

  press_at(tab, seed_site(15, 8))
  wait(3s)
  expect figures(tab) == [252, 22, 4, 11, 0] and glimpse(tab) == picture

  // The press is held while it plays up to that moment, too.
  tab.press_in("Time", "home")
  tab.press_in("Play", "enter")
  wait(20s)
  tab.press("p")
  wait(250ms)
  expect time_shown(tab) == "20.0" and figures(tab) == [252, 22, 4, 11, 0]
  expect glimpse(tab) == picture
}

test "a replay plays at three speeds, stops and resumes, and stops at the end" {
  set_time_limit(120s)
  tab = ice_41_verdict()
  tab.click("Watch it grow")
  wait(2s)
  expect time_shown(tab) == "2.0" and tab.attribute("Normal speed", "aria-pressed") == "true"
  tab.click("Quarter speed")
  wait(2s)
  expect time_shown(tab) == "2.5"
  tab.click("Four times faster")
  wait(2s)
  expect time_shown(tab) == "10.5" and tab.value("Time") == "105"
  tab.click("Stop")
  wait(2s)
  expect time_shown(tab) == "10.5"
  tab.click("Play")
  wait(1s)
  expect time_shown(tab) == "14.5"
  wait(20s)
  expect time_shown(tab) == "66.0" and figures(tab)[0] == 380
  tab.click("Play")
  wait(1s)
  expect time_shown(tab) == "4.0"

  // The next one is at normal speed again.
  tab.click("Back")
  tab.click("Watch it grow")
  wait(1s)
  expect time_shown(tab) == "1.0"
}

test "a replay stops on whatever pauses a round, and for the slider's keys" {
  set_time_limit(120s)
  tab = ice_41_verdict()
  tab.click("Watch it grow")
  for cause in ["p", "escape", "leaving", "right"] {
    wait(1s)
    expect tab.is_visible("Stop")
    match cause {
      "leaving" => {
        tab.hide()
        tab.show()
      }
      "right" => tab.press_in("Time", cause)
      else => tab.press(cause)
    }

    stopped_at = time_shown(tab)
    wait(1s)
    expect time_shown(tab) == stopped_at
    tab.click("Play")
  }
}

test "the replay is of the tab that's showing, with the fingertip where it was pressed" {
  set_time_limit(120s)
  tab = started("/?mineral=ice&rain=41")
  in_the_air = seed_site(5, 20)
  for point in [in_the_air, seed_site(15, 1)] {
    press_at(tab, point)
    wait(1500ms)
    tab.pointer_up()
  }

  wait(68s)
  for (name, is_touched) in [("Your crystal", true), ("Left alone", false)] {
    tab.click(role(:tab, name))
    score = number_in(tab, css("#score"))
    expect (score != 380) == is_touched
    tab.click("Watch it grow")
    expect tab.texts(css(".corner")) == ["Replay: {name}"]
    for (tenths, point) in [(7, in_the_air), (22, seed_site(15, 1))] {
      slide_to(tab, tenths)
      wait(250ms)
      expect is_cold(tab, point) != is_touched
    }

    expect is_cold(tab, in_the_air)
    tab.press_in("Time", "end")
    expect number_in(tab, css("#score")) == score
    tab.click("Back")
  }
}

test "Back returns to the verdict as it was left, down to the focus and the scrolling" {
  set_time_limit(120s)
  tab = ice_41_verdict()
  tab.click("Left alone")
  tab.focus("Watch it grow")
  (screen, place) = (tab.screen(), tab.bounding_box("Watch it grow"))
  expect not is_in_view(tab, css("canvas"))
  tab.press("enter")
  expect tab.is_focused("Stop") and is_in_view(tab, css("canvas")) and is_in_view(tab, "Time")
  wait(1s)
  tab.click("Back")
  expect tab.screen() == screen and tab.attribute("Left alone", "aria-selected") == "true"
  expect tab.is_focused("Watch it grow") and tab.bounding_box("Watch it grow") == place
}

test "the slider can be dragged by a finger or the mouse, to either end" {
  set_time_limit(120s)
  tab = ice_41_verdict()
  tab.tap("Watch it grow")
  width = tab.bounding_box("Time").width
  tab.finger_down("Time", 8.0, 14.0)
  tab.finger_move("Time", width - 1.0, 14.0)
  tab.finger_up()
  expect time_shown(tab) == "66.0"
  tab.point_at("Time", width - 8.0, 14.0)
  tab.pointer_down()
  tab.point_at("Time", width / 2.0, 14.0)
  expect time_shown(tab) == "33.0"
  tab.point_at("Time", -5.0, 14.0)
  tab.pointer_up()
  expect time_shown(tab) == "0.0"
}

test "random use of a replay breaks nothing" {
  set_time_limit(180s)
  tab = ice_41_verdict()
  tab.click("Watch it grow")
  tab.run_random_steps(40)
}
