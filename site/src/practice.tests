// Taking over, and the practice that follows.
import test_tabs { BrowserTab, css, open_blank_tab, role, wait }
import ./helpers/page {
  advice_shown, figures, glimpse, ice_41_verdict, is_in_view, is_warm, mineral_notes, number_in,
  press_at, rows, slide_to, started_on_a_phone, take_over_at, time_shown,
}
import ./rules/geometry { Point, seed_site }

with test_tabs

fn tabs(tab: BrowserTab) -> List<Text> { tab.texts(role(:tab)) }

fn showing_tab(tab: BrowserTab) -> List<Text> { tab.texts(css("[aria-selected=true]")) }

test "a round can be taken over only while its clock had time left, all in view on a phone" {
  set_time_limit(120s)

  // A touch screen gets larger type and taller buttons.
  tab = open_blank_tab()
  if each(false, true) { tab.add_touch_screen() }
  tab.visit("/?mineral=ice&rain=41")
  tab.set_frame_rate(4)
  tab.resize(360, 640)
  tab.click("Start the rain")
  wait(70s)
  tab.click("Watch it grow")
  for target in [css("canvas"), "Time", "Take over from here"] { expect is_in_view(tab, target) }
  expect not tab.overflows_horizontally(css("html"))
  slide_to(tab, 660)
  expect tab.is_disabled("Take over from here")
  tab.press_in("Time", "left")
  expect time_shown(tab) == "65.9"
  tab.tap("Take over from here")
  expect time_shown(tab) == "1" and is_in_view(tab, css("canvas")) and tab.is_focused(css("canvas"))
  wait(3250ms)
  expect showing_tab(tab) == ["Practice"] and number_in(tab, css("#score")) == 380
  expect not tab.overflows_horizontally(css("html, [role=tablist]"))
}

test "a practice waits for its countdown, which can be paused, and hands off is the same 380" {
  set_time_limit(120s)
  tab = ice_41_verdict()
  expect tabs(tab) == ["Your crystal", "Left alone"]
  tab.click("Watch it grow")
  wait(20s)
  tab.click("Stop")
  wait(250ms)
  picture = glimpse(tab)
  tab.click("Take over from here")
  for number in ["3", "2", "1"] {
    expect advice_shown(tab) == [number] and tab.texts(css(".corner")) == ["Practice"]
    wait(500ms)
    tab.press("p")
    wait(5s)
    expect tab.has_text(role(:dialog), "Practice")
    tab.click("Resume")
    wait(500ms)
    expect time_shown(tab) == "46" and figures(tab) == [252, 22, 4, 11, 0]
    expect glimpse(tab) == picture
  }

  expect advice_shown(tab) == []
  wait(1s)
  expect time_shown(tab) == "45" and tab.texts(css(".corner")) == ["Practice"]
  wait(46s)
  expect tabs(tab) == ["Your crystal", "Left alone", "Practice"]
    and showing_tab(tab) == ["Practice"]
  expect number_in(tab, css("#score")) == 380 and rows(tab)[0] == "1 79 atoms, from 13.3 seconds"
  expect tab.is_visible("This practice's grain is the same size as “Your crystal”.")
}

test "taking over a replay that's playing starts from the time that it shows" {
  set_time_limit(120s)
  tab = ice_41_verdict()
  tab.click("Watch it grow")
  wait(20_250ms)
  expect time_shown(tab) == "20.2"
  tab.click("Take over from here")
  wait(250ms)
  taken = (figures(tab), glimpse(tab))
  for button in ["Pause", "Give up", "Watch it grow"] { tab.click(button) }
  slide_to(tab, 202)
  wait(250ms)
  expect (figures(tab), glimpse(tab)) == taken
}

test "a press that's held during the countdown works as soon as it ends, and no sooner" {
  set_time_limit(120s)
  tab = ice_41_verdict()
  for way in ["mouse", "finger", "keys"] {
    take_over_at(tab, 0)
    match way {
      "mouse" => press_at(tab, seed_site(15, 2))
      "finger" => tab.finger_down(css("canvas"), 170.0, 315.0)
      else => tab.key_down("space")
    }

    // The warning takes some 27 ticks on the seed, and 126 above it, where the keys start.
    wait(3s)
    expect figures(tab) == [90, 0, 0, 0, 0]
    wait(if way == "keys" { 2s } else { 250ms })
    expect advice_shown(tab) == ["Press and hold on a flaw to warm it."]
    wait(250ms)
    expect advice_shown(tab) == ["Too hot! Lift your finger."]
    match way {
      "mouse" => tab.pointer_up()
      "finger" => tab.finger_up()
      else => tab.key_up("space")
    }

    for button in ["Pause", "Give up"] { tab.click(button) }
  }
}

test "the keys take over from where the fingertip had last pressed, and can aim in the countdown" {
  set_time_limit(120s)
  tab = started_on_a_phone()
  (first, second) = (seed_site(20, 25), seed_site(10, 25))
  for point in [first, second] {
    press_at(tab, point)
    wait(500ms)
    tab.pointer_up()
    wait(500ms)
  }

  wait(68s)
  for is_aimed in [false, true] {
    take_over_at(tab, 8)
    tab.key_down("space")
    if is_aimed { tab.key_down("right") }
    wait(2s)
    expect not is_warm(tab, first)
    if is_aimed { tab.key_up("right") }
    wait(1500ms)
    expect is_warm(tab, first) != is_aimed and not is_warm(tab, second)
    expect is_warm(tab, Point { ..first, x: 30_000 }) == is_aimed
    tab.key_up("space")
    for button in ["Pause", "Give up"] { tab.click(button) }
  }
}

test "a practice's fingertip outlasts a pause with the mouse resting on the chamber" {
  set_time_limit(120s)
  tab = started_on_a_phone()
  press_at(tab, seed_site(20, 25))
  wait(500ms)
  tab.pointer_up()
  wait(70s)
  tab.click("Watch it grow")
  slide_to(tab, 8)
  tab.hover(css("canvas"))
  tab.press_in("Take over from here", "enter")
  for key in ["p", "enter"] { tab.press(key) }
  tab.key_down("space")
  wait(3500ms)
  expect is_warm(tab, seed_site(20, 25))
}

test "a press that began before the countdown is still held when it ends" {
  set_time_limit(120s)
  tab = ice_41_verdict()
  tab.click("Watch it grow")
  press_at(tab, seed_site(20, 25))
  tab.press_in("Take over from here", "enter")
  wait(3500ms)
  expect is_warm(tab, seed_site(20, 25))
}

test "a fingertip that had cut out gives no heat until the round is 7.5 seconds old" {
  set_time_limit(120s)
  tab = started_on_a_phone()
  press_at(tab, seed_site(15, 1))
  wait(4s)
  tab.pointer_up()
  wait(66s)
  take_over_at(tab, 40)
  press_at(tab, seed_site(15, 1))
  wait(3s + 3500ms)
  expect advice_shown(tab) == ["Overheated. Wait for the ring to drain."]
  wait(250ms)
  expect advice_shown(tab) != ["Overheated. Wait for the ring to drain."]
}

// What the verdict says on each of the real round's tabs. This leaves "Your crystal" showing.
fn real_tabs(tab: BrowserTab) -> List<List<Text>> {
  ["Left alone", "Your crystal"].map(name => {
    tab.click(role(:tab, name))
    tab.texts(css(".heading, #comparison, [role=tabpanel]"))
  })
}

test "a practice sets no best score, and giving up the next one returns to the verdict as it was" {
  set_time_limit(180s)
  tab = ice_41_verdict()
  real = real_tabs(tab)
  take_over_at(tab, 0)
  wait(3s + 4s)
  tab.key_down("space")
  wait(750ms)
  tab.key_up("space")
  wait(65s)
  expect number_in(tab, css("#score")) == 388 and not tab.is_visible("New best")
  expect tab.is_visible("This practice's grain is 8 atoms larger than “Your crystal”.")

  for name in ["Practice", "Your crystal"] {
    tab.click(role(:tab, name))
    screen = tab.screen()
    take_over_at(tab, 300)
    wait(5s)
    for button in ["Pause", "Give up"] { tab.click(button) }
    expect tab.screen() == screen and showing_tab(tab) == [name] and tab.is_focused("Watch it grow")
  }

  expect real_tabs(tab) == real
  tab.click(role(:tab, "Practice"))
  expect number_in(tab, css("#score")) == 388
  tab.click("Challenge a friend")
  expect tab.copied() is some(link) and link.ends_with("/?mineral=ice&rain=41")
  tab.click("Choose another mineral")
  expect mineral_notes(tab)[0] == "Best: 380"
  tab.reload()
  expect mineral_notes(tab)[0] == "Best: 380"
}

test "a real round's New best stays on its own tabs, and the next real round drops the practice" {
  set_time_limit(180s)
  route = each("Same rain again", "Grow another", "Choose another mineral,Start the rain")
  tab = started_on_a_phone()
  tab.store(:local, "records", `{"best":{"ice":1}}`)
  wait(70s)
  take_over_at(tab, 659)
  wait(4s)
  expect showing_tab(tab) == ["Practice"] and not tab.is_visible("New best")
  tab.click("Your crystal")
  expect tab.is_visible("New best")

  tab.store(:local, "records", `{"best":{"ice":1}}`)
  for button in route.split(',') { tab.click(button) }
  expect time_shown(tab) == "66" and tab.count(css(".corner, .countdown")) == 0
  wait(70s)
  expect tabs(tab) == ["Your crystal", "Left alone"] and tab.is_visible("New best")
}
