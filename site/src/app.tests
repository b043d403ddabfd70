import test_tabs { css, open_tab, role, wait }
import ./helpers/page { hover_at, number_in, pixel_of, press_at, started, tally }
import ./rules/chamber { Chamber }
import ./rules/geometry { seed_site }
import ./rules/survey { Survey }

with test_tabs

const middle = seed_site(15, 2)

test "the seed is drawn on the floor, under an empty chamber" {
  tab = started()
  wait(500ms)
  (x, y) = pixel_of(tab, middle)
  expect tab.color_at(css("canvas"), x, y).b > 200
  expect tab.color_at(css("canvas"), x, y - 100.0).b < 80
}

test "a round begins with the seed's 90 atoms, and the clock counts down" {
  tab = started()
  expect number_in(tab, css("#score")) == 90 and number_in(tab, role(:timer)) == 66
  wait(5500ms)
  expect number_in(tab, role(:timer)) == 61
}

test "the readout shows the chamber's own figures" {
  set_time_limit(120s)
  tab = started()
  wait(30s)
  tab.click("Pause")
  shown = (
    number_in(tab, css("#score")),
    tally(tab, "Mismatched atoms"),
    tally(tab, "Impurities"),
    tally(tab, "Holes"),
  )

  // The round's first frame comes a moment after the click, so its last survey is one of these.
  var model = Chamber(:ice, 7), surveys = List<(Int, Int, Int, Int)>()
  while model.ticks < 1800 {
    model.tick(none)
    if model.ticks < 1764 or model.ticks % 6 != 0 { continue }
    survey = Survey(model.field)
    surveys.push(
      (
        survey.score(),
        survey.flaws.mismatches.size,
        survey.flaws.impurities.size,
        survey.flaws.holes.size,
      )
    )
  }

  expect surveys.has(shown) and Set.of([shown.0, shown.1, shown.2, shown.3]).size == 4
}

test "hovering is harmless, but a long press boils atoms out of the grain" {
  tab = started()
  hover_at(tab, middle)
  wait(2500ms)
  expect tally(tab, "Boiled away") == 0 and number_in(tab, css("#score")) >= 90
  tab.pointer_down()
  wait(2s)
  expect tally(tab, "Boiled away") >= 5
}

test "a press that's let go outside the chamber is over" {
  tab = started()
  press_at(tab, middle)
  tab.point_at(css("canvas"), 900.0, 700.0)
  tab.pointer_up()
  hover_at(tab, middle)
  wait(3s)
  expect tally(tab, "Boiled away") == 0
}

test "a touch heats until it's interrupted, and lifting an earlier finger doesn't end it" {
  tab = started()
  (x, y) = pixel_of(tab, middle)
  tab.finger_down(css("canvas"), x, y)
  tab.cancel_touch()
  wait(2500ms)
  expect tally(tab, "Boiled away") == 0

  tab.finger_down(css("canvas"), 50.0, 50.0)
  tab.finger_down(css("canvas"), x, y, finger: 2)
  tab.finger_up()
  wait(2500ms)
  expect tally(tab, "Boiled away") >= 5
}

test "pausing stops the clock until the round is resumed" {
  tab = started()
  wait(1500ms)
  tab.click("Pause")
  wait(10s)
  expect number_in(tab, role(:timer)) == 65
  tab.click("Resume")
  wait(2250ms)
  expect number_in(tab, role(:timer)) == 63
}

test "leaving the tab pauses the round, and giving up starts the next one afresh" {
  tab = started()
  wait(8s)
  tab.hide()
  tab.show()
  expect tab.is_visible("Paused")
  tab.click("Give up")
  tab.click("Start the rain")
  expect number_in(tab, css("#score")) == 90 and number_in(tab, role(:timer)) == 66
}

test "the whole chamber is in view during a round, on a phone either way up or a laptop" {
  set_time_limit(120s)
  (width, height) = each((360, 640), (667, 375), (844, 390), (820, 1180), (1366, 650))
  tab = open_tab("/")
  tab.set_frame_rate(4)
  tab.resize(width, height)
  expect not tab.overflows_horizontally(css("html"))
  tab.click("Start the rain")
  wait(250ms)
  box = tab.bounding_box(css("canvas"))
  expect box.y >= 0.0 and box.y + box.height <= F64(height) and box.width >= 320.0
  expect box.width.is_near(box.height, 1.0) and not tab.overflows_horizontally(css("html"))
}

test "random use breaks nothing" {
  set_time_limit(180s)
  tab = started()
  tab.run_random_steps(40)
}
