// Whole rounds, played by hand on the page, and then replayed and taken over.
import test_tabs { BrowserTab, TestColor, css, wait }
import ./helpers/page {
  color_of, figures, glimpse, number_in, press_at, rows, slide_to, started_on_a_phone, take_over_at,
}
import ./helpers/rounds { undercutting_press }
import ./rules/autopilot { Autopilot }
import ./rules/chamber { Chamber }
import ./rules/geometry { side }
import ./rules/pieces { adrift_atoms }
import ./rules/survey { Survey }

with test_tabs

// Has the demo's player play Ice with rain 41, changing its press only between frames. Returns the
// chamber at 20 seconds.
fn play_carefully(tab: BrowserTab) -> Chamber {
  scale = tab.bounding_box(css("canvas")).width / F64(side)
  var model = Chamber(:ice, 41), pilot = Autopilot(), held: Point? = none, at_twenty = copy model
  while not model.is_finished() {
    press = pilot.steer(model)
    if model.ticks % 15 == 0 {
      if press is some(at) and press != held {
        tab.point_at(css("canvas"), (F64(at.x) + 0.5) * scale, (F64(side - at.y) + 0.5) * scale)
        if held is none { tab.pointer_down() }
      }

      if press is none and held is not none { tab.pointer_up() }
      held = press
      wait(250ms)
    }

    model.tick(held)
    if model.ticks == 1200 { at_twenty = model }
  }

  if held is not none { tab.pointer_up() }
  at_twenty
}

test "a careful round lists no patch, and each tab has its own rows and its own replay" {
  set_time_limit(300s)
  tab = started_on_a_phone()
  model = play_carefully(tab)
  expect number_in(tab, css("#score")) == 663 and rows(tab) == [] and tab.count(css(".pin")) == 0
  expect tab.is_visible("No crooked patch of five atoms or more cost you anything.")

  tab.click("Watch it grow")
  slide_to(tab, 200)
  wait(250ms)
  (survey, flaws) = (Survey(model.field), Survey(model.field).flaws)
  expect figures(tab) == [
    survey.score(),
    flaws.mismatches.size,
    flaws.impurities.size,
    flaws.holes.size,
    survey.boiled,
  ]

  // Even the falling drops are drawn just where they were.
  for atom in model.field.atoms {
    color = color_of(tab, atom.at)
    expect color.r + color.g + color.b > 200
  }

  tab.click("Back")
  tab.click("Left alone")
  expect rows(tab)[0] == "1 79 atoms, from 13.3 seconds" and tab.count(css(".pin")) == 3
  expect not tab.is_visible("No crooked patch of five atoms or more cost you anything.")
  tab.click("Watch it grow")
  slide_to(tab, 200)
  expect figures(tab) == [252, 22, 4, 11, 0]
}

// Plays Sapphire with rain 63 from this many half seconds in. The keys cut off a patch, and then
// the pointer boils some atoms. Only the real round has a pause in it.
fn play_roughly(tab: BrowserTab, from: Int) {
  for half_seconds in from..30 {
    match half_seconds {
      12 => tab.key_down("space")
      14 if from < 14 => tab.key_up("space")
      15 => tab.key_down("left")
      16 => {
        tab.key_up("left")
        tab.key_down("space")
      }
      17 => tab.key_up("space")
      18 if from == 0 => {
        tab.press("p")
        wait(2s)
        tab.click("Resume")
      }
      20 => press_at(tab, Point { x: 22_000, y: 6500 })
      26 => {
        tab.pointer_up()
        tab.hover("Sound")
      }
      else => {}
    }

    wait(500ms)
  }

  wait(40s)
}

// The slice's figures and rows, and then the figures and the picture that its replay ends on.
fn ending(tab: BrowserTab) -> (List<Text>, List<Int>, List<TestColor>) {
  slice = tab.texts(css("[role=tabpanel]"))
  tab.click("Watch it grow")
  tab.press_in("Time", "end")
  wait(250ms)
  end = (slice, figures(tab), glimpse(tab))
  tab.click("Back")
  end
}

test "a rough round replays to its slice at every speed, and its presses grow it again" {
  set_time_limit(300s)
  var model = Chamber(:sapphire, 63)
  while model.ticks < 420 { model.tick(undercutting_press(model.ticks)) }
  expect not adrift_atoms(model.field).is_empty()

  tab = started_on_a_phone("/?mineral=sapphire&rain=63")
  play_roughly(tab, 0)
  score = number_in(tab, css("#score"))
  real = ending(tab)
  expect real.1[0] == score and real.1[4] > 0

  for (speed, from, time) in [
    ("Four times faster", 0, 14s),
    ("Normal speed", 400, 15s),
    ("Quarter speed", 490, 20s),
  ] {
    for button in ["Watch it grow", "Stop", speed] { tab.click(button) }
    slide_to(tab, from)
    tab.click("Play")
    wait(time)
    expect tab.is_visible("Play") and (figures(tab), glimpse(tab)) == (real.1, real.2)
    tab.click("Back")
  }

  // The first is while the patch is falling, and the second takes over from that practice.
  for half_seconds in [14, 10] {
    take_over_at(tab, 5 * half_seconds)
    wait(3s)
    play_roughly(tab, half_seconds)
    expect tab.attribute("Practice", "aria-selected") == "true" and ending(tab) == real
  }
}
