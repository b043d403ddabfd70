// Every screen fits the width of any window of at least 320 by 320.
import test_tabs { BrowserTab, css, open_blank_tab, open_tab, role, wait }
import ./helpers/page { press_at, take_over_at }
import ./rules/geometry { seed_site }

with test_tabs

// A touch screen gets larger type and taller buttons.
fn opened(is_touch: Bool) -> BrowserTab {
  tab = open_blank_tab()
  if is_touch { tab.add_touch_screen() }
  tab.visit("/?mineral=ice&rain=41")
  tab.set_frame_rate(4)
  tab.resize(320, 320)
  tab
}

test "the whole chamber is in view during a round, on a phone either way up or a laptop" {
  set_time_limit(120s)
  (width, height) = each((360, 640), (667, 375), (844, 390), (820, 1180), (1366, 650))
  tab = open_tab("/")
  tab.set_frame_rate(4)
  tab.resize(width, height)
  expect not tab.overflows_horizontally(css("html"))
  tab.click("Start the rain")
  wait(250ms)
  box = tab.bounding_box(css("canvas"))
  expect box.y >= 0.0 and box.y + box.height <= F64(height) and box.width >= 320.0
  expect box.width.is_near(box.height, 1.0) and not tab.overflows_horizontally(css("html"))
}

test "the verdict, its replay and a practice's verdict fit a phone that's held either way up" {
  set_time_limit(120s)
  tab = opened(each(false, true))
  tab.click("Start the rain")
  wait(70s)
  var too_wide = List<Text>()
  for screen in ["verdict", "replay", "practice's verdict"] {
    if screen == "replay" { tab.click("Watch it grow") }
    if screen == "practice's verdict" {
      tab.click("Back")
      take_over_at(tab, 659)
      wait(4s)
    }

    expect tab.is_visible("56%") == (screen != "replay")
    for (width, height) in [(320, 568), (568, 320), (640, 360), (667, 375), (800, 600)] {
      tab.resize(width, height)
      if tab.overflows_horizontally(css("html")) {
        too_wide.push("{screen} at {width} by {height}")
      }
    }
  }

  expect too_wide == []
}

// Each width is tried short, tall, and just too wide to count as squarish, where a panel beside the
// chamber has the least room. The smallest comes last, since it's the quickest to play on in.
const windows: List<(Int, Int)> = [
  1280, 1024, 900, 800, 720, 640, 568, 520, 480, 479, 400, 360, 320,
].flat_map(width => [(width, 2 * width), (width, max(320, width * 5 / 6 - 1)), (width, 320)])

// These hold all of the page's words, and none is inside another.
const worded = ":is(h1, h2, h3, p, label, button:not(.cover), .legend li > *, .pin .patch-number)"

// What's cut off or overlapping in this part of the page, in any of the windows.
fn misfits(tab: BrowserTab, part: Str = "main") -> List<Text> {
  var found = List<Text>()
  for (width, height) in windows {
    tab.resize(width, height)
    if misfit(tab, part) is some(fault) { found.push("{fault} at {width} by {height}") }
  }

  found
}

fn misfit(tab: BrowserTab, part: Str) -> Text? {
  if tab.overflows_horizontally(css("html")) { return "the page is too wide" }
  if tab.overflows_horizontally(css("{part}, {part} :is(.panel, [role=tablist], {worded})")) {
    return "something spills out of its box"
  }

  page = tab.bounding_box(css("html"))
  boxes = tab.bounding_boxes(css("{part} {worded}"))
  for i, box in boxes {
    if box.x < 0.0 or box.x + box.width > page.width { return "{box} is off the page" }
    inside = test_tabs.BoundingBox { ..box, x: box.x + 0.5, width: box.width - 1.0 }
    if boxes[..i].any(other => other.overlaps(inside)) { return "{box} overlaps" }
  }

  none
}

test "the menu, a round with its advice, and a pause fit any window" {
  set_time_limit(180s)
  tab = opened(each(false, true))
  expect misfits(tab) == []
  tab.click("Start the rain")
  expect misfits(tab) == []
  tab.click("Pause")
  wait(1s)
  expect misfits(tab, part: "dialog") == []
}

test "the verdict, a replay, a practice and its verdict fit any window" {
  set_time_limit(300s)
  tab = opened(each(false, true))
  tab.click("Start the rain")
  wait(70s)
  expect misfits(tab) == []
  tab.click("Watch it grow")
  expect misfits(tab) == []
  tab.click("Back")

  take_over_at(tab, 600)
  expect misfits(tab) == []
  press_at(tab, seed_site(15, 10))
  wait(3500ms)
  expect tab.is_visible("That's buried. Only the bright layers melt.") and misfits(tab) == []
  tab.pointer_up()
  tab.click("Pause")
  wait(1s)
  expect misfits(tab, part: "dialog") == []
  tab.click("Resume")
  wait(7s)
  expect tab.is_visible(role(:tab, "Practice")) and misfits(tab) == []
}
