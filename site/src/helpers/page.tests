// Steps that the page tests share.
import test_tabs { BrowserTab, TestColor, css, open_tab, role, wait }
import ../rules/geometry { Point, side }

// Four frames a second is the fewest at which the round keeps up with the clock.
pub fn started(address: Str = "/?rain=7") -> BrowserTab {
  tab = open_tab(address)
  tab.set_frame_rate(4)
  tab.click("Start the rain")
  tab
}

// A point of the chamber, in pixels from the canvas's top left corner.
pub fn pixel_of(tab: BrowserTab, point: Point) -> (F64, F64) {
  scale = tab.bounding_box(css("canvas")).width / F64(side)
  (F64(point.x) * scale, F64(side - point.y) * scale)
}

pub fn press_at(tab: BrowserTab, point: Point) {
  (x, y) = pixel_of(tab, point)
  tab.point_at(css("canvas"), x, y)
  tab.pointer_down()
}

pub fn number_in(tab: BrowserTab, target: Str) -> Int {
  tab.texts(target).first()?.to_int() else panic("{target} doesn't show a number")
}

pub fn tally(tab: BrowserTab, name: Str) -> Int { number_in(tab, test_tabs.in_row(name, css("b"))) }

pub fn color_of(tab: BrowserTab, point: Point) -> TestColor {
  (x, y) = pixel_of(tab, point)
  tab.color_at(css("canvas"), x, y)
}

// Plays Ice with rain number 7 to the end, without touching it.
pub fn finished() -> BrowserTab {
  tab = started()
  wait(70s)
  tab
}

// The verdict on Ice with rain 41, left alone, on a phone, whose small canvas is quick to draw.
pub fn ice_41_verdict() -> BrowserTab {
  tab = started("/?mineral=ice&rain=41")
  tab.resize(360, 640)
  wait(70s)
  tab
}

// Moves a replay's slider to this many tenths of a second.
pub fn slide_to(tab: BrowserTab, tenths: Int) { tab.type("Time", "{tenths}") }

pub fn time_shown(tab: BrowserTab) -> Text {
  tab.texts(role(:timer)).first() else panic("no time is showing")
}

// The score and the four tallies of a round or a replay.
pub fn figures(tab: BrowserTab) -> List<Int> {
  tallies = ["Mismatched atoms", "Impurities", "Holes", "Boiled away"].map(name => tally(tab, name))
  [number_in(tab, css("#score"))] + tallies
}

// The rows under "What cost the most".
pub fn rows(tab: BrowserTab) -> List<Text> { tab.texts(css(".costs button")) }

pub fn is_in_view(tab: BrowserTab, target: Str, height: F64 = 640.0) -> Bool {
  box = tab.bounding_box(target)
  box.y >= 0.0 and box.y + box.height <= height
}

// A spread of the canvas's pixels.
pub fn glimpse(tab: BrowserTab) -> List<TestColor> {
  List.filled_by(60, i => color_of(tab, Point { x: 300 + 497 * i, y: 2000 + i * 1700 % 27_000 }))
}

// From the verdict, takes over the showing crystal at this many tenths of a second.
pub fn take_over_at(tab: BrowserTab, tenths: Int) {
  tab.click("Watch it grow")
  slide_to(tab, tenths)
  tab.click("Take over from here")
}
