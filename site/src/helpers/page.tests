// Steps and questions that the page tests share.
import test_tabs { BrowserTab, TestColor, css, in_row, open_tab, role, wait }
import ../rules/geometry { Point, side }

// Four frames a second is the fewest at which the round keeps up with the clock.
pub fn started(address: Str = "/?rain=7", frame_rate: Int = 4) -> BrowserTab {
  tab = open_tab(address)
  tab.set_frame_rate(frame_rate)
  tab.click("Start the rain")
  tab
}

// A phone's small canvas is quick to draw.
pub fn started_on_a_phone(address: Str = "/?mineral=ice&rain=41") -> BrowserTab {
  tab = started(address)
  tab.resize(360, 640)
  tab
}

// The verdict on Ice with rain 7, left alone.
pub fn ice_7_verdict() -> BrowserTab {
  tab = started()
  wait(70s)
  tab
}

// The verdict on Ice with rain 41, left alone, on a phone.
pub fn ice_41_verdict() -> BrowserTab {
  tab = started_on_a_phone()
  wait(70s)
  tab
}

// A point of the chamber, in pixels from the canvas's top left corner.
pub fn pixel_of(tab: BrowserTab, point: Point) -> (F64, F64) {
  scale = tab.bounding_box(css("canvas")).width / F64(side)
  (F64(point.x) * scale, F64(side - point.y) * scale)
}

pub fn hover_at(tab: BrowserTab, point: Point) {
  (x, y) = pixel_of(tab, point)
  tab.point_at(css("canvas"), x, y)
}

pub fn press_at(tab: BrowserTab, point: Point) {
  hover_at(tab, point)
  tab.pointer_down()
}

// Moves a replay's slider to this many tenths of a second.
pub fn slide_to(tab: BrowserTab, tenths: Int) { tab.type("Time", "{tenths}") }

// From the verdict, takes over the showing crystal at this many tenths of a second.
pub fn take_over_at(tab: BrowserTab, tenths: Int) {
  tab.click("Watch it grow")
  slide_to(tab, tenths)
  tab.click("Take over from here")
}

pub fn color_of(tab: BrowserTab, point: Point) -> TestColor {
  (x, y) = pixel_of(tab, point)
  tab.color_at(css("canvas"), x, y)
}

// Heat is red, and cold crystal and empty air are blue. White is neither warm nor cold, since it
// may be the hottest glow or the mark on a flaw.
pub fn is_warm(tab: BrowserTab, point: Point) -> Bool {
  color = color_of(tab, point)
  color.r > color.b
}

pub fn is_cold(tab: BrowserTab, point: Point) -> Bool {
  color = color_of(tab, point)
  color.b > color.r
}

// A spread of the canvas's pixels.
pub fn glimpse(tab: BrowserTab) -> List<TestColor> {
  List.filled_by(60, i => color_of(tab, Point { x: 300 + 497 * i, y: 2000 + i * 1700 % 27_000 }))
}

pub fn number_in(tab: BrowserTab, target: Str) -> Int {
  tab.texts(target).first()?.to_int() else panic("{target} doesn't show a number")
}

pub fn tally(tab: BrowserTab, name: Str) -> Int { number_in(tab, in_row(name, css("b"))) }

pub fn time_shown(tab: BrowserTab) -> Text {
  tab.texts(role(:timer)).first() else panic("no time is showing")
}

// The score and the four tallies of a round or a replay.
pub fn figures(tab: BrowserTab) -> List<Int> {
  tallies = ["Mismatched atoms", "Impurities", "Holes", "Boiled away"].map(name => tally(tab, name))
  [number_in(tab, css("#score"))] + tallies
}

// The rows under "What cost the most".
pub fn rows(tab: BrowserTab) -> List<Text> { tab.texts(css(".costs button")) }

pub fn advice_shown(tab: BrowserTab) -> List<Text> { tab.texts(css(".advice p")) }

// What the menu says under each mineral.
pub fn mineral_notes(tab: BrowserTab) -> List<Text> { tab.texts(css(".mineral small")) }

pub fn is_in_view(tab: BrowserTab, target: Str, height: F64 = 640.0) -> Bool {
  box = tab.bounding_box(target)
  box.y >= 0.0 and box.y + box.height <= height
}
