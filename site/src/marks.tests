import test_tabs { BoundingBox, BrowserTab, css, role, wait }
import ./helpers/page { ice_41_verdict, is_in_view, rows, slide_to, started_on_a_phone, time_shown }
import ./helpers/rounds { grown }
import ./rules/minerals { Mineral }
import ./rules/slice { Slice }

with test_tabs

// The point of the chamber that's under the middle of a box.
fn point_under(tab: BrowserTab, box: BoundingBox) -> Point {
  canvas = tab.bounding_box(css("canvas"))
  scale = F64(side) / canvas.width
  Point {
    x: ((box.x + box.width / 2.0 - canvas.x) * scale).to_int_clamped(),
    y: side - ((box.y + box.height / 2.0 - canvas.y) * scale).to_int_clamped(),
  }
}

test "each row's number lies on its own patch, and has the same color there" {
  set_time_limit(120s)
  (mineral, rain_number, listed) = each(
    (Mineral.ice, 41, [(79, "13.3"), (55, "35.3"), (53, "14.0")]),
    (Mineral.emerald, 5, [(172, "6.9"), (66, "27.7"), (46, "19.3")]),
    (Mineral.sapphire, 5, [(101, "10.9"), (62, "11.3"), (5, "15.7")]),
  )
  tab = started_on_a_phone("/?mineral={mineral.name}&rain={rain_number}")
  wait(70s)
  slice = Slice(grown(mineral, rain_number))
  expect rows(tab).size == 3 and tab.texts(css(".pin")) == ["1", "2", "3"]

  // The sapphire's third patch is against the wall, and its number reaches past the chamber's edge.
  expect not tab.overflows_horizontally(css("html"))
  for row, (atoms, time) in listed {
    expect rows(tab)[row] == "{row + 1} {atoms} atoms, from {time} seconds"
    pin = css(".pin .patch-number", text: "{row + 1}")
    at = point_under(tab, tab.bounding_box(pin))
    rank = slice.other_grains.find_where(grain => {
      grain.any(id => slice.atoms[id].at.is_within(100, at))
    }) else panic("the number isn't on a grain")

    expect slice.other_grains[rank].size == atoms

    style = tab.attribute(css("#patch-{row} .patch-number"), "style")
    expect style is not none and style == tab.attribute(pin, "style")
  }
}

test "choosing a row opens the replay two seconds early, stopped, with a mark on the root's site" {
  set_time_limit(120s)
  tab = ice_41_verdict()
  tab.tap(css("#patch-0"))
  wait(2s)
  expect time_shown(tab) == "11.3" and tab.is_focused("Play") and is_in_view(tab, css("canvas"))
  expect tab.count(css(".patch-number")) == 0
  mark = tab.bounding_box(role(:img, "Where the root settles"))
  expect point_under(tab, mark).is_within(50, Point { x: 7500, y: 7428 })
  slide_to(tab, 133)
  expect tab.bounding_box(role(:img, "Where the root settles")) == mark

  tab.click("Back")
  expect tab.is_focused(css("#patch-0"))
  tab.press("tab")
  tab.press("space")
  expect time_shown(tab) == "33.3"
  tab.click("Back")
  tab.click("Watch it grow")
  expect not tab.is_visible(role(:img, "Where the root settles"))
}
