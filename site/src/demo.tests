import test_tabs { css, open_blank_tab, open_tab, role, wait }
import ./helpers/page { color_of, number_in }
import ./rules/geometry { seed_site }

with test_tabs

test "a demo grows the chosen mineral behind the menu, and a click on it starts a fresh round" {
  tab = open_tab("/")
  tab.set_frame_rate(4)
  tab.click("Emerald")
  wait(500ms)
  grown = color_of(tab, seed_site(15, 4))
  expect grown.g > grown.b > grown.r
  tab.click("Play")
  expect number_in(tab, css("#score")) == 90 and number_in(tab, role(:timer)) == 59
}

test "the demo holds still for someone who prefers that" {
  is_reduced = each(true, false)
  tab = open_blank_tab()
  tab.set_reduced_motion(is_reduced)
  tab.visit("/")
  tab.set_frame_rate(4)
  wait(1s)
  before = List.filled_by(14, row => color_of(tab, seed_site(15, row)))
  wait(6s)
  expect (List.filled_by(14, row => color_of(tab, seed_site(15, row))) == before) == is_reduced
}
