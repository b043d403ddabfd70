import test_tabs { css, open_tab, wait }

with test_tabs

test "the seed is drawn on the floor, under an empty chamber" {
  tab = open_tab("/")
  wait(100ms)
  expect tab.color_at(css("canvas"), 12.0, 720.0).b > 200
  expect tab.color_at(css("canvas"), 12.0, 400.0).b < 60
}
