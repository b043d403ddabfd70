import test_tabs { css, role, wait }
import ./helpers/page { number_in, started }

with test_tabs

test "a round begins with the seed's 90 atoms, and the clock counts down" {
  tab = started()
  expect number_in(tab, css("#score")) == 90 and number_in(tab, role(:timer)) == 66
  wait(5500ms)
  expect number_in(tab, role(:timer)) == 61
}

test "pausing stops the clock until the round is resumed" {
  tab = started()
  wait(1500ms)
  tab.click("Pause")
  wait(10s)
  expect number_in(tab, role(:timer)) == 65
  tab.click("Resume")
  wait(2250ms)
  expect number_in(tab, role(:timer)) == 63
}

test "leaving the tab pauses the round, and giving up starts the next one afresh" {
  tab = started()
  wait(8s)
  tab.hide()
  tab.show()
  expect tab.is_visible("Paused")
  tab.click("Give up")
  tab.click("Start the rain")
  expect number_in(tab, css("#score")) == 90 and number_in(tab, role(:timer)) == 66
}
