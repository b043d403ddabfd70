import test_tabs { css, open_tab, wait }
import ./helpers/page { ice_41_verdict, mineral_notes, number_in, started }
import ./helpers/rounds { grown }
import ./rules/slice { Slice }

with test_tabs

test "a score is kept only if it's that mineral's best, and outlasts a reload" {
  set_time_limit(180s)
  score = Slice(grown(:ice, 7)).survey.score()
  earlier = each(score - 1, score + 1)
  tab = started()
  tab.store(:local, "records", "\{\"best\":\{\"ice\":{earlier},\"sapphire\":12}}")
  wait(70s)
  expect tab.is_visible("New best") == (earlier < score)
  tab.click("Choose another mineral")
  expected = ["Best: {max(score, earlier)}", "A steady rain", "Best: 12"]
  expect mineral_notes(tab) == expected
  tab.reload()
  expect mineral_notes(tab) == expected
}

test "a round that's given up sets no record" {
  tab = started()
  wait(5s)
  tab.click("Pause")
  tab.click("Give up")
  expect mineral_notes(tab) == ["A drizzle", "A steady rain", "A downpour"]
}

test "neither a first score nor a tie is a new best" {
  set_time_limit(120s)
  tab = ice_41_verdict()
  expect number_in(tab, css("#score")) == 380 and not tab.is_visible("New best")
  tab.click("Same rain again")
  wait(70s)
  expect number_in(tab, css("#score")) == 380 and not tab.is_visible("New best")
  tab.click("Choose another mineral")
  expect mineral_notes(tab)[0] == "Best: 380"
}

test "garbled records count as none, and the next score replaces them" {
  set_time_limit(120s)
  tab = open_tab("/?mineral=ice&rain=41")
  tab.store(:local, "records", "not json")
  tab.reload()
  expect mineral_notes(tab) == ["A drizzle", "A steady rain", "A downpour"]

  tab.set_frame_rate(4)
  tab.resize(360, 640)
  tab.click("Start the rain")
  wait(70s)
  tab.click("Choose another mineral")
  expect mineral_notes(tab) == ["Best: 380", "A steady rain", "A downpour"]
  tab.reload()
  expect mineral_notes(tab) == ["Best: 380", "A steady rain", "A downpour"]
}
