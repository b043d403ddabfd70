import test_tabs { css, open_tab, role, wait }
import ./playing { number_in, started, untouched_slice }

with test_tabs

test "the mineral that's chosen is the one that grows" {
  (title, seconds) = each(("Emerald", 59), ("Sapphire", 50))
  tab = open_tab("/")
  expect tab.is_checked("Ice")
  tab.click(title)
  tab.click("Start the rain")
  expect number_in(tab, role(:timer)) == seconds
}

test "a link can choose the mineral, and a garbled one is harmless" {
  expect open_tab("/?mineral=emerald&rain=-9223372036854775808").is_checked("Emerald")
  tab = started(address: "/?mineral=cheese&rain=99999999999999999999")
  expect number_in(tab, role(:timer)) == 66
}

test "a score is kept only if it's that mineral's best, and outlasts a reload" {
  set_time_limit(180s)
  score = untouched_slice().survey.score()
  earlier = each(score - 1, score + 1)
  tab = started()
  tab.store(:local, "records", "\{\"best\":\{\"ice\":{earlier},\"sapphire\":12}}")
  wait(70s)
  expect tab.is_visible("New best") == (earlier < score)
  tab.click("Choose another mineral")
  expected = ["Best: {max(score, earlier)}", "A steady rain", "Best: 12"]
  expect tab.texts(css(".mineral small")) == expected
  tab.reload()
  expect tab.texts(css(".mineral small")) == expected
}

test "a round that's given up sets no record" {
  tab = started()
  wait(5s)
  tab.click("Pause")
  tab.click("Give up")
  expect tab.texts(css(".mineral small")) == ["A drizzle", "A steady rain", "A downpour"]
}

test "giving up a round of a friend's rain keeps that rain" {
  set_time_limit(120s)
  tab = started("/?mineral=ice&rain=41")
  wait(5s)
  tab.click("Pause")
  tab.click("Give up")
  tab.click("Start the rain")
  wait(70s)
  expect number_in(tab, css("#score")) == 380
  tab.click("Challenge a friend")
  expect tab.copied() is some(link) and link.ends_with("/?mineral=ice&rain=41")
}
