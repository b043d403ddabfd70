import test_tabs { css, wait }
import ./helpers/page { started }
import ./helpers/rounds { grown }
import ./rules/slice { Slice }

with test_tabs

test "a score is kept only if it's that mineral's best, and outlasts a reload" {
  set_time_limit(180s)
  score = Slice(grown(:ice, 7)).survey.score()
  earlier = each(score - 1, score + 1)
  tab = started()
  tab.store(:local, "records", "\{\"best\":\{\"ice\":{earlier},\"sapphire\":12}}")
  wait(70s)
  expect tab.is_visible("New best") == (earlier < score)
  tab.click("Choose another mineral")
  expected = ["Best: {max(score, earlier)}", "A steady rain", "Best: 12"]
  expect tab.texts(css(".mineral small")) == expected
  tab.reload()
  expect tab.texts(css(".mineral small")) == expected
}

test "a round that's given up sets no record" {
  tab = started()
  wait(5s)
  tab.click("Pause")
  tab.click("Give up")
  expect tab.texts(css(".mineral small")) == ["A drizzle", "A steady rain", "A downpour"]
}
