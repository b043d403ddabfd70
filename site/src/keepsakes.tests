import test_tabs { becomes_true }
import ./playing { finished, untouched_slice }

test "a finished crystal can be saved as a picture, and its rain shared as a link" with test_tabs {
  set_time_limit(120s)
  tab = finished()
  tab.click("Save picture")
  expect becomes_true(5s, () => tab.downloads().size == 1)
  picture = tab.downloads()[0]
  expect picture.name == "ice-{untouched_slice().survey.score()}.png"
  expect picture.body[1..4] == "PNG".bytes and picture.body.size > 100_000

  tab.click("Challenge a friend")
  expect tab.copied() is some(link) and link.ends_with("/?mineral=ice&rain=7")
}
