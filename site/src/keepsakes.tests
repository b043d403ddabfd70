import test_tabs { BrowserTab, becomes_true, css, role, wait }
import ./helpers/page { ice_41_verdict, ice_7_verdict, number_in, press_at, started, take_over_at }
import ./helpers/rounds { grown }
import ./rules/geometry { seed_site }
import ./rules/slice { Slice }

test "a finished crystal can be saved as a picture, and its rain shared as a link" with test_tabs {
  set_time_limit(120s)
  tab = ice_7_verdict()
  tab.click("Save picture")
  expect becomes_true(5s, () => tab.downloads().size == 1)
  picture = tab.downloads()[0]
  expect picture.name == "ice-{Slice(grown(:ice, 7)).survey.score()}.png"
  expect picture.body[1..4] == "PNG".bytes and picture.body.size > 100_000

  tab.click("Challenge a friend")
  expect tab.copied() is some(link) and link.ends_with("/?mineral=ice&rain=7")
}

// The name and the bytes of the file that "Save picture" gives.
fn saved_from(tab: BrowserTab) -> (Text, List<u8>) {
  earlier = tab.downloads().size
  tab.click("Save picture")
  expect becomes_true(5s, () => tab.downloads().size == earlier + 1)
  picture = tab.downloads()[earlier]
  (picture.name, picture.body)
}

test "the picture that's saved is of the slice that's showing" with test_tabs {
  set_time_limit(180s)
  tab = started()
  press_at(tab, seed_site(15, 2))
  wait(3s)
  tab.pointer_up()
  wait(69s)
  score = number_in(tab, css("#score"))
  expect score != 278

  yours = saved_from(tab)
  tab.click("Left alone")
  alone = saved_from(tab)
  expect (yours.0, alone.0) == ("ice-{score}.png", "ice-278.png")
  expect yours.1 != alone.1

  // Nor are the two swapped: a round that really is left alone gives the second picture.
  tab.click("Same rain again")
  wait(70s)
  expect saved_from(tab) == alone
}

test "a practice's picture says so, even if its crystal is the same" with test_tabs {
  set_time_limit(120s)
  tab = ice_41_verdict()
  real = saved_from(tab)
  take_over_at(tab, 659)
  wait(4s)
  practice = saved_from(tab)
  expect (real.0, practice.0) == ("ice-380.png", "ice-380-practice.png") and real.1 != practice.1
  tab.click("Your crystal")
  expect saved_from(tab) == real
}
