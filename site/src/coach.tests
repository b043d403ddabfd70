import test_tabs { css, wait }
import ./playing { press_at, started }
import ./rules/geometry { seed_site }

test "the advice follows the fingertip from warm to scorching to spent, and back" with test_tabs {
  tab = started()
  press_at(tab, seed_site(15, 20))
  for (pause, advice) in [
    (1500ms, Advice.begin),
    (1500ms, Advice.scorching),
    (1500ms, Advice.cut_out),
  ] {
    wait(pause)
    expect tab.texts(css(".advice p")) == [advice.text]
  }

  tab.pointer_up()
  wait(4s)
  expect tab.count(css(".advice p")) == 0
}

test "pressing on buried crystal says so, and the end of the round is announced" {
  var chamber = Chamber(:ice, 7)
  while chamber.ticks < 30 * 60 { chamber.tick(none) }
  chamber.tick(seed_site(15, 1))
  expect advice_for(chamber) == :too_deep
  chamber.tick(seed_site(15, 25))
  expect advice_for(chamber) is none

  while chamber.ticks < 62 * 60 { chamber.tick(none) }
  expect advice_for(chamber) == :last_touches and chamber.field.atoms.size == 690
  while chamber.ticks < 66 * 60 { chamber.tick(none) }
  expect advice_for(chamber) == :cooling
}
