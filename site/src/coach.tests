import test_tabs { wait }
import ./helpers/page { advice_shown, press_at, started }
import ./rules/geometry { Point, seed_site }

test "the advice follows the fingertip from warm to scorching to spent, and back" with test_tabs {
  tab = started()
  press_at(tab, seed_site(15, 20))
  for (pause, advice) in [
    (1500ms, Advice.begin),
    (1500ms, Advice.too_hot),
    (1500ms, Advice.cut_out),
  ] {
    wait(pause)
    expect advice_shown(tab) == [advice.text]
  }

  tab.pointer_up()
  wait(4s)
  expect advice_shown(tab) == []
}

test "pressing on buried crystal says so, and the end of the round is announced" {
  var chamber = Chamber(:ice, 7)
  while chamber.ticks < 30 * 60 { chamber.tick(none) }
  chamber.tick(seed_site(15, 1))
  expect advice_for(chamber) == :too_deep
  chamber.tick(seed_site(15, 25))
  expect advice_for(chamber) is none

  while chamber.ticks < 62 * 60 { chamber.tick(none) }
  expect advice_for(chamber) == :last_touches and chamber.field.atoms.size == 690
  while chamber.ticks < 66 * 60 { chamber.tick(none) }
  expect advice_for(chamber) == :cooling
}

// The ticks of a press, counted from 1, on which Ice with rain 41 warns.
fn warned_ticks(start: Int, at: Point, length: Int) -> List<Int> {
  var chamber = Chamber(:ice, 41), warned = List<Int>()
  while chamber.ticks < start { chamber.tick(none) }
  for tick in 1..=length + 60 {
    chamber.tick(if tick <= length { at } else { none })
    if advice_for(chamber)?.text == "Too hot! Lift your finger." { warned.push(tick) }
  }

  warned
}

test "a press on the surface warns from its 27th tick until it's lifted" {
  expect warned_ticks(600, Point { x: 15_250, y: 3964 }, 42) == List.filled_by(16, i => 27 + i)
}

test "a press in the air warns only when it scorches" {
  expect warned_ticks(0, Point { x: 15_250, y: 30_000 }, 133) == [131, 132, 133]
}
