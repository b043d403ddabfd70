import test_tabs { BrowserTab, css, wait }
import ./helpers/page { color_of, is_cold, is_warm, pixel_of, press_at, started }
import ./helpers/rounds { grown, undercutting_press }
import ./rules/chamber { Chamber }
import ./rules/flaws { find_flaws }
import ./rules/geometry { Point, seed_site }
import ./rules/slice { Slice }

with test_tabs

test "the seed is drawn on the floor, under an empty chamber" {
  tab = started()
  wait(500ms)
  (x, y) = pixel_of(tab, seed_site(15, 2))
  expect tab.color_at(css("canvas"), x, y).b > 200
  expect tab.color_at(css("canvas"), x, y - 100.0).b < 80
}

test "atoms glow under a pressed fingertip, and cool when it's lifted" {
  tab = started()
  site = seed_site(15, 1)
  expect is_cold(tab, site)
  press_at(tab, site)
  wait(500ms)
  expect is_warm(tab, site)
  tab.pointer_up()
  wait(3s)
  expect is_cold(tab, site)
}

test "each kind of flaw is drawn where it is, and buried crystal is dimmer" {
  set_time_limit(120s)
  var model = Chamber(:ice, 7)
  while model.ticks < 30 * 60 { model.tick(none) }
  (atoms, flaws) = (model.field.atoms, find_flaws(model.field))
  tab = started()
  fresh = color_of(tab, seed_site(15, 0))
  wait(32s)

  expect color_of(tab, seed_site(15, 0)).b < fresh.b * 2 / 3
  expect flaws.impurities.size > 0 and flaws.holes.size > 0
  for id in flaws.impurities {
    yellow = color_of(tab, atoms[id].at)
    expect yellow.r > yellow.b + 40 and yellow.g > yellow.b + 40
  }

  // A hole is dark in the middle, inside a pale ring.
  hole = flaws.holes[0]
  expect color_of(tab, hole).r < 20 and color_of(tab, hole.plus(Point { x: 280 })).r > 40

  for atom in atoms {
    tilt = atom.lattice_tilt() else continue
    if atom.at.x % 7 != 0 { continue }
    face = color_of(tab, atom.at.plus(Point { x: 220 }))
    expect (face.r > face.g) == (tilt != 0)
  }
}

test "every hole has a ring, and an atom has a dot just if it's mismatched" {
  set_time_limit(120s)
  (tab, slice) = (started(), Slice(grown(:ice, 7)))
  flaws = slice.survey.flaws
  expect flaws.holes.size >= 10 and flaws.mismatches.size >= 50

  // By now the last drop has landed, but the round isn't over.
  wait(65s)
  expect tab.is_visible("Pause")
  for hole in flaws.holes {
    expect color_of(tab, hole).r < 20 and color_of(tab, hole.plus(Point { x: 280 })).r > 40
  }

  for id, atom in slice.atoms {
    if atom.kind == :impurity { continue }
    (middle, face) = (color_of(tab, atom.at), color_of(tab, atom.at.plus(Point { x: 220 })))
    has_dot = middle.r + middle.g + middle.b > face.r + face.g + face.b + 30
    expect has_dot == flaws.mismatches.has(id)
  }
}

test "a patch whose root is melted is seen to come down" {
  set_time_limit(120s)
  var model = Chamber(:sapphire, 63)
  while model.ticks < 360 { model.tick(none) }
  before = copy model.field.atoms

  // A whole second would melt the patch as it fell.
  while model.ticks < 480 { model.tick(undercutting_press(model.ticks, length: 45)) }
  after = model.field.atoms
  top = List
      .filled_by(before.size, id => id)
      .filter(id => model.settlings[id] is some(settling) and settling.tick <= 360)
      .filter(id => after[id].at.y < before[id].at.y - 1000)
      .max_by(id => before[id].at.y)
    else panic("nothing fell")

  // The canvas is a frame behind the round, which here is a quarter of a second.
  tab = started("/?mineral=sapphire&rain=63")
  wait(6s)
  tab.key_down("space")
  wait(250ms)
  expect is_pink(tab, before[top].at)
  wait(500ms)
  tab.key_up("space")
  wait(1500ms)
  expect is_pink(tab, after[top].at) and not is_pink(tab, before[top].at)
}

fn is_pink(tab: BrowserTab, at: Point) -> Bool {
  face = color_of(tab, at.plus(Point { x: 220 }))
  face.r > 120 and face.r > face.g and face.b > face.g
}

test "a drop is seen on its way to a site" {
  set_time_limit(120s)
  var model = Chamber(:sapphire, 229)
  while model.ticks < 2460 { model.tick(none) }
  drop = model.field.atoms.first_where(atom => atom.state == :traveling) else panic("none travels")

  tab = started("/?mineral=sapphire&rain=229")
  wait(41s)
  expect color_of(tab, drop.at).b < 100
  wait(250ms)
  expect color_of(tab, drop.at).b > 200
}
