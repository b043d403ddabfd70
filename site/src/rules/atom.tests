const here = Point { x: 5000, y: 5000 }

fn settled(at: Point, tilt: Tilt) -> Atom { Atom { at, state: :settled(tilt) } }

test "an atom bonds on each of its six faces" {
  tilt: Tilt = each(0, 17, 30, 59)
  for step in steps(tilt) {
    expect are_bonded(settled(here, tilt), settled(here.plus(step), tilt))
  }
}

test "a neighbor that's turned differently, or is a hair out of place, touches but doesn't bond" {
  atom = settled(here, 0)
  other = each(settled(here.plus(steps(0)[0]), 1), settled(here.plus(Point { x: 1000, y: 1 }), 0))
  expect atom.touches(other) and not are_bonded(atom, other)
}

test "impurities and loose atoms have no bonds" {
  beside = settled(here.plus(steps(0)[0]), 0)
  other = each(Atom { ..beside, kind: :impurity }, Atom { ..beside, state: :molten })
  expect not are_bonded(settled(here, 0), other) and not are_bonded(other, settled(here, 0))
}
