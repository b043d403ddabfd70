import math { tau }

const here = Point { x: 5000, y: 5000 }

fn settled(at: Point, tilt: Tilt) -> Atom { Atom { at, state: :settled(tilt) } }

test "an atom bonds on each of its six faces" {
  tilt: Tilt = each(0, 17, 30, 59)
  for step in steps(tilt) {
    expect are_bonded(settled(here, tilt), settled(here.plus(step), tilt))
  }
}

test "a neighbor that's turned differently, or is a hair out of place, touches but doesn't bond" {
  atom = settled(here, 0)
  other = each(settled(here.plus(steps(0)[0]), 1), settled(here.plus(Point { x: 1000, y: 1 }), 0))
  expect atom.touches(other) and not are_bonded(atom, other)
}

test "impurities and loose atoms have no bonds" {
  beside = settled(here.plus(steps(0)[0]), 0)
  other = each(Atom { ..beside, kind: :impurity }, Atom { ..beside, state: :molten })
  expect not are_bonded(settled(here, 0), other) and not are_bonded(other, settled(here, 0))
}

// Where a face points, by trigonometry alone. The table of steps is rounded, and may be one off.
fn facing(from: Point, degrees: Int) -> Point {
  angle = F64(degrees) * tau / 360.0
  Point {
    x: from.x + (1000.0 * angle.cos()).round().to_int_clamped(),
    y: from.y + (1000.0 * angle.sin()).round().to_int_clamped(),
  }
}

// The places within three lengths of this one, each way.
fn places_by(middle: Point) -> List<Point> {
  List.filled_by(49, i => Point { x: middle.x + i % 7 - 3, y: middle.y + i / 7 - 3 })
}

test "at every tilt, each face bonds at just one place, which is straight out from it" {
  tilt: Tilt = each(0..60)
  for face in 0..6 {
    ideal = facing(here, tilt + 60 * face)
    bonded = places_by(ideal).filter(at => are_bonded(settled(here, tilt), settled(at, tilt)))
    expect bonded.size == 1 and bonded[0].squared_distance(ideal) <= 2
  }
}

type Degrees = Int where 0 <= it < 360
type Coordinate = Int where 0 <= it <= geometry.side

test "two atoms a spacing apart bond only if they're pure, settled, turned alike and face to face" (
  x: Coordinate,
  y: Coordinate,
  bearing: Degrees,
  kinds: (Kind, Kind),
  states: (State?, State?),
) {
  // An atom with no state of its own is settled, and turned to face the other.
  aligned = State.settled(bearing % 60)
  first = Atom { kind: kinds.0, at: Point { x, y }, state: states.0 else aligned }
  second = Atom { kind: kinds.1, at: facing(first.at, bearing), state: states.1 else aligned }
  bonds = places_by(second.at).count(at => are_bonded(first, Atom { ..second, at }))
  should_bond =
    kinds == (Kind.pure, Kind.pure) and first.state == aligned and second.state == aligned
  expect bonds == if should_bond { 1 } else { 0 }
}

test "settled atoms touch up to 1.3 spacings apart, and loose ones never do" {
  atom = settled(here, 0)
  expect atom.touches(settled(here.plus(Point { x: 500, y: 1200 }), 9))
  expect not atom.touches(settled(here.plus(Point { x: 500, y: 1201 }), 9))
  loose = Atom {
    at: here.plus(Point { x: 1000 }),
    state: each(State.falling, :molten, :rising, :caught),
  }

  expect not atom.touches(loose) and not loose.touches(atom)
}
