import ../helpers/rounds { atoms_in_grains, boiled, grown, undercutting_press }
import ../helpers/sketches { afloat, cluster, mid_air, rosette }
import ./flaws { find_flaws }
import ./geometry { Tilt, steps }
import ./grains { all_grains, largest_grain }
import ./slice { Slice }

test "the seed is one flawless grain" {
  chamber = Chamber(:ice, 1)
  expect largest_grain(chamber.field).size == 90 and chamber.field.atoms.size == 90
  expect find_flaws(chamber.field) == flaws.Flaws {}
}

test "left alone, all the rain settles, with every kind of flaw and several grains" {
  mineral = each(Mineral.all)
  field = grown(mineral, 7).field
  expect field.atoms.count(atom => atom.is_settled()) == 90 + mineral.drops
  found = find_flaws(field)
  expect found.holes.size > 0 and found.impurities.size > 0 and found.mismatches.size > 0
  expect all_grains(field).count(grain => grain.size >= 10) >= 3
}

test "a number always brings the same crystal" {
  expect grown(:sapphire, 3).field.atoms == grown(:sapphire, 3).field.atoms
  expect grown(:sapphire, 3).field.atoms != grown(:sapphire, 4).field.atoms
}

test "a tap that's too brief to melt anything doesn't change the score" {
  var chamber = Chamber(:ice, 4)
  while not chamber.is_finished() {
    chamber.tick(if chamber.ticks is 10..=11 { seed_site(15, 2) } else { none })
  }

  expect largest_grain(chamber.field).size == largest_grain(grown(:ice, 4).field).size
}

// Each press is a place and a number of ticks. It may be outside the chamber, as a drag can be.
type Coordinate = Int where -3000 <= it <= 34_000
type Height = Int where -3000 <= it <= 7000
type Ticks = Int where 0 <= it <= 120

test "heating never changes which atoms there are, or lets one out of the chamber" (
  presses: [(Coordinate, Height, Ticks); 3],
) {
  var heated = Chamber(:sapphire, 2), untouched = Chamber(:sapphire, 2)
  for (x, y, ticks) in presses {
    for _ in 0..ticks {
      heated.tick(Point { x, y })
      untouched.tick(none)
    }
  }

  expect heated.field.atoms.map(atom => atom.kind) == untouched.field.atoms.map(atom => atom.kind)
  expect heated.field.atoms.all(atom => atom.at.is_inside())
}

// One row of the solid keeps the melt out of a band that's 1.2 spacings thick at its thinnest.
test "however crowded the melt is, no step is long enough to cross a row" (
  rain_number: Int,
  presses: [(Coordinate, Height, Ticks); 3],
) {
  set_time_limit(120s)
  var chamber = Chamber(:sapphire, rain_number)
  for _ in 0..30 { chamber.tick(seed_site(15, 2)) }
  for (x, y, ticks) in presses {
    for _ in 0..ticks {
      before = copy chamber.field.atoms
      chamber.tick(Point { x, y })
      for id, was in before {
        now = chamber.field.atoms[id]
        if was.state == :molten and now.state == :molten {
          expect was.at.is_within(spacing, now.at)
        }
      }
    }
  }
}

fn pressed_for(ticks: Int) -> Chamber {
  var chamber = Chamber(:ice, 1)
  for tick in 0..ticks + 200 {
    chamber.tick(if tick < ticks { seed_site(15, 2) } else { none })
  }

  chamber
}

test "a dab costs nothing, but a long press boils good atoms away" {
  expect boiled(pressed_for(30)) == 0 and boiled(pressed_for(190)) >= 8
}

test "the bottom row survives any heat" {
  expect pressed_for(600).field.atoms[..30] == Chamber(:ice, 1).field.atoms[..30]
}

test "a round ends with everything at rest, even if the fingertip is never lifted" {
  var chamber = Chamber(:sapphire, 9)
  while not chamber.is_finished() {
    x = chamber.ticks * 90 % side
    chamber.tick(Point { x, y: Skyline(chamber.field.atoms).height_at(x) })
  }

  expect chamber.field.atoms.size == 750 and not chamber.field.atoms.any(atom => atom.is_moving())
}

test "left alone, mismatch spreads upward until it has most of the surface" {
  var low = 0, high = 0
  for rain_number in 0..3 {
    for atom in grown(:ice, rain_number).field.atoms {
      if atom.lattice_tilt() is none | some(0) { continue }
      if 3000 <= atom.at.y < 7000 { low += 1 }
      if 17_000 <= atom.at.y < 21_000 { high += 1 }
    }
  }

  // Three bands that deep have room for about 415 atoms.
  expect high > 250 and low < high / 4
}

test "one dab mends each kind of flaw, and boils nothing" {
  planted = each(Planted.all)
  var chamber = flawed_seed(planted, each(0..5))
  expect find_flaws(chamber.field) != flaws.Flaws {}

  // The first drop hasn't landed by the end of this.
  for tick in 0..130 {
    chamber.tick(if tick < 33 { seed_site(planted.column, 2) } else { none })
  }

  expect find_flaws(chamber.field) == flaws.Flaws {} and boiled(chamber) == 0
}

test "two gentle dabs lose nothing" {
  var chamber = Chamber(:ice, 7)
  while not chamber.is_finished() {
    is_pressed = chamber.ticks is 600..=623 | 660..=683
    chamber.tick(if is_pressed { Point { x: 10_250, y: 4000 } } else { none })
    expect boiled(chamber) == 0
  }

  expect atoms_in_grains(chamber) == 676
}

test "a cold atom that's walled in six spacings down travels up and joins the crystal" {
  var chamber = ice_with_last_atom(seed_site(10, 22).minus(Point { y: 6 * spacing }), :molten)
  var ticks_in_sight = 0
  while not chamber.is_finished() {
    from = chamber.field.atoms[689].at
    chamber.tick(none)
    atom = chamber.field.atoms[689]

    // It rolls the last of the way, as any atom does.
    expect from.is_within(if atom.is_settled() { 1800 } else { 130 }, atom.at)
    ticks_in_sight += 1
  }

  expect ticks_in_sight > ticks_per_second / 2
  expect boiled(chamber) == 0 and largest_grain(chamber.field).size == 690
}

test "ice with rain 41, left alone, has 380 of its 676 pure atoms in one grain" {
  survey = Slice(grown(:ice, 41)).survey
  expect (survey.score(), survey.pure_atoms, survey.boiled) == (380, 676, 0)
  expect (survey.flaws.impurities.size, survey.flaws.holes.size) == (14, 42)
}

test "emerald with rain 5, left alone, has 341 of its 705 pure atoms in one grain" {
  survey = Slice(grown(:emerald, 5)).survey
  expect (survey.score(), survey.pure_atoms, survey.boiled) == (341, 705, 0)
  expect (survey.flaws.impurities.size, survey.flaws.holes.size) == (15, 56)
}

type Depth = Int where -1000 <= it <= 6000
type Across = Int where 0 <= it <= side

// Plays a round whose last presses are these, each a place, a depth under the surface and a number
// of ticks. The melt is then given five seconds to freeze.
fn ending_with(mineral: Mineral, rain_number: Int, presses: [(Across, Depth, Ticks)]) -> Chamber {
  var chamber = Chamber(mineral, rain_number)
  while chamber.ticks_left() > presses.sum(((_, _, ticks)) => ticks) { chamber.tick(none) }
  for (x, depth, ticks) in presses {
    press = Point { x, y: Skyline(chamber.field.atoms).height_at(x) - depth }
    for _ in 0..ticks { chamber.tick(press) }
  }

  for _ in 0..5 * ticks_per_second {
    if not chamber.is_finished() { chamber.tick(none) }
  }

  chamber
}

test "a dab as the clock runs out leaves nothing loose, and boils nothing" (
  rain_number: Int,
  x: Across,
) {
  set_time_limit(120s)
  chamber = ending_with(:sapphire, rain_number, [(x, 2 * spacing, 30)])
  expect chamber.is_finished() and boiled(chamber) == 0
  expect not chamber.field.atoms.any(atom => atom.is_moving())
}

test "however it's heated, a round soon ends with each pure atom in a grain or boiled away" (
  mineral: Mineral,
  rain_number: Int,
  presses: [(Across, Depth, Ticks); 6],
) {
  set_time_limit(120s)
  chamber = ending_with(mineral, rain_number, presses)
  expect chamber.is_finished()
  expect afloat(chamber.field.atoms) == []
  expect atoms_in_grains(chamber) + boiled(chamber)
    == chamber.field.atoms.count(atom => atom.kind == :pure)
}

type Wait = Int where 0 <= it <= 200

test "until heat melts an atom, every atom is just where it would have been if left alone" (
  mineral: Mineral,
  rain_number: Int,
  taps: [(Across, Depth, Wait); 4],
) {
  set_time_limit(120s)
  var touched = Chamber(mineral, rain_number), alone = Chamber(mineral, rain_number)
  for (x, depth, wait) in taps {
    press = Point { x, y: Skyline(touched.field.atoms).height_at(x) - depth }
    for tick in 0..100 + wait {
      touched.tick(if tick < 2 { press } else { none })
      alone.tick(none)
      if touched.field.atoms.any(atom => atom.state == :molten) { return }
      expect touched.field.atoms == alone.field.atoms
    }
  }
}

test "a round waits for an atom that's still loose, however late it is" {
  var chamber = ice_with_last_atom(seed_site(10, 5), each(atom.State.molten, atom.State.traveling))
  chamber.may_have_adrift = false
  chamber.ticks += 60 * ticks_per_second
  expect not chamber.is_finished()
}

test "a cold drop doesn't jump through the solid to fill a covered hole" {
  var chamber = Chamber(:ice, 30)
  for until in [178, 200] {
    while chamber.ticks < until { chamber.tick(none) }
    expect find_flaws(chamber.field).holes.has(Point { x: 22_000, y: 3098 })
  }
}

fn expect_no_jump_and_no_loss(mineral: Mineral, rain_number: Int) {
  var chamber = Chamber(mineral, rain_number)
  while chamber.ticks_left() > 0 {
    before = copy chamber.field.atoms
    chamber.tick(none)
    for id, was in before { expect was.at.is_within(1800, chamber.field.atoms[id].at) }
  }

  expect chamber.field.atoms.all(atom => atom.is_settled())
}

test "in rains whose drops once jumped, no atom goes over 1.8 spacings in a tick, or to the lid" {
  set_time_limit(120s)
  (mineral, rain_number) =
    each((Mineral.ice, 30), (Mineral.sapphire, 6), (Mineral.sapphire, 24), (Mineral.sapphire, 47))
  expect_no_jump_and_no_loss(mineral, rain_number)
}

test "in any untouched rain, no atom jumps, and every one has settled when the clock ends" (
  mineral: Mineral,
  rain_number: Int,
) {
  set_time_limit(120s)
  expect_no_jump_and_no_loss(mineral, rain_number)
}

test "a tap that melts nothing changes nothing, even on a drop that's traveling" {
  set_time_limit(120s)
  (mineral, rain_number) = each((Mineral.ice, 30), (Mineral.sapphire, 6), (Mineral.sapphire, 47))
  var chamber = Chamber(mineral, rain_number), taps = 0
  while not chamber.is_finished() {
    press = if taps < 2 {
      chamber.field.atoms.first_where(atom => atom.state == :traveling)?.at
    } else {
      none
    }

    if press is not none { taps += 1 }
    chamber.tick(press)
  }

  expect taps > 0 and chamber.field.atoms == grown(mineral, rain_number).field.atoms
}

test "a round waits for a piece that's still falling" {
  var chamber = ice_with_last_atom(seed_site(10, 33), :settled(30)), ticks = 0
  while not chamber.is_finished() {
    chamber.tick(none)
    ticks += 1
  }

  // It starts 9,526 above the top row and touches it from 1,200, which takes 44 steps. The next
  // tick finds that it has stopped.
  expect ticks == 45 and afloat(chamber.field.atoms) == []
}

test "an atom's settling is the latest time that it joined the solid, wherever it has fallen since" {
  var chamber = Chamber(:sapphire, 63), history: List<List<Atom>> = [chamber.field.atoms]
  while chamber.ticks < 600 {
    chamber.tick(undercutting_press(chamber.ticks))
    history.push(chamber.field.atoms)
  }

  var fallen = 0, resettled = 0
  for id, atom in chamber.field.atoms {
    last_loose = history.find_last_where(atoms => atoms.get(id)?.is_settled() != true)
    tick = (last_loose else -1) + 1
    if not atom.is_settled() {
      expect chamber.settlings[id] is none
      continue
    }

    expect chamber.settlings[id] == Settling { tick, at: history[tick][id].at }
    if atom.at != history[tick][id].at { fallen += 1 }
    if history[..tick].any(atoms => atoms.get(id)?.is_settled() == true) { resettled += 1 }
  }

  expect fallen > 0 and resettled > 0
}
