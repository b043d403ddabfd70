// A round ends soon after its clock does, and only once everything is at rest.
import ../helpers/rounds { Across, Depth, Ticks, atoms_in_grains, boiled, surface_at }
import ../helpers/sketches { afloat }
import ./atom { State }
import ./chamber { Chamber, ice_with_last_atom, skip_a_quiet_minute, ticks_per_second }
import ./geometry { Point, seed_site, side, spacing }
import ./grains { largest_grain }
import ./minerals { Mineral }

test "a round ends with everything at rest, even if the fingertip is never lifted" {
  var chamber = Chamber(:sapphire, 9)
  while not chamber.is_finished() { chamber.tick(surface_at(chamber, chamber.ticks * 90 % side)) }

  expect chamber.field.atoms.size == 750 and not chamber.field.atoms.any(atom => atom.is_moving())
}

// Plays a round whose last presses are these, each a place, a depth under the surface and a number
// of ticks. The melt is then given five seconds to freeze.
fn ending_with(mineral: Mineral, rain_number: Int, presses: [(Across, Depth, Ticks)]) -> Chamber {
  var chamber = Chamber(mineral, rain_number)
  while chamber.ticks_left() > presses.sum(((_, _, ticks)) => ticks) { chamber.tick(none) }
  for (x, depth, ticks) in presses {
    press = surface_at(chamber, x, depth: depth)
    for _ in 0..ticks { chamber.tick(press) }
  }

  for _ in 0..5 * ticks_per_second {
    if not chamber.is_finished() { chamber.tick(none) }
  }

  chamber
}

test "a dab as the clock runs out leaves nothing loose, and boils nothing" (
  rain_number: Int,
  x: Across,
) {
  set_time_limit(120s)
  chamber = ending_with(:sapphire, rain_number, [(x, 2 * spacing, 30)])
  expect chamber.is_finished() and boiled(chamber) == 0
  expect not chamber.field.atoms.any(atom => atom.is_moving())
}

test "however it's heated, a round soon ends with each pure atom in a grain or boiled away" (
  mineral: Mineral,
  rain_number: Int,
  presses: [(Across, Depth, Ticks); 6],
) {
  set_time_limit(120s)
  chamber = ending_with(mineral, rain_number, presses)
  expect chamber.is_finished()
  expect afloat(chamber.field.atoms) == []
  expect atoms_in_grains(chamber) + boiled(chamber)
    == chamber.field.atoms.count(atom => atom.kind == :pure)
}

test "a round waits for an atom that's still loose, however late it is" {
  var chamber = ice_with_last_atom(seed_site(10, 5), each(State.molten, State.traveling))
  skip_a_quiet_minute(edit chamber)
  expect not chamber.is_finished()
}

test "a cold atom that's walled in six spacings down travels up and joins the crystal" {
  var chamber = ice_with_last_atom(seed_site(10, 22).minus(Point { y: 6 * spacing }), :molten)
  var ticks_in_sight = 0
  while not chamber.is_finished() {
    from = chamber.field.atoms[689].at
    chamber.tick(none)
    atom = chamber.field.atoms[689]

    // It rolls the last of the way, as any atom does.
    expect from.is_within(if atom.is_settled() { 1800 } else { 130 }, atom.at)
    ticks_in_sight += 1
  }

  expect ticks_in_sight > ticks_per_second / 2
  expect boiled(chamber) == 0 and largest_grain(chamber.field).size == 690
}

test "a round waits for a piece that's still falling" {
  var chamber = ice_with_last_atom(seed_site(10, 33), :settled(30)), ticks = 0
  while not chamber.is_finished() {
    chamber.tick(none)
    ticks += 1
  }

  // It starts 9,526 above the top row and touches it from 1,200, which takes 44 steps. The next
  // tick finds that it has stopped.
  expect ticks == 45 and afloat(chamber.field.atoms) == []
}
