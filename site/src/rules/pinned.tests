// Particular rounds, with the figures that they come to. Any change to how crystals grow shows
// here.
import ../helpers/rounds { grown, recorded }
import ./atom { Atom }
import ./chamber { Chamber }
import ./flaws { find_flaws, is_roofed }
import ./geometry { Point }
import ./sites { open_sites }
import ./slice { Slice }

test "ice with rain 41, left alone, has 380 of its 676 pure atoms in one grain" {
  survey = Slice(grown(:ice, 41)).survey
  expect (survey.score(), survey.pure_atoms, survey.boiled) == (380, 676, 0)
  expect (survey.flaws.impurities.size, survey.flaws.holes.size) == (14, 42)
}

test "emerald with rain 5, left alone, has 341 of its 705 pure atoms in one grain" {
  survey = Slice(grown(:emerald, 5)).survey
  expect (survey.score(), survey.pure_atoms, survey.boiled) == (341, 705, 0)
  expect (survey.flaws.impurities.size, survey.flaws.holes.size) == (15, 56)
}

test "in ice with rain 2052, left alone, a cold drop fills a covered hole" {
  (recording, id, hole) = (recorded(:ice, 2052), 394, Point { x: 4653, y: 12_199 })
  (before, after) = (recording.at(1921), recording.at(1922))
  expect before.field.atoms[id] == Atom { at: Point { x: 5835, y: 12_710 }, state: :falling }
  expect after.field.atoms[id] == Atom { at: hole, state: :settled(45) } and after.heats[id] == 0
  expect is_roofed(before.field, hole) and has_a_ring(before, hole) and not has_a_ring(after, hole)

  survey = Slice(recording.chamber).survey
  expect (survey.score(), survey.pure_atoms) == (220, 676)
}

fn has_a_ring(chamber: Chamber, site: Point) -> Bool {
  find_flaws(chamber.field).holes.any(hole => hole.is_within(800, site))
}

test "in sapphire with rain 36, a melted atom passes over the seed's lattice for a crooked patch" {
  (recording, id) = (recorded(:sapphire, 36, player: :careful), 583)
  (before, after) = (recording.at(2292).field, recording.at(2293).field)
  from = Point { x: 11_967, y: 16_237 }
  expect before.atoms[id] == Atom { at: from, state: :molten }
  expect after.atoms[id] == Atom { at: Point { x: 12_110, y: 16_188 }, state: :settled(44) }
  expect open_sites(before, from, 1800).any(site => site.tilt == 0)

  survey = Slice(recording.chamber).survey
  expect (survey.score(), survey.pure_atoms, survey.boiled) == (528, 724, 0)
}

test "in ice with rain 41, a blind sweep of two seconds each way scores 644 of 676" {
  survey = Slice(grown(:ice, 41, player: :sweeping(120))).survey
  expect (survey.score(), survey.pure_atoms, survey.boiled) == (644, 676, 6)
  expect (survey.flaws.impurities.size, survey.flaws.holes.size) == (0, 16)
}
