import random
import ../helpers/rounds { atoms_in_grains, boiled }
import ../helpers/sketches { afloat, mid_air, rosette, sketch }
import ./chamber { Chamber, seed_under, set_heat, tick_without_rain }
import ./geometry { Point, seed_site }
import ./heat { boiling_heat }
import ./slice { Slice }

test "an impurity joins a patch to its anchor, but is no anchor itself, and nor is the melt" {
  picture = """
     / / . . / . . x
    x . . . x . . .
     / . . . ~ . . .
    o o o o o o o o
    """
  field = sketch(picture)
  expect adrift_atoms(field).map(id => field.atoms[id].at)
    == [seed_site(4, 2), seed_site(4, 3), seed_site(7, 3)]
}

test "an anchor holds an atom that's 1.3 spacings away, and no further" {
  gap = each(1300, 1301)
  var field = sketch("o")
  field.add(Atom { at: seed_site(0, 0).plus(Point { y: gap }), state: :settled(30) })
  expect adrift_atoms(field).is_empty() == (gap == 1300)
}

test "the atoms that are adrift are those that a plain search finds" (dice: Int) {
  var rng = random.new(dice), field = Field()
  for _ in 0..rng.below(120) {
    site = seed_site(rng.below(12), rng.below(12))
    nearby = site.plus(Point { x: rng.below(500), y: rng.below(500) })
    atom = match rng.below(12) {
      0 => Atom { at: site, state: :settled(0) }
      1 => Atom { kind: :impurity, at: site, state: :settled(0) }
      2 => Atom { at: nearby, state: :molten }
      else => Atom { at: nearby, state: :settled(rng.between(10, 50)) }
    }

    if field.has_room(atom.at) { field.add(atom) }
  }

  expect adrift_atoms(field) == afloat(field.atoms)
}

fn is_within_reach_of_the_seed(chamber: Chamber, reach: Int) -> Bool {
  atoms = chamber.field.atoms
  atoms[90..].any(atom => atoms[..90].any(seed => seed.at.is_within(reach, atom.at)))
}

test "a crooked patch or a lone impurity falls whole, in small steps, until it touches the seed" {
  impurity: List<Atom> = [Atom { kind: :impurity, at: mid_air, state: :settled(0) }]
  (piece, bonds, crooked, impurities) = each((rosette(mid_air, 30), 12, 7, 0), (impurity, 0, 0, 1))
  var chamber = seed_under(piece)
  for _ in 0..120 {
    before = copy chamber.field.atoms
    step = Point { y: if is_within_reach_of_the_seed(chamber, 1300) { 0 } else { 190 } }
    tick_without_rain(edit chamber)
    expect chamber.field.atoms
      == before[..90] + before[90..].map(atom => Atom { ..atom, at: atom.at.minus(step) })
    expect List.filled_by(piece.size, i => chamber.field.bonded_to(90 + i).size).sum() == 2 * bonds
  }

  expect is_within_reach_of_the_seed(chamber, 1300)
    and not is_within_reach_of_the_seed(chamber, 800)
  slice = Slice(chamber)
  expect (slice.survey.score(), slice.atoms_in_other_grains()) == (90, crooked)
  expect slice.survey.flaws.impurities.size == impurities
}

test "a patch on the seed's lattice stays in the air, and holds up a crooked one until it melts" {
  middle = seed_site(14, 11)
  crooked = rosette(middle.plus(Point { x: 3000 }), 30)
  var chamber = seed_under(rosette(middle, 0) + crooked)
  start = copy chamber.field.atoms
  for _ in 0..120 { tick_without_rain(edit chamber) }
  expect chamber.field.atoms == start

  // Only the seven that are in line get any heat.
  for _ in 0..120 {
    for id in 90..97 { set_heat(edit chamber, id, boiling_heat) }
    tick_without_rain(edit chamber)
  }

  fall = crooked[0].at.minus(chamber.field.atoms[97].at)
  expect fall.x == 0 and fall.y > 5 * spacing and afloat(chamber.field.atoms) == []
  expect chamber.field.atoms[97..] == crooked.map(atom => Atom { ..atom, at: atom.at.minus(fall) })
}

test "two pieces come down on a melted atom, which ends in a grain, and nothing overlaps" {
  // The atom is cold, or else is kept from settling until both pieces are on top of it.
  (height, warm_ticks) = (each(4800, 6000, 10_000), each(0, 60))
  (lower, upper) = (Point { x: 15_000, y: height }, Point { x: 15_200, y: height + 4000 })
  melted = Atom { at: seed_site(14, 3), state: :molten }
  var chamber = seed_under(rosette(lower, 30) + rosette(upper, 15) + [melted])
  for tick in 0..300 {
    if tick < warm_ticks { set_heat(edit chamber, 104, 500) }
    tick_without_rain(edit chamber)
    solid = chamber.field.atoms.filter(atom => atom.is_settled())
    expect solid.all(atom => solid.count(other => other.at.is_within(800, atom.at)) == 1)
  }

  atoms = chamber.field.atoms
  expect upper.y - atoms[97].at.y > lower.y - atoms[90].at.y > 0 and afloat(atoms) == []
  expect atoms_in_grains(chamber) == 105 and boiled(chamber) == 0
}
