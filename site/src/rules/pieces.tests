import random
import ../helpers/sketches { afloat, sketch }
import ./geometry { Point, seed_site }

test "an impurity joins a patch to its anchor, but is no anchor itself, and nor is the melt" {
  picture = """
     / / . . / . . x
    x . . . x . . .
     / . . . ~ . . .
    o o o o o o o o
    """
  field = sketch(picture)
  expect adrift_atoms(field).map(id => field.atoms[id].at)
    == [seed_site(4, 2), seed_site(4, 3), seed_site(7, 3)]
}

test "an anchor holds an atom that's 1.3 spacings away, and no further" {
  gap = each(1300, 1301)
  var field = sketch("o")
  field.add(Atom { at: seed_site(0, 0).plus(Point { y: gap }), state: :settled(30) })
  expect adrift_atoms(field).is_empty() == (gap == 1300)
}

test "the atoms that are adrift are those that a plain search finds" (dice: Int) {
  var rng = random.new(dice), field = Field()
  for _ in 0..rng.below(120) {
    site = seed_site(rng.below(12), rng.below(12))
    nearby = site.plus(Point { x: rng.below(500), y: rng.below(500) })
    atom = match rng.below(12) {
      0 => Atom { at: site, state: :settled(0) }
      1 => Atom { kind: :impurity, at: site, state: :settled(0) }
      2 => Atom { at: nearby, state: :molten }
      else => Atom { at: nearby, state: :settled(rng.between(10, 50)) }
    }

    if field.has_room(atom.at) { field.add(atom) }
  }

  expect adrift_atoms(field) == afloat(field.atoms)
}
