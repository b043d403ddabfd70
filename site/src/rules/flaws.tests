import ../helpers/rounds { grown }
import ../helpers/sketches { sketch }
import ./atom { Atom }
import ./geometry { seed_site, side }

test "a perfect crystal has no flaws, however rough its surface" {
  rough = """
    . o . . o
     o o . o o
    o o o o o o
    """
  expect find_flaws(sketch(rough)) == Flaws {}
}

test "a pit becomes a hole once an atom hangs over it, and is found just once" {
  roofed = """
    . . o . .
     o o . o .
    o o o o o
    """
  expect find_flaws(sketch(roofed)) == Flaws { holes: [seed_site(2, 1)] }
}

test "two empty sites side by side are two holes, and filling one leaves the other" {
  cave = """
    o o o o o
     o . . o .
    o o o o o
    """
  var field = sketch(cave)
  expect find_flaws(field).holes == [seed_site(1, 1), seed_site(2, 1)]
  field.add(Atom { at: seed_site(1, 1), state: :settled(0) })
  expect find_flaws(field).holes == [seed_site(2, 1)]
}

test "an impurity is a flaw only while it's lodged, and its neighbors aren't blamed" {
  var field = sketch("o x o")
  expect find_flaws(field) == Flaws { impurities: [1] }
  field.put(1, seed_site(1, 0), :rising)
  expect find_flaws(field) == Flaws {}
}

test "both sides of a seam are mismatched, until the turned atom comes loose" {
  var field = sketch("o o / o o")
  expect find_flaws(field) == Flaws { mismatches: [1, 2, 3] }
  field.put(2, seed_site(2, 0), :molten)
  expect find_flaws(field) == Flaws {}
}

test "a gap under a ledge is a hole with four atoms round it, but not with three" {
  four = """
    . . o . .
     o o . . .
    o o o o o
    """
  expect find_flaws(sketch(four)).holes == [seed_site(2, 1)]
  expect find_flaws(sketch(four.replace("o o o o o", "o o o . ."))).holes.is_empty()
}

type Cell = empty | pure | impurity | molten

// The cells are a lattice at this tilt, six sites each way, in the middle of the chamber.
fn site_of(along: Int, across: Int, tilt: Tilt) -> Point {
  (first, second) = (steps(tilt)[0], steps(tilt)[1])
  Point {
    x: 15_000 + along * first.x + across * second.x,
    y: 9000 + along * first.y + across * second.y,
  }
}

fn cell_at(cells: [Cell], along: Int, across: Int) -> Cell {
  if 0 <= along < 6 and 0 <= across < 6 { cells[6 * across + along] } else { :empty }
}

// Whether any atom of the patch would be in the way of one at this place.
fn is_crowded(cells: [Cell], tilt: Tilt, x: Int, y: Int) -> Bool {
  for i, cell in cells {
    at = site_of(i % 6, i / 6, tilt)
    if cell is :pure | :impurity and (at.x - x).pow(2) + (at.y - y).pow(2) <= 800 * 800 {
      return true
    }
  }

  false
}

// This finds neighbors by their row and column, and knows nothing of bonds or searches. It looks at
// the sites round the patch too, since its underside is a ceiling.
fn plain_holes(cells: [Cell], tilt: Tilt) -> List<Point> {
  var holes = List<Point>()
  for i in 0..8 * 8 {
    (along, across) = (i % 8 - 1, i / 8 - 1)
    if cell_at(cells, along, across) is :pure | :impurity { continue }
    site = site_of(along, across, tilt)
    var rim = 0, is_covered = false, has_lattice = false
    for (right, up) in [(1, 0), (0, 1), (-1, 1), (-1, 0), (0, -1), (1, -1)] {
      neighbor = cell_at(cells, along + right, across + up)
      if neighbor is :empty | :molten { continue }
      rim += 1
      if neighbor == :pure { has_lattice = true }
      if site_of(along + right, across + up, tilt).y > site.y + 750 { is_covered = true }
    }

    is_shut = [-500, 0, 500].all(x => is_crowded(cells, tilt, site.x + x, site.y + 866))
    if has_lattice and (is_shut or (rim >= 4 and is_covered)) { holes.push(site) }
  }

  holes
}

// Each change replaces one atom of a sound patch, so that most patches have holes.
type Position = Int where 0 <= it < 36

test "at any tilt, the holes and impurities are those that a plain count finds" (
  changes: List<(Position, Cell)>,
  tilt: Tilt,
) {
  var cells = List.filled(36, Cell.pure), field = Field(), impurities = List<Size>()
  for (position, cell) in changes { cells[position] = cell }
  for i, cell in cells {
    if cell == :empty { continue }
    if cell == :impurity { impurities.push(field.atoms.size) }
    field.add(Atom {
      kind: if cell == :impurity { :impurity } else { :pure },
      at: site_of(i % 6, i / 6, tilt),
      state: if cell == :molten { :molten } else { :settled(tilt) },
    })
  }

  found = find_flaws(field)
  expect found.holes.sorted_by(at => (at.x, at.y))
    == plain_holes(cells, tilt).sorted_by(at => (at.x, at.y))
  expect found.impurities == impurities and found.mismatches.is_empty()
}

test "a hole that two grains each find at a site of their own is one hole" {
  pit = """
     o o . o .
    o o o o o
    """
  var field = sketch(pit)
  hole = seed_site(2, 1)
  field.add(Atom { at: seed_site(2, 2), state: :settled(5) })
  beside = holes_beside(field, field.atoms.size - 1)
  expect beside.size == 1 and beside[0] != hole and beside[0].is_within(100, hole)
  expect find_flaws(field).holes == [hole]
}

test "a gap against the wall is a hole too" {
  wall = """
    o o o
     . o o
    o o o
    """
  expect find_flaws(sketch(wall)).holes == [seed_site(0, 1)]
}

test "a gap in a row that meets the wall is a hole, though it has only three neighbors" {
  wall = """
     o o o
    . o o
     o o o
    o o o
    """
  expect find_flaws(sketch(wall)).holes == [seed_site(0, 2)]
}

test "a round cavity has holes under its ceiling, though no site in it has four neighbors" {
  cavity = """
    o o o o o o
     o o . . o o
    o o . . . o
     o o . . o o
    o o o o o o
    """
  expect find_flaws(sketch(cavity)).holes == [seed_site(2, 3), seed_site(3, 3)]
}

// A bite takes out the atoms within some reach of a point. None comes near the top of the crystal,
// so whatever they leave is sealed in.
type Across = Int where 0 <= it <= side
type Height = Int where 2600 <= it <= 5000
type Reach = Int where 600 <= it <= 2000

// The sites of a lattice at this tilt, from wall to wall and nine spacings up.
fn sites_of_a_slab(tilt: Tilt) -> List<Point> {
  onto_the_seed = seed_site(14, 9).minus(site_of(0, 0, tilt))
  List
    .filled_by(60 * 60, i => site_of(i % 60 - 30, i / 60 - 30, tilt).plus(onto_the_seed))
    .filter(site => site.is_inside() and site.y < 9000)
}

// Groups empty sites that adjoin. This knows nothing of rims or roofs.
fn cavities_among(empty: [Point]) -> List<List<Point>> {
  var cavities = List<List<Point>>()
  for site in empty {
    joined = cavities.filter(cavity => cavity.any(other => other.is_within(1100, site)))
    cavities.retain(cavity => not joined.has(cavity))
    cavities.push(joined.flat_map(cavity => cavity) + [site])
  }

  cavities
}

fn expect_a_ring_in_each_cavity(tilt: Tilt, bites: [(Across, Height, Reach)]) {
  var field = Field(), empty = List<Point>()
  for at in sites_of_a_slab(tilt) {
    if bites.any(((x, y, reach)) => at.is_within(reach, Point { x, y })) {
      empty.push(at)
    } else {
      field.add(Atom { at, state: :settled(tilt) })
    }
  }

  holes = find_flaws(field).holes
  expect holes.all(hole => empty.has(hole))
  for cavity in cavities_among(empty) { expect cavity.any(site => holes.has(site)) }
}

test "every cavity in the seed's lattice has a ring, whatever its shape, and at the walls too" (
  bites: [(Across, Height, Reach); 4],
) {
  expect_a_ring_in_each_cavity(0, bites)
}

type Inland = Int where 3100 <= it <= side - 3100

test "every cavity inside a grain has a ring, at any tilt" (
  tilt: Tilt,
  bites: [(Inland, Height, Reach); 4],
) {
  expect_a_ring_in_each_cavity(tilt, bites.map(((x, y, reach)) => (x, y, reach)))
}

// README.md gives this as the limit of what a hole is.
test "a cavity between crooked grains can have room for three atoms, and no ring" {
  (field, middle) = (grown(:ice, 35).field, Point { x: 12_400, y: 11_800 })
  for (x, y) in [(11_900, 11_200), (13_000, 11_200), (12_600, 12_150)] {
    expect field.has_room(Point { x, y })
  }

  expect not find_flaws(field).holes.any(hole => hole.is_within(2 * spacing, middle))
}
