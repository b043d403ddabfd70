import ../helpers/sketches { sketch }
import ./geometry { seed_site }

fn sites_by(field: Field, from: Point) -> List<Site> { open_sites(field, from, rolling_reach) }

const pit = """
   o o . o o
  o o o o o o
  """

test "a site knows its bonds, and a cold atom rolls into the snuggest" {
  (field, from) = (sketch(pit), seed_site(2, 2))
  site = cold_site(field, from, sites_by(field, from))
  expect site == Site { at: seed_site(2, 1), tilt: 0, bonds: 4 }
}

test "a hasty atom roofs a pit over, and can't on a flat surface" {
  expect hasty_site(sites_by(sketch(pit), seed_site(2, 2)))?.at == seed_site(2, 2)
  expect hasty_site(sites_by(sketch("o o o o o o"), seed_site(2, 1))) is none
}

const roofed_pit = """
  . . o . . .
   o o . o o
  o o o o o o
  """

test "a warm atom prefers a covered hole, and a cold one's usual choice is an open site" {
  (field, from) = (sketch(roofed_pit), seed_site(3, 2))
  sites = sites_by(field, from)
  expect warm_site(from, sites)?.at == seed_site(2, 1)
  expect cold_site(field, from, sites) is some(site) and site.at != seed_site(2, 1)
}

test "no site is offered beyond a wall or under the floor" {
  sites = open_sites(sketch("o"), seed_site(0, 0), 5000)
  expect sites.map(site => site.at) == [seed_site(1, 0), seed_site(0, 1)]
}

test "a site is strained above an impurity or a hole, and not above sound crystal" {
  expect is_strained(sketch("o x o o o"), seed_site(1, 1))
  expect not is_strained(sketch("o x o o o"), seed_site(2, 1))
  expect is_strained(sketch(roofed_pit), seed_site(2, 3))
  expect not is_strained(sketch(pit), seed_site(1, 2))
}

test "a gap at the wall is a hole, but too loose to strain a site" {
  wall = """
     o o o
    . o o
     o o o
    o o o
    """
  field = sketch(wall)
  expect flaws.find_flaws(field).holes == [seed_site(0, 2)]
  expect not is_strained(field, seed_site(0, 4))
}

test "a hole can be reached from below or from its own level, but not through its roof" {
  crystal = """
    o o o o o o o o o
     o o o o o o o o o
    o o o o o o o o o
     o o o o o o o o o
    o o o o . o o o o
     o o o o o o o o o
    o o o o o o o o o
    """
  (field, hole) = (sketch(crystal), seed_site(4, 2))
  expect nearest_reachable_site(field, seed_site(4, 1))?.at == hole
  expect nearest_reachable_site(field, seed_site(5, 2).plus(Point { y: 50 }))?.at == hole
  expect nearest_reachable_site(field, seed_site(4, 4))?.at.y == seed_site(4, 7).y
}
