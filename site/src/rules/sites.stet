// Where a loose atom can join the solid, and which of those places it prefers.
import ./field { Field, clearance }
import ./flaws { holes_beside, is_lodged_impurity, is_roofed, is_tight }
import ./geometry { Point, Tilt, side, spacing, steps }
import ./pieces { touches_the_solid }

// How far an atom will roll to reach a site.
pub const rolling_reach: Int = spacing * 9 / 5

// This takes in the whole chamber, from anywhere in it.
pub const longest_reach: Int = 2 * side

// `bonds` is how many a pure atom would have there.
pub data Site { at: Point, tilt: Tilt, bonds: Size }

// The empty sites within reach that continue some lattice.
pub fn open_sites(field: Field, from: Point, reach: Size) -> List<Site> {
  claim every site in result { site.at.is_inside() and field.has_room(site.at) }
  claim every site in result { from.lies_within(reach, site.at) }
  claim every site in result { touches_the_solid(field.atoms, site.at) }

  var sites = List<Site>()
  for id in field.near(from, reach + spacing + 2) {
    atom = field.atoms[id]
    tilt = atom.lattice_tilt() else continue
    for step in steps(tilt) {
      at = atom.at.plus(step)
      if not from.is_within(reach, at) { continue }

      // Each atom that offers the same site would be one more bond.
      match sites.find_where(site => site.at == at and site.tilt == tilt) {
        some(known) => sites[known].bonds += 1
        none => sites.push(Site { at, tilt, bonds: 1 })
      }
    }
  }

  sites.filter(site => site.at.is_inside() and field.has_room(site.at))
}

// Any atom likes a site that's snug, low and close by.
fn appeal(site: Site, from: Point) -> Int {
  site.bonds * 600 - site.at.y / 2 - from.squared_distance(site.at) / (4 * spacing)
}

// A cold drop's usual choice, which is never a covered site. It still takes one if it has no other,
// or if `hasty_site` picks one. It catches on the ragged edge of a crooked patch sooner than on the
// seed's lattice, which is why those patches fan out as they climb.
pub fn cold_site(field: Field, from: Point, sites: [Site]) -> Site? {
  sites
    .filter(site => not is_roofed(field, site.at))
    .max_by(site => appeal(site, from) + if site.tilt == 0 { 0 } else { 500 })
}

// A hasty atom sticks out over a gap, which leaves a hole below it. The site may itself be covered.
pub fn hasty_site(sites: [Site]) -> Site? {
  sites.first_where(site => site.bonds <= 2 and sites.any(below => would_roof(site, below)))
}

fn would_roof(upper: Site, lower: Site) -> Bool {
  lower.bonds >= 3
    and upper.at.y > lower.at.y + spacing * 3 / 4
    and steps(upper.tilt).has(upper.at.minus(lower.at))
}

// A warm atom has time to wriggle into any gap, and to find the seed's lattice.
pub fn warm_site(from: Point, sites: [Site]) -> Site? {
  sites.max_by(site => appeal(site, from) + if site.tilt == 0 { 2000 } else { 0 })
}

// The nearest site that an atom can get to without sinking through the solid. It's nearly always
// close by, so the search starts small.
pub fn nearest_reachable_site(field: Field, from: Point) -> Site? {
  for reach in [rolling_reach, 4 * spacing, 8 * spacing, longest_reach] {
    sites = open_sites(field, from, reach).sorted_by(site => from.squared_distance(site.at))
    if sites.first_where(site => can_drop_to(field, site.at, from.y)) is some(site) { return site }
  }

  none
}

// Whether the way straight down to an open site is clear, starting at this height.
fn can_drop_to(field: Field, site: Point, height: Int) -> Bool {
  height <= site.y or not field.atoms.any(atom => {
    closest = Point { ..site, y: atom.at.y.clamp(site.y, height) }
    atom.is_settled() and closest.is_within(clearance, atom.at)
  })
}

// Whether this site rests on an impurity, or on the rim of a tight hole.
pub fn is_strained(field: Field, site: Point) -> Bool {
  field.neighbors_of(site).any(id => {
    field.atoms[id].at.y < site.y
      and (is_lodged_impurity(field, id)
        or holes_beside(field, id).any(hole => is_tight(field, hole)))
  })
}
