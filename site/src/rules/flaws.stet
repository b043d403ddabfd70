// Finds flaws by looking at the atoms as they stand. Nothing is marked as a flaw when it lands, so
// a flaw is gone the moment that its neighbors say so.
import ./atom { are_bonded, touching_distance }
import ./field { Field, clearance }
import ./geometry { Point, spacing, steps }

// An empty site needs this many neighbors to be a hole, and not just a nook in the surface.
const least_rim = 4

pub data Flaws { holes: List<Point> = [], impurities: List<Size> = [], mismatches: List<Size> = [] }

pub fn find_flaws(field: Field) -> Flaws {
  claim result.mismatches == range_list(0, field.atoms.size).filter(id => is_mismatched(field, id))
  claim result.impurities
    == range_list(0, field.atoms.size).filter(id => is_lodged_impurity(field, id))

  var flaws = Flaws {}
  for id in 0..field.atoms.size {
    if is_lodged_impurity(field, id) { flaws.impurities.push(id) }
    if is_mismatched(field, id) { flaws.mismatches.push(id) }

    // Every atom on a hole's rim finds it, and two grains may each find it at a site of their own.
    for hole in holes_beside(field, id) {
      if not flaws.holes.any(known => known.is_within(clearance, hole)) { flaws.holes.push(hole) }
    }
  }

  flaws
}

pub fn is_lodged_impurity(field: Field, id: Size) -> Bool {
  field.atoms[id].kind == :impurity and field.atoms[id].is_settled()
}

// Whether a pure atom touches another that it doesn't line up with.
pub fn is_mismatched(field: Field, id: Size) -> Bool {
  require id < field.atoms.size
  spec this = field.atoms[id]
  claim result == any other in field.atoms {
    this.kind == :pure
      and other.kind == :pure
      and this.touches(other)
      and other.at != this.at
      and not are_bonded(this, other)
  }

  atom = field.atoms[id]
  if atom.lattice_tilt() is none { return false }
  field.near(atom.at, touching_distance).any(neighbor => {
    other = field.atoms[neighbor]
    other.lattice_tilt() is not none and other.at != atom.at and not are_bonded(atom, other)
  })
}

// The sites next to this atom that are empty, roofed over and mostly walled in.
pub fn holes_beside(field: Field, id: Size) -> List<Point> {
  atom = field.atoms[id]
  tilt = atom.lattice_tilt() else return []
  if field.bonded_to(id).size == 6 { return [] }
  steps(tilt).map(step => atom.at.plus(step)).filter(site => is_hole(field, site))
}

fn is_hole(field: Field, site: Point) -> Bool {
  site.is_inside()
    and field.has_room(site)
    and is_roofed(field, site)
    and neighbors_of(field, site).size >= least_rim
}

// Whether a neighbor hangs over this site, so that the rain can't get in.
pub fn is_roofed(field: Field, site: Point) -> Bool {
  neighbors_of(field, site).any(id => field.atoms[id].at.y - site.y > spacing * 3 / 4)
}

// The settled atoms that an atom at this site would touch.
pub fn neighbors_of(field: Field, site: Point) -> List<Size> {
  field.near(site, touching_distance).filter(id => field.atoms[id].is_settled())
}
