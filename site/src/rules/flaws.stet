// Finds flaws by looking at the atoms as they stand. Nothing is marked as a flaw when it lands, so
// a flaw is gone the moment that its neighbors say so.
import ./atom { Atom, are_bonded, is_bond, is_on_a_face, touching_distance }
import ./field { Field, clearance, is_solid_within }
import ./geometry { Point, Tilt, row_height, spacing, steps }

// Under a ledge, an empty site needs this many neighbors to be a hole, and not just a nook.
const least_rim = 4

pub data Flaws { holes: List<Point> = [], impurities: List<Size> = [], mismatches: List<Size> = [] }

pub spec fn is_lattice_site(atoms: [Atom], site: Point) -> Bool {
  any atom in atoms { is_on_a_face(atom, site) }
}

// Whether this place is empty, and either has an atom over it and at least four neighbors, or has
// no room in the row above.
pub spec fn is_enclosed(atoms: [Atom], site: Point) -> Bool {
  site.is_inside()
    and not (any atom in atoms { is_solid_within(800, site, atom) })
    and (has_a_roof_and_rim(atoms, site) or has_no_way_up(atoms, site))
}

spec fn has_a_roof_and_rim(atoms: [Atom], site: Point) -> Bool {
  (any atom in atoms {
    is_solid_within(1300, site, atom) and atom.at.y > site.y + 750
  }) and atoms.count(atom => is_solid_within(1300, site, atom)) >= 4
}

spec fn has_no_way_up(atoms: [Atom], site: Point) -> Bool {
  y = min(site.y + 866, 30_000)
  is_blocked(atoms, max(site.x - 500, 500), y)
    and is_blocked(atoms, site.x, y)
    and is_blocked(atoms, min(site.x + 500, 30_000), y)
}

spec fn is_blocked(atoms: [Atom], x: Int, y: Int) -> Bool {
  any atom in atoms {
    atom.is_settled()
      and (x - atom.at.x) * (x - atom.at.x) + (y - atom.at.y) * (y - atom.at.y) <= 800 * 800
  }
}

pub fn find_flaws(field: Field) -> Flaws {
  // Each ring is on a real hole, every hole has a ring on it or overlapping it, and no two overlap.
  claim every hole in result.holes {
    is_lattice_site(field.atoms, hole) and is_enclosed(field.atoms, hole)
  }

  claim every site: Point {
    if is_lattice_site(field.atoms, site) and is_enclosed(field.atoms, site) {
      is_marked(result.holes, site)
    }
  }

  claim every later in 0..result.holes.size {
    every earlier in 0..later {
      not result.holes[earlier].lies_within(800, result.holes[later])
    }
  }

  claim result.mismatches == range_list(0, field.atoms.size).filter(id => is_mismatched(field, id))
  claim result.impurities
    == range_list(0, field.atoms.size).filter(id => is_lodged_impurity(field, id))

  var flaws = Flaws {}
  for id in 0..field.atoms.size {
    invariant covers_holes_beside(field.atoms, id, flaws.holes)

    if is_lodged_impurity(field, id) { flaws.impurities.push(id) }
    if is_mismatched(field, id) { flaws.mismatches.push(id) }

    // Every atom on a hole's rim finds it, and two grains may each find it at a site of their own.
    beside = holes_beside(field, id)
    for done, hole in beside {
      invariant every site in beside[..done] { is_marked(flaws.holes, site) }

      if not flaws.holes.any(known => known.is_within(clearance, hole)) { flaws.holes.push(hole) }
    }
  }

  flaws
}

pub spec fn is_marked(holes: [Point], site: Point) -> Bool {
  any hole in holes { hole.lies_within(800, site) }
}

// Whether every hole beside the first `count` atoms is marked.
spec fn covers_holes_beside(atoms: [Atom], count: Int, holes: [Point]) -> Bool {
  every id in 0..count {
    every site: Point {
      if is_on_a_face(atoms[id], site) and is_enclosed(atoms, site) { is_marked(holes, site) }
    }
  }
}

pub fn is_lodged_impurity(field: Field, id: Size) -> Bool {
  claim result == (field.atoms[id] is Atom { kind: :impurity, state: :settled(_), .. })

  field.atoms[id].kind == :impurity and field.atoms[id].is_settled()
}

// Whether a pure atom touches another that it doesn't line up with.
pub fn is_mismatched(field: Field, id: Size) -> Bool {
  require id < field.atoms.size
  spec this = field.atoms[id]
  claim result == any other in field.atoms {
    this.kind == :pure
      and other.kind == :pure
      and this.is_settled()
      and is_solid_within(1300, this.at, other)
      and other.at != this.at
      and not is_bond(this, other)
  }

  atom = field.atoms[id]
  if atom.lattice_tilt() is none { return false }
  field.near(atom.at, touching_distance).any(neighbor => {
    other = field.atoms[neighbor]
    other.lattice_tilt() is not none and other.at != atom.at and not are_bonded(atom, other)
  })
}

// The sites next to this atom that are empty and closed in.
pub fn holes_beside(field: Field, id: Size) -> List<Point> {
  require id < field.atoms.size
  claim every site: Point {
    result.has(site) == (is_on_a_face(field.atoms[id], site) and is_enclosed(field.atoms, site))
  }

  atom = field.atoms[id]
  tilt = atom.lattice_tilt() else return []
  if field.bonded_to(id).size == 6 {
    proof six_bonds_fill_every_face(field, id, tilt, field.bonded_to(id))
    return []
  }

  steps(tilt).map(step => atom.at.plus(step)).filter(site => is_hole(field, site))
}

// No two neighbors share a face, since they'd overlap. So with six of them, none is left over.
proof fn six_bonds_fill_every_face(field: Field, id: Size, tilt: Tilt, bonded: [Size]) {
  require id < field.atoms.size and field.atoms[id].lattice_tilt() == tilt
  require bonded.size == 6 and bonded.all_distinct(other => other)
  require every other in bonded {
    other < field.atoms.size
      and field.atoms[other].is_settled()
      and is_on_a_face(field.atoms[id], field.atoms[other].at)
  }

  claim every site: Point {
    if is_on_a_face(field.atoms[id], site) {
      any atom in field.atoms { atom.is_settled() and atom.at == site }
    }
  }

  at = field.atoms[id].at
  pigeonhole(
    bonded,
    other => (field.atoms[other].at.x, field.atoms[other].at.y),
    steps(tilt).map(step => (at.x + step.x, at.y + step.y)),
  )
}

fn is_hole(field: Field, site: Point) -> Bool {
  claim result == is_enclosed(field.atoms, site)

  site.is_inside() and field.has_room(site) and (is_tight(field, site) or is_capped(field, site))
}

// Whether this site is roofed over and mostly walled in by atoms.
pub fn is_tight(field: Field, site: Point) -> Bool {
  claim result == has_a_roof_and_rim(field.atoms, site)

  is_roofed(field, site) and field.neighbors_of(site).size >= least_rim
}

// Whether there's no room in the row above, straight up or on either slant. That's so at the top of
// a cavity, however wide it is, and even if one of its sides is a wall.
fn is_capped(field: Field, site: Point) -> Bool {
  claim if site.is_inside() { result == has_no_way_up(field.atoms, site) }

  [-spacing / 2, 0, spacing / 2].all(x => {
    not field.has_room(site.plus(Point { x, y: row_height }).kept_inside())
  })
}

// Whether a neighbor hangs over this site, so that the rain can't get in.
pub fn is_roofed(field: Field, site: Point) -> Bool {
  field.neighbors_of(site).any(id => field.atoms[id].at.y - site.y > spacing * 3 / 4)
}
