// What holds the solid up. A piece is all the settled atoms that are joined as neighbors, and it
// stays put if it has an anchor, which is a pure atom on the seed's lattice.
import ./atom { Atom }
import ./field { Field, is_clear_below, is_lowered }
import ./geometry { Point, row_length, seed_site, spacing }
import ./rain { falling_speed }

pub spec fn is_neighbor(at: Point, atom: Atom) -> Bool {
  atom.is_settled() and at.lies_within(1300, atom.at)
}

pub spec fn touches_the_solid(atoms: [Atom], at: Point) -> Bool {
  any atom in atoms { is_neighbor(at, atom) }
}

// Whether these atoms make up whole pieces, none of which has an anchor.
pub spec fn is_adrift(atoms: [Atom], ids: [Size]) -> Bool {
  every id in ids {
    id < atoms.size
      and atoms[id].is_settled()
      and not (atoms[id].kind == :pure and atoms[id].state == :settled(0))
      and every other, atom in atoms {
        if is_neighbor(atoms[id].at, atom) { ids.has(other) }
      }
  }
}

// Whether every piece has an anchor.
pub spec fn is_anchored(atoms: [Atom]) -> Bool {
  every ids: List<Size> { ids.is_empty() or not is_adrift(atoms, ids) }
}

// The atoms of the pieces that have no anchor: all of them, and no others.
pub fn adrift_atoms(field: Field) -> List<Size> {
  claim is_adrift(field.atoms, result)
  claim every ids: List<Size> {
    if is_adrift(field.atoms, ids) {
      every id in ids { result.has(id) }
    }
  }

  // Every settled atom but an anchor is taken to be loose, until it has a neighbor that isn't. The
  // oldest are checked first, since the rest mostly stand on them.
  all_ids: List<Size> = List.filled_by(field.atoms.size, id => id)
  var is_loose = field.atoms.map(atom => atom.is_settled() and not atom.is_anchor())
  var unchecked = all_ids.reversed()
  while unchecked.pop() is some(id) {
    invariant is_loose.size == field.atoms.size
    invariant every other in unchecked { other < field.atoms.size }
    invariant every other, atom in field.atoms {
      if is_loose[other] { atom.is_settled() and not atom.is_anchor() }
    }

    // A loose atom that has been checked has only loose neighbors.
    invariant every a, first in field.atoms {
      every b, second in field.atoms {
        if is_loose[a] and is_neighbor(first.at, second) { is_loose[b] or unchecked.has(a) }
      }
    }

    invariant every ids: List<Size> {
      if is_adrift(field.atoms, ids) {
        every other in ids { is_loose[other] }
      }
    }

    if not is_loose[id] { continue }
    neighbors = field.neighbors_of(field.atoms[id].at)
    if neighbors.all(neighbor => is_loose[neighbor]) { continue }
    is_loose[id] = false
    unchecked.extend(neighbors)
  }

  prove every id in 0..field.atoms.size { all_ids[id] == id and all_ids.has(id) }
  all_ids.filter(id => is_loose[id])
}

// Lowers every piece that has no anchor by one step, and returns whether there was one. They all
// fall at one speed, so a piece can only come to touch one that isn't falling.
pub fn let_pieces_fall(edit field: Field) -> Bool {
  proved require has_bottom_row(field.atoms)
  claim field.atoms.size == old field.atoms.size
  claim every id, before in old field.atoms {
    is_lowered(
      before,
      if adrift_atoms(old field).has(id) { falling_speed } else { 0 },
      field.atoms[id],
    )
  }

  claim result or is_anchored(field.atoms)
  claim every id, before in old field.atoms {
    if before.at.is_inside() { field.atoms[id].at.is_inside() }
  }

  adrift = adrift_atoms(field)
  if adrift.is_empty() { return false }

  prove every id in adrift {
    if field.atoms[id].at.is_inside() { field.atoms[id].at.y > spacing }
  } by {
    if field.atoms[id].at.is_inside() { keeps_off_the_floor(field.atoms, adrift, id) }
  }

  // A step is too short to take an atom from not touching another to overlapping it.
  field.lower(adrift, falling_speed)
  true
}

pub spec fn has_bottom_row(atoms: [Atom]) -> Bool {
  atoms.size >= row_length and every id in 0..row_length {
    atoms[id] == Atom { at: seed_site(id, 0), state: :settled(0) }
  }
}

// An atom that's any lower touches the bottom row, and so is anchored.
proof fn keeps_off_the_floor(atoms: [Atom], adrift: [Size], id: Size) {
  require has_bottom_row(atoms) and is_adrift(atoms, adrift)
  require adrift.has(id) and atoms[id].at.is_inside()
  claim atoms[id].at.y > spacing

  below = min(atoms[id].at.x / spacing, row_length - 1)
  prove -500 <= atoms[id].at.x - atoms[below].at.x <= 500 and atoms[below].at.y == 500
}

// If the solid loses nothing, and gains at most one atom that touches it, no piece is cut off.
pub proof fn stays_anchored(before: [Atom], after: [Atom], changed: Size) {
  require is_anchored(before) and before.size <= after.size and changed < after.size
  require every id, atom in after { id == changed or (id < before.size and before[id] == atom) }
  require changed >= before.size or not before[changed].is_settled()
  require not after[changed].is_settled() or touches_the_solid(before, after[changed].at)
  claim is_anchored(after)

  prove every ids: List<Size> { ids.is_empty() or not is_adrift(after, ids) } by {
    if is_adrift(after, ids) {
      others = ids.filter(id => id != changed)
      prove is_adrift(before, others)
      prove others.is_empty()
      prove every id in ids { id == changed }
    }
  }
}
