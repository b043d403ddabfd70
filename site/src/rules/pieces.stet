// What holds the solid up. A piece is all the settled atoms that are joined as neighbors, and it
// stays put if it has an anchor, which is a pure atom on the seed's lattice.
import ./atom { Atom }
import ./field { Field }
import ./flaws { neighbors_of }

// Whether these atoms make up whole pieces, none of which has an anchor.
pub spec fn is_adrift(atoms: [Atom], ids: [Size]) -> Bool {
  every id in ids {
    id < atoms.size
      and atoms[id].is_settled()
      and not (atoms[id].kind == :pure and atoms[id].state == :settled(0))
      and every other, atom in atoms {
        if atom.is_settled() and atoms[id].at.lies_within(1300, atom.at) { ids.has(other) }
      }
  }
}

// Whether every piece has an anchor.
pub spec fn is_anchored(atoms: [Atom]) -> Bool {
  every ids: List<Size> { ids.is_empty() or not is_adrift(atoms, ids) }
}

// The atoms of the pieces that have no anchor: all of them, and no others.
pub fn adrift_atoms(field: Field) -> List<Size> {
  claim is_adrift(field.atoms, result)
  claim every ids: List<Size> {
    if is_adrift(field.atoms, ids) {
      every id in ids { result.has(id) }
    }
  }

  // Every settled atom but an anchor is taken to be loose, until it has a neighbor that isn't. The
  // oldest are checked first, since the rest mostly stand on them.
  all_ids: List<Size> = List.filled_by(field.atoms.size, id => id)
  var is_loose = field.atoms.map(atom => atom.is_settled() and atom.lattice_tilt() != 0)
  var unchecked = all_ids.reversed()
  while unchecked.pop() is some(id) {
    if not is_loose[id] { continue }
    neighbors = neighbors_of(field, field.atoms[id].at)
    if neighbors.all(neighbor => is_loose[neighbor]) { continue }
    is_loose[id] = false
    unchecked.extend(neighbors)
  }

  all_ids.filter(id => is_loose[id])
}
