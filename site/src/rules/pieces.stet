// What holds the solid up. A piece is all the settled atoms that are joined as neighbors, and it
// stays put if it has an anchor, which is a pure atom on the seed's lattice.
import ./atom { Atom }

// Whether these atoms make up whole pieces, none of which has an anchor.
pub spec fn is_adrift(atoms: [Atom], ids: [Size]) -> Bool {
  every id in ids {
    id < atoms.size
      and atoms[id].is_settled()
      and not (atoms[id].kind == :pure and atoms[id].state == :settled(0))
      and every other, atom in atoms {
        if atom.is_settled() and atoms[id].at.lies_within(1300, atom.at) { ids.has(other) }
      }
  }
}

// Whether every piece has an anchor.
pub spec fn is_anchored(atoms: [Atom]) -> Bool {
  every ids: List<Size> { ids.is_empty() or not is_adrift(atoms, ids) }
}
