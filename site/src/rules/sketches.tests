// Builds small crystals from pictures, and looks them over, for tests.
import ./atom { Atom }
import ./field { Field }
import ./geometry { seed_site }

// Each letter is a site of the seed's lattice, with the floor's row last. Odd rows are indented by
// a space, as they're staggered in the chamber. `o` is a pure atom, `x` an impurity, `/` a pure
// atom that's turned, `~` a molten one and `.` an empty site.
pub fn sketch(picture: Str) -> Field {
  var field = Field()
  for row, line in picture.lines().reversed() {
    for column, letter in line.words().list() {
      at = seed_site(column, row)
      match letter {
        "o" => field.add(Atom { at, state: :settled(0) })
        "x" => field.add(Atom { kind: :impurity, at, state: :settled(0) })
        "/" => field.add(Atom { at, state: :settled(20) })
        "~" => field.add(Atom { at, state: :molten })
        else => continue
      }
    }
  }

  field
}

// The atoms of the pieces that have no pure atom on the seed's lattice, in order. This gathers each
// piece by measuring every pair, and knows the lattice by its sites as well as its tilt.
pub fn afloat(atoms: [Atom]) -> List<Size> {
  var left: List<Size> = List.filled_by(atoms.size, id => id), found = List<Size>()
  left.retain(id => atoms[id].is_settled())
  while left.pop() is some(first) {
    var piece: List<Size> = [first], next = 0
    while next < piece.size {
      at = atoms[piece[next]].at
      joined = left.filter(id => atoms[id].at.is_within(1300, at))
      left.retain(id => not joined.has(id))
      piece.extend(joined)
      next += 1
    }

    if not piece.any(id => is_in_line(atoms[id])) { found.extend(piece) }
  }

  found.sorted()
}

fn is_in_line(atom: Atom) -> Bool {
  site = seed_site((atom.at.x - 500) / 1000, atom.at.y / 866)
  atom == Atom { kind: :pure, at: site, state: :settled(0) }
}
