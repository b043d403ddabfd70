// Builds small crystals from pictures, and looks them over, for tests.
import ../rules/atom { Atom, Kind }
import ../rules/field { Field }
import ../rules/geometry { Point, Tilt, seed_site, steps }

// Each letter is a site of the seed's lattice, with the floor's row last. Odd rows are indented by
// a space, as they're staggered in the chamber. `o` is a pure atom, `x` an impurity, `/` a pure
// atom that's turned, `~` a molten one and `.` an empty site.
pub fn sketch(picture: Str) -> Field {
  var field = Field()
  for row, line in picture.lines().reversed() {
    for column, letter in line.words().list() {
      at = seed_site(column, row)
      match letter {
        "o" => field.add(Atom { at, state: :settled(0) })
        "x" => field.add(Atom { kind: :impurity, at, state: :settled(0) })
        "/" => field.add(Atom { at, state: :settled(20) })
        "~" => field.add(Atom { at, state: :molten })
        else => continue
      }
    }
  }

  field
}

// Its first atom has this many others on its faces.
pub fn cluster(bonds: Int, tilt: Tilt, kind: Kind = :pure) -> Field {
  middle = seed_site(5, 5)
  var field = Field()
  field.add(Atom { kind, at: middle, state: :settled(tilt) })
  for step in steps(tilt)[..bonds] {
    field.add(Atom { at: middle.plus(step), state: :settled(tilt) })
  }

  field
}

// One atom with six round it.
pub fn rosette(middle: Point, tilt: Tilt) -> List<Atom> {
  ([Point {}] + steps(tilt)).map(step => Atom { at: middle.plus(step), state: :settled(tilt) })
}

// This is well clear of the seed and the walls.
pub const mid_air = Point { x: 15_000, y: 10_000 }

// The atoms of the pieces that have no pure atom on the seed's lattice, in order. This gathers each
// piece by measuring every pair, and knows the lattice by its sites as well as its tilt.
pub fn afloat(atoms: [Atom]) -> List<Size> {
  var left: List<Size> = List.filled_by(atoms.size, id => id), found = List<Size>()
  left.retain(id => atoms[id].is_settled())
  while left.pop() is some(first) {
    var piece: List<Size> = [first], next = 0
    while next < piece.size {
      at = atoms[piece[next]].at
      joined = left.filter(id => atoms[id].at.is_within(1300, at))
      left.retain(id => not joined.has(id))
      piece.extend(joined)
      next += 1
    }

    if not piece.any(id => is_in_line(atoms[id])) { found.extend(piece) }
  }

  found.sorted()
}

// Whether it's a pure atom that isn't turned, and has settled on one of the seed's own sites.
pub fn is_in_line(atom: Atom) -> Bool {
  site = seed_site((atom.at.x - 500) / 1000, atom.at.y / 866)
  atom == Atom { kind: :pure, at: site, state: :settled(0) }
}
