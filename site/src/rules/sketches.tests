// Builds small crystals from pictures, for tests.
import ./atom { Atom }
import ./field { Field }
import ./geometry { seed_site }

// Each letter is a site of the seed's lattice, with the floor's row last. Odd rows are indented by
// a space, as they're staggered in the chamber. `o` is a pure atom, `x` an impurity, `/` a pure
// atom that's turned, `~` a molten one and `.` an empty site.
pub fn sketch(picture: Str) -> Field {
  var field = Field()
  for row, line in picture.lines().reversed() {
    for column, letter in line.words().list() {
      at = seed_site(column, row)
      match letter {
        "o" => field.add(Atom { at, state: :settled(0) })
        "x" => field.add(Atom { kind: :impurity, at, state: :settled(0) })
        "/" => field.add(Atom { at, state: :settled(20) })
        "~" => field.add(Atom { at, state: :molten })
        else => continue
      }
    }
  }

  field
}
