import ../helpers/sketches { sketch }
import ./geometry { Point, seed_site, steps }

fn sizes(picture: Str) -> List<Int> { all_grains(sketch(picture)).map(grain => Int(grain.size)) }

test "an empty chamber has no grain" {
  expect largest_grain(Field()).is_empty() and largest_grain(sketch("x ~")).is_empty()
}

test "impurities, gaps, turned atoms and molten ones each cut a row in two" {
  expect sizes("o o x o o o") == [2, 3] and sizes("o o . o o o") == [2, 3]
  expect sizes("o o / o o o") == [2, 1, 3] and sizes("o o ~ o o o") == [2, 3]
}

test "a grain that grows over a flaw joins up, and the flaw isn't counted" {
  bridged = """
     o o o .
    o o x o o
    """
  expect sizes(bridged) == [7]
}

test "the largest grain scores even if it isn't the seed's, and the older wins a tie" {
  var field = sketch("o o o")
  var at = Point { x: 9000, y: 9000 }
  for count in 1..=4 {
    field.add(Atom { at, state: :settled(25) })
    at = at.plus(steps(25)[0])
    expect largest_grain(field).sorted()
      == if count <= 3 { [0, 1, 2][..] } else { [3, 4, 5, 6][..] }
  }
}

// This merges labels across every pair of atoms, and knows nothing of grids, steps or queues.
fn plain_score(sites: [Point]) -> Int {
  var labels = List.filled_by(sites.size, i => i)
  for i, a in sites {
    for j, b in sites {
      if F64(a.x - b.x).hypot(F64(a.y - b.y)) > 1100.0 { continue }
      (kept, merged) = (labels[i], labels[j])
      labels = labels.map(label => if label == merged { kept } else { label })
    }
  }

  labels.map(label => labels.count(other => other == label)).max() else 0
}

test "the score matches a plain count" (is_filled: [Bool; 42]) {
  var field = Field()
  for i, filled in is_filled {
    if filled {
      field.add(Atom { at: seed_site(i % 7, i / 7), state: :settled(0) })
    }
  }

  expect largest_grain(field).size == plain_score(field.atoms.map(atom => atom.at))
}

type Cell = pure | turned | impurity | molten | empty

// On the seed's sites, atoms that are turned by 20 degrees never meet face to face. So each is a
// grain of its own.
test "the grains share out the pure, settled atoms, and the largest matches a plain count" (
  cells: [Cell; 42],
) {
  var field = Field(), in_line = List<Point>(), in_lattices = List<Size>()
  for i, cell in cells {
    at = seed_site(i % 7, i / 7)
    if cell is :pure | :turned { in_lattices.push(field.atoms.size) }
    if cell == :pure { in_line.push(at) }
    field.add(match cell {
      :pure => Atom { at, state: :settled(0) }
      :turned => Atom { at, state: :settled(20) }
      :impurity => Atom { kind: :impurity, at, state: :settled(0) }
      :molten => Atom { at, state: :molten }
      :empty => continue
    })
  }

  largest = largest_grain(field)
  others = other_grains(field, largest)
  expect (largest + others.flat_map(grain => grain)).sorted() == in_lattices
  expect largest.size == max(plain_score(in_line), min(1, in_lattices.size))
  expect others.all(grain => 1 <= grain.size <= largest.size)
}
