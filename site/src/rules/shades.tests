import ./geometry { seed_site }

// Each atom is a grain of its own, at one of these columns of the floor.
fn shades_at(columns: [Int]) -> List<Shade> {
  atoms = columns.map(column => Atom { at: seed_site(column, 0), state: :settled(20) })
  shades_for(atoms, List.filled_by(atoms.size, id => List.filled(1, id)))
}

test "once the shades run out, a grain takes the first that none of its neighbors has" {
  spaced = List.filled_by(15, i => 2 * i)
  expect shades_at([]).is_empty()
  expect shades_at(spaced) == List.filled_by(15, i => i)
  expect shades_at(spaced + [1, 3, 9, 29])[15..] == [2, 0, 0, 0]
}

test "a grain that touches every shade still gets one" {
  atoms = List.filled_by(30, i => Atom { at: seed_site(i % 15, i / 15), state: :settled(0) })
  var grains = List.filled_by(15, id => List.filled(1, Size(id)))
  grains.push(List.filled_by(15, i => 15 + i))
  expect shades_for(atoms, grains)[15] == 0
}
