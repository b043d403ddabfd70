import ../helpers/sketches { sketch }
import ./geometry { row_length, seed_site }
import ./heat { boiling_heat }

// Lets one atom move at a steady heat, and returns it once it has come to rest.
fn at_rest(take start: Field, id: Size, heat: Heat, drop: Drop? = none) -> Atom {
  var field = start, rng = random.new(5)
  for _ in 0..1000 {
    move = next_move(field, id, heat, drop, edit rng) else continue
    field.put(id, move.to, move.state)
    if not field.atoms[id].is_moving() { break }
  }

  field.atoms[id]
}

fn with_a_drop(picture: Str, column: Int) -> Field {
  var field = sketch(picture)
  field.add(Atom { at: seed_site(column, 8), state: :falling })
  field
}

test "a twisted drop lands askew if it's cold, and in line if it has been warmed" {
  drop = Drop { kind: :pure, temper: :twisted, aims: (500, 500), tilt: 25 }
  expect at_rest(with_a_drop("o o o o o", 2), 5, 0, drop: drop).state == :settled(25)
  expect at_rest(with_a_drop("o o o o o", 2), 5, gentle_heat, drop: drop).state == :settled(0)
}

test "a careful drop often lands askew on an impurity, and never on sound crystal" {
  drop = Drop { kind: :pure, temper: :careful, aims: (500, 500), tilt: 25 }
  (floor, least, most) = each(("o o x o o o", 25, 65), ("o o o o o o", 0, 0))
  picture = " o . . o o\n{floor}"
  var rng = random.new(1), askew = 0
  for _ in 0..200 {
    move = fall(sketch(picture), seed_site(1, 1), 0, drop, edit rng)
    expect move.state is :settled(_)
    if move.state == :settled(25) { askew += 1 }
  }

  expect least <= askew <= most
}

test "warmth turns a crooked atom back into line" {
  crooked = """
     o o / o o
    o o o o o o
    """
  expect at_rest(sketch(crooked), 8, 250) == Atom { at: seed_site(2, 1), state: :settled(0) }
}

test "warmth sends an impurity to the lid, and only boiling sends a pure atom there" {
  row = """
     o x o o o
    o o o o o o
    """
  expect at_rest(sketch(row), 7, 200).state == :caught
  expect at_rest(sketch(row), 9, boiling_heat).state == :molten
  expect at_rest(sketch(row), 9, 1000).state == :caught
}

test "the dice free an atom about as often as its odds say" {
  // At this heat, an atom with one bond has odds of 300 in 1,000, and one with two has 240.
  (id, odds) = each((0, 300), (1, 240))
  field = sketch("o o o")
  var rng = random.new(3), freed = 0
  for _ in 0..10_000 {
    if next_move(field, id, 500, none, edit rng)?.state == :molten { freed += 1 }
  }

  expect (freed - 10 * odds).abs() < 150
}

const heap = """
   . . . . . ~
  . x x x x x x x x x x
   . x x x x x x x x x
  . x x x x x x x x x x
   . x x x x x x x x x
  o o o o o o o o o o o o o o
  """

test "a cold atom with no site near it goes round a heap of impurities, and down to the crystal" {
  field = sketch(heap)
  id = field.atoms.size - 1

  // The site by the wall is nearer, but the heap hangs over it.
  expect at_rest(field, id, 0) == Atom { at: seed_site(11, 1), state: :settled(0) }
}

test "a drop of either kind goes round that heap in small steps, and settles without melting" {
  (kind, heat) = (each(atom.Kind.all), each(0, gentle_heat - 1))
  drop = Drop { kind, temper: :twisted, aims: (500, 500), tilt: 25 }
  var field = sketch(heap.replace("~", ".")), rng = random.new(5), ticks_on_the_way = 0
  id = field.atoms.size
  field.add(Atom { kind, at: seed_site(5, 7), state: :falling })
  for _ in 0..200 {
    from = field.atoms[id].at
    move = next_move(field, id, heat, drop, edit rng) else break
    expect from.is_within(if move.state is :settled(_) { 1800 } else { 190 }, move.to)
    expect move.state != :molten and (move.to.y >= from.y or field.has_room(move.to))
    if move.state == :traveling { ticks_on_the_way += 1 }
    field.put(id, move.to, move.state)
  }

  expect ticks_on_the_way > 30 and field.atoms[id].state == :settled(25)
}

test "heat floats out an impurity that's traveling" {
  drop = Drop { kind: :impurity, temper: :careful, aims: (500, 500), tilt: 25 }
  var field = sketch(heap.replace("~", "."))
  field.add(Atom { kind: :impurity, at: seed_site(5, 5), state: :traveling })
  expect at_rest(field, field.atoms.size - 1, gentle_heat, drop: drop).state == :caught
}

test "a cold atom settles even if the crystal has met the lid from wall to wall" {
  var field = Field()
  for id in 0..3 * row_length {
    field.add(Atom { at: seed_site(id % row_length, 32 + id / row_length), state: :settled(0) })
  }

  field.add(Atom { at: seed_site(10, 34), state: :molten })
  expect at_rest(field, 90, 0).lattice_tilt() == 0
}

fn six_full_rows() -> Field { sketch(("o ".repeat(row_length) + "\n").repeat(6)) }

test "a falling drop stops at the surface, though there's a hole further down" {
  column = each(0..row_length)
  drop = Drop { kind: :pure, temper: each(rain.Temper.all), aims: (500, 500), tilt: 25 }
  var field = six_full_rows()
  id = field.atoms.size
  field.put(3 * row_length + column, seed_site(0, 30), :caught)
  field.add(Atom { at: seed_site(column, 12), state: :falling })
  atom = at_rest(field, id, 0, drop: drop)
  expect atom.is_settled() and atom.at.y == seed_site(0, 6).y
}

test "an atom that's too warm to settle rests on a flat crystal, and never gets below its top row" {
  (heat, dice) = (each(grip(2), 500, boiling_heat), each(180..180 + row_length))
  var field = six_full_rows(), rng = random.new(dice)
  id = field.atoms.size
  field.add(Atom { at: seed_site(dice % row_length, 6), state: :molten })
  for _ in 0..300 {
    move = next_move(field, id, heat, none, edit rng) else continue
    field.put(id, move.to, move.state)
    expect move.state == :molten and move.to.y > seed_site(0, 5).y
  }
}

test "a warm atom that the crystal has closed around comes up to the surface" {
  var field = six_full_rows()
  id = field.atoms.size
  field.add(Atom { at: seed_site(15, 3), state: :molten })
  atom = at_rest(field, id, each(grip(2), 500, boiling_heat))
  expect atom.state == :molten and atom.at.y > seed_site(0, 5).y
}
