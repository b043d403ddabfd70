import ./atom { Atom }
import ./geometry { seed_site }
import ./sketches { sketch }

test "a perfect crystal has no flaws, however rough its surface" {
  rough = """
    . o . . o
     o o . o o
    o o o o o o
    """
  expect find_flaws(sketch(rough)) == Flaws {}
}

test "a pit becomes a hole once an atom hangs over it, and is found just once" {
  roofed = """
    . . o . .
     o o . o .
    o o o o o
    """
  expect find_flaws(sketch(roofed)) == Flaws { holes: [seed_site(2, 1)] }
}

test "two empty sites side by side are two holes, and filling one leaves the other" {
  cave = """
    o o o o o
     o . . o .
    o o o o o
    """
  var field = sketch(cave)
  expect find_flaws(field).holes == [seed_site(1, 1), seed_site(2, 1)]
  field.add(Atom { at: seed_site(1, 1), state: :settled(0) })
  expect find_flaws(field).holes == [seed_site(2, 1)]
}

test "an impurity is a flaw only while it's lodged, and its neighbors aren't blamed" {
  var field = sketch("o x o")
  expect find_flaws(field) == Flaws { impurities: [1] }
  field.put(1, seed_site(1, 0), :rising)
  expect find_flaws(field) == Flaws {}
}

test "both sides of a seam are mismatched, until the turned atom comes loose" {
  var field = sketch("o o / o o")
  expect find_flaws(field) == Flaws { mismatches: [1, 2, 3] }
  field.put(2, seed_site(2, 0), :molten)
  expect find_flaws(field) == Flaws {}
}

test "a gap under a ledge is a hole with four atoms round it, but not with three" {
  four = """
    . . o . .
     o o . . .
    o o o o o
    """
  expect find_flaws(sketch(four)).holes == [seed_site(2, 1)]
  expect find_flaws(sketch(four.replace("o o o o o", "o o o . ."))).holes.is_empty()
}
