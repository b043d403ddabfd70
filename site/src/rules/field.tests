import ./geometry { seed_site }

type Coordinate = Int where -2000 <= it <= 33_000
type Reach = Int where 0 <= it <= 9000

test "a search finds what looking at every atom would, even after they've moved" (
  trips: List<(Coordinate, Coordinate, Coordinate, Coordinate)>,
  x: Coordinate,
  y: Coordinate,
  reach: Reach,
) {
  var field = Field()
  for id, (from_x, from_y, to_x, to_y) in trips {
    field.add(Atom { at: Point { x: from_x, y: from_y }, state: :falling })
    field.put(id, Point { x: to_x, y: to_y }, :molten)
  }

  var expected = List<Size>()
  for id, (_, _, to_x, to_y) in trips {
    if (to_x - x).pow(2) + (to_y - y).pow(2) <= reach.pow(2) { expected.push(id) }
  }

  expect field.near(Point { x, y }, reach).sorted() == expected
}

test "only a settled atom takes up room, and it bonds only while it's settled" {
  var field = Field()
  field.add(Atom { at: seed_site(3, 0), state: :settled(0) })
  field.add(Atom { at: seed_site(4, 0), state: :molten })
  expect not field.has_room(seed_site(3, 0)) and field.has_room(seed_site(4, 0))
  expect field.bonded_to(0).is_empty()

  field.put(1, seed_site(4, 0), :settled(0))
  expect not field.has_room(seed_site(4, 0))
  expect field.bonded_to(0) == [1] and field.bonded_to(1) == [0]
}
