test "every step is one spacing long, give or take rounding" {
  for step in steps(each(0..60)) {
    expect Point {}.is_within(spacing + 2, step) and not Point {}.is_within(spacing - 2, step)
  }
}

test "steps on either side of one add up to it, so a lattice closes exactly" {
  around = steps(each(0..60))
  for i in 0..6 {
    expect around[i].plus(around[(i + 2) % 6]) == around[(i + 1) % 6]
  }
}

test "the seed's sites are a lattice with no tilt, and fill the chamber from wall to wall" {
  expect seed_site(4, 2).plus(steps(0)[0]) == seed_site(5, 2)
  expect seed_site(4, 2).plus(steps(0)[1]) == seed_site(4, 3)
  expect seed_site(4, 3).plus(steps(0)[2]) == seed_site(4, 4)
  expect seed_site(0, 0).is_inside() and seed_site(row_length - 1, 1).is_inside()
  expect not seed_site(-1, 1).is_inside() and not seed_site(row_length, 0).is_inside()
}
