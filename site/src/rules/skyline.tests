import ../helpers/sketches { sketch }
import ./geometry { row_height, seed_site }

test "depth is measured from the solid straight above, and the melt doesn't count" {
  hill = """
    . . o . ~
     . o o . ~
    o o o o o
    """
  skyline = Skyline(sketch(hill).atoms)
  depths = List.filled_by(5, column => skyline.depth_of(seed_site(column, 0)))
  expect depths == [0, row_height, 2 * row_height, 0, 0]
  expect skyline.depth_of(seed_site(0, 2)) == -2 * row_height
}

test "each site of the seed is in its own column, in plain rows and staggered ones" {
  row = each(0, 1)
  for column in 0..row_length { expect column_of(seed_site(column, row).x) == column }
}
