import ./geometry { row_height, seed_site }
import ./sketches { sketch }

test "depth is measured from the solid straight above, and the melt doesn't count" {
  hill = """
    . . o . ~
     . o o . ~
    o o o o o
    """
  skyline = Skyline(sketch(hill).atoms)
  depths = List.filled_by(5, column => skyline.depth_of(seed_site(column, 0)))
  expect depths == [0, row_height, 2 * row_height, 0, 0]
  expect skyline.depth_of(seed_site(0, 2)) == -2 * row_height
}
