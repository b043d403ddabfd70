// Places in the chamber, and the honeycomb that atoms lock into. Lengths are whole thousandths of
// the distance between bonded atoms, so "exactly in line" needs no tolerance. The floor is at y =
// 0, and y points up.

pub const spacing = 1000
pub const row_height = 866

// The chamber is a square, just wide enough for staggered rows of this many atoms.
pub const row_length = 30
pub const side: Int = row_length * spacing + spacing / 2

pub data Point { x: Int = 0, y: Int = 0 }

pub fn Point.plus(self, other: Point) -> Point { Point { x: @x + other.x, y: @y + other.y } }
pub fn Point.minus(self, other: Point) -> Point { Point { x: @x - other.x, y: @y - other.y } }

pub fn Point.squared_distance(self, other: Point) -> Int {
  (@x - other.x) * (@x - other.x) + (@y - other.y) * (@y - other.y)
}

// The same question as `is_within`, for claims. Its arithmetic can't overflow, so they can ask it
// of atoms that the code never measures.
pub spec fn Point.lies_within(self, reach: Int, other: Point) -> Bool {
  (@x - other.x) * (@x - other.x) + (@y - other.y) * (@y - other.y) <= reach * reach
}

pub fn Point.is_within(self, reach: Int, other: Point) -> Bool {
  claim result == @lies_within(reach, other)

  @squared_distance(other) <= reach * reach
}

// The nearest point at which a whole atom fits between the walls.
pub fn Point.kept_inside(self) -> Point {
  radius = spacing / 2
  Point { x: @x.clamp(radius, side - radius), y: @y.clamp(radius, side - radius) }
}

pub fn Point.is_inside(self) -> Bool { self == @kept_inside() }

// How far a hexagonal atom is turned, in degrees. After a sixth of a turn it looks the same again.
pub type Tilt = Int where 0 <= it < 60

const steps_by_tilt: List<[Point; 6]> = List.filled_by(60, tilt => work_out_steps(tilt))

// The six offsets at which an atom with this tilt meets another face to face.
pub fn steps(tilt: Tilt) -> [Point] {
  // They're three opposite pairs, and each is one spacing long, give or take rounding.
  claim result.size == 6 and result.all_distinct(step => step)
  claim every face in 0..3 {
    result[face + 3].x == -result[face].x and result[face + 3].y == -result[face].y
  }

  claim every step in result { is_one_spacing(step.x, step.y) }

  steps_by_tilt[tilt]
}

pub spec fn is_one_spacing(x: Int, y: Int) -> Bool {
  (spacing - 2) * (spacing - 2) < x * x + y * y < (spacing + 2) * (spacing + 2)
}

// Only two steps are rounded, and the rest are made from those. So any two ways of walking from
// one site to another arrive at exactly the same point.
fn work_out_steps(degrees: Int) -> [Point; 6] {
  (first, second) = (heading(degrees), heading(degrees + 60))
  third = second.minus(first)
  [first, second, third, Point {}.minus(first), Point {}.minus(second), Point {}.minus(third)]
}

fn heading(degrees: Int) -> Point {
  angle = F64(degrees).to_radians()
  Point { x: to_length(angle.cos()), y: to_length(angle.sin()) }
}

fn to_length(spacings: F64) -> Int { (spacings * F64(spacing)).round().to_int_clamped() }

// A site of the seed's own lattice. Rows count from the floor, and columns from the left wall.
pub fn seed_site(column: Int, row: Int) -> Point {
  stagger = row % 2 * spacing / 2
  Point { x: spacing / 2 + column * spacing + stagger, y: spacing / 2 + row * row_height }
}
