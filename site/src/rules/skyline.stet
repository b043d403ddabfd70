// The height of the solid across the chamber, which says how deeply an atom is buried.
import ./atom { Atom }
import ./geometry { Point, row_length, spacing }

pub type Skyline { heights: List<Int> }

pub fn Skyline.new(atoms: [Atom]) -> Skyline {
  // Each column is as high as its highest settled atom, or is 0 if it has none.
  claim result.heights.size == row_length
  claim every atom in atoms {
    not atom.is_settled() or result.height_at(atom.at.x) >= atom.at.y
  }

  claim every column, height in result.heights {
    height == 0 or any atom in atoms {
      atom.is_settled() and column_of(atom.at.x) == column and atom.at.y == height
    }
  }

  var heights = List.filled(row_length, 0)
  for atom in atoms {
    if not atom.is_settled() { continue }
    column = column_of(atom.at.x)
    heights[column] = max(heights[column], atom.at.y)
  }

  Skyline { heights }
}

fn column_of(x: Int) -> Int { ((x - spacing / 4) / spacing).clamp(0, row_length - 1) }

pub fn Skyline.height_at(self, x: Int) -> Int { @heights[column_of(x)] }

// This is negative above the surface.
pub fn Skyline.depth_of(self, point: Point) -> Int {
  claim result == @heights[column_of(point.x)] - point.y

  @height_at(point.x) - point.y
}
