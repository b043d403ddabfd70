// The picture's coordinates. One unit is one atom's spacing, and y points down.
import browser
import math { tau }
import ../rules/geometry { Point, side, spacing }

pub const width: F64 = F64(side) / F64(spacing)

// A hexagon that's one unit across its faces is 1.155 across its corners. This leaves a hairline.
pub const gem_width = 1.13

pub const backdrop = "#070c1c"

pub data Spot { x: F64, y: F64 }
pub Spot is vector

pub fn spot_of(point: Point) -> Spot {
  Spot { x: F64(point.x) / F64(spacing), y: F64(side - point.y) / F64(spacing) }
}

// Strokes part of a circle, clockwise from its top. The ends are fractions of a turn.
pub fn stroke_arc(
  pen: CanvasRenderingContext2D,
  center: Spot,
  radius: F64,
  from: F64 = 0.0,
  to: F64 = 1.0,
) {
  pen.begin_path()
  pen.arc(center.x, center.y, radius, (from - 0.25) * tau, (to - 0.25) * tau)
  pen.stroke()
}
