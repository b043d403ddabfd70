// Draws the chamber while the crystal grows. One unit of the picture is one atom's spacing, and y
// points down.
import browser
import ../rules/atom { Atom }
import ../rules/chamber { Chamber }
import ../rules/geometry { Point, side, spacing }
import ../rules/minerals { Mineral }
import ./colors
import ./gems { Stamps }

pub const width: F64 = F64(side) / F64(spacing)

// A hexagon that's one unit across its faces is 1.155 across its corners. This leaves a hairline.
const gem_width = 1.13

pub fn place_of(point: Point) -> (F64, F64) {
  (F64(point.x) / F64(spacing), F64(side - point.y) / F64(spacing))
}

pub fn draw(pen: CanvasRenderingContext2D, edit stamps: Stamps, chamber: Chamber) {
  scale = F64(pen.canvas.width) / width
  pen.set_transform(scale, 0, 0, scale, 0, 0)
  pen.fill_style = "#070b18"
  pen.fill_rect(0, 0, width, width)
  for atom in chamber.field.atoms { draw_atom(pen, edit stamps, chamber.mineral, atom) }
}

fn draw_atom(pen: CanvasRenderingContext2D, edit stamps: Stamps, mineral: Mineral, atom: Atom) {
  (x, y) = place_of(atom.at)
  if atom.kind == :impurity {
    stamps.stamp(pen, :bead(colors.impurity), x, y, 0.95)
  } else if atom.state is :settled(tilt) {
    stamps.stamp(pen, :gem(colors.of_tilt(mineral, tilt), tilt), x, y, gem_width)
  } else {
    stamps.stamp(pen, :gem(colors.of_mineral(mineral), 0), x, y, 0.7)
  }
}
