// Marks that lie over the canvas, and so are never in a saved picture.
import ./picture/colors
import ./rules/crystal { Crystal }
import ./rules/geometry { Point, side }

// The number and the color that a listed patch has both in its row and in the slice.
pub view PatchNumber(crystal: Crystal, row: Size) {
  color = colors.of_grain(crystal.slice.shades[crystal.patches[row].rank])

  <span
    class="patch-number"
    style.border-color="hsl({color.hue} {color.saturation}% {color.lightness}%)"
  >
    {row + 1}
  </span>
}

pub view PatchPins(crystal: Crystal) {
  for row, patch in crystal.patches key row {
    <Pin at={patch.middle(crystal.slice)}><PatchNumber crystal={crystal} row={row}/></Pin>
  }
}

// Four corners, which leave the atom in view and look nothing like a hole's ring.
pub view RootMark(at: Point) {
  <Pin at={at}>
    <svg class="root-mark" viewBox="-10 -10 20 20" role="img" aria-label="Where the root settles">
      <path d="M-8-3V-8H-3M3-8H8V-3M8 3V8H3M-3 8H-8V3"/>
    </svg>
  </Pin>
}

view Pin(at: Point, children: view()) {
  <div class="pin" style.left="{percent_of_side(at.x)}%" style.bottom="{percent_of_side(at.y)}%">
    children()
  </div>
}

fn percent_of_side(length: Int) -> F64 { 100.0 * F64(length) / F64(side) }
