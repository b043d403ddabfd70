// Marks that lie over the canvas, and so are never in a saved picture.
import colors as style_colors
import ./picture/colors
import ./rules/crystal { Crystal }
import ./rules/geometry { Point, side }
import ./rules/shades { shade_count }

// A style can't take plain text, so each shade is parsed, once, as the page is built.
const shade_colors = List.filled_by(shade_count, shade => {
  style_colors.parse(colors.of_grain(shade).css()) else panic("css gives a color")
})

// The number and the color that a listed patch has both in its row and in the slice.
pub view PatchNumber(crystal: Crystal, row: Size) {
  color = shade_colors[crystal.slice.shades[crystal.patches[row].rank]]

  <span class="patch-number" style.border-color="{color}">{row + 1}</span>
}

pub view PatchPins(crystal: Crystal) {
  for row, patch in crystal.patches key row {
    <Pin at={patch.middle(crystal.slice)}><PatchNumber crystal={crystal} row={row}/></Pin>
  }
}

// Four corners, which leave the atom in view and look nothing like a hole's ring.
pub view RootMark(at: Point) {
  <Pin at={at}>
    <svg class="root-mark" viewBox="-10 -10 20 20" role="img" aria-label="Where the root settles">
      <path d="M-8-3V-8H-3M3-8H8V-3M8 3V8H3M-3 8H-8V3"/>
    </svg>
  </Pin>
}

view Pin(at: Point, children: view()) {
  <div class="pin" style.left="{percent_of_side(at.x)}%" style.bottom="{percent_of_side(at.y)}%">
    children()
  </div>
}

fn percent_of_side(length: Int) -> F64 { 100.0 * F64(length) / F64(side) }
