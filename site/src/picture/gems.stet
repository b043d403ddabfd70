// Paints each look that an atom can have, on a small canvas that the easel uses as a stamp.
import browser
import math { tau }
import ../rules/geometry { Tilt }
import ./colors { Color }

pub type Look = gem(Color, Tilt) | bead(Color) | glow(Color) | streak(Color)

// A look is painted in a square that runs this far each way from its middle.
const radius = 32.0

pub fn paint(look: Look, pixels: Int, avoids_gpu: Bool) -> HTMLCanvasElement {
  canvas = document.create_element("canvas")
  canvas.width = pixels
  canvas.height = pixels
  pen = canvas.get_context("2d", will_read_frequently: avoids_gpu) else return canvas
  middle = F64(pixels) / 2.0
  pen.set_transform(middle / radius, 0, 0, middle / radius, middle, middle)
  match look {
    :gem(color, tilt) => paint_gem(pen, color, tilt)
    :bead(color) => paint_bead(pen, color)
    :glow(color) => paint_glow(pen, color)
    :streak(color) => paint_streak(pen, color)
  }

  canvas
}

// A hexagon with a flat top and six bevels. However it's turned, the light is at the upper left.
fn paint_gem(pen: CanvasRenderingContext2D, color: Color, tilt: Tilt) {
  for face in 0..6 {
    // The canvas's y points down, so its angles run the other way from the chamber's.
    facing = -F64(tilt + 60 * face).to_radians()
    pen.fill_style = color.css(lighter: (15.0 * (facing + 2.1).cos()).to_int_clamped() - 3)
    pen.begin_path()
    pen.move_to(0, 0)
    for corner in [facing - tau / 12.0, facing + tau / 12.0] {
      pen.line_to(radius * corner.cos(), radius * corner.sin())
    }

    pen.fill()
  }

  pen.fill_style = color.css()
  pen.begin_path()
  for corner in 0..6 {
    angle = -F64(tilt + 30 + 60 * corner).to_radians()
    pen.line_to(0.66 * radius * angle.cos(), 0.66 * radius * angle.sin())
  }

  pen.fill()
}

fn paint_bead(pen: CanvasRenderingContext2D, color: Color) {
  shine = pen.create_radial_gradient(-10, -11, 1, 0, 0, radius)
  shine.add_color_stop(0, color.css(lighter: 35))
  shine.add_color_stop(0.5, color.css())
  shine.add_color_stop(1, color.css(lighter: -22))
  pen.fill_style = shine
  pen.begin_path()
  pen.arc(0, 0, radius - 1.0, 0, tau)
  pen.fill()
}

fn paint_glow(pen: CanvasRenderingContext2D, color: Color) {
  haze = pen.create_radial_gradient(0, 0, 0, 0, 0, radius)
  for (stop, opacity) in [(0.0, 1.0), (0.3, 0.42), (0.65, 0.1), (1.0, 0.0)] {
    haze.add_color_stop(stop, color.css(opacity: opacity))
  }

  pen.fill_style = haze
  pen.fill_rect(-radius, -radius, 2.0 * radius, 2.0 * radius)
}

// The trail above a falling drop.
fn paint_streak(pen: CanvasRenderingContext2D, color: Color) {
  fade = pen.create_linear_gradient(0, -radius, 0, radius)
  fade.add_color_stop(0, color.css(opacity: 0.0))
  fade.add_color_stop(1, color.css(opacity: 0.35))
  pen.fill_style = fade
  pen.begin_path()
  for (x, y) in [(0.0, -radius), (6.0, radius), (-6.0, radius)] { pen.line_to(x, y) }
  pen.fill()
}
