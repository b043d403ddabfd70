// Draws the fingertip: a circle that shows its reach, and round it a gauge of its fever.
import browser
import ../rules/chamber { Chamber }
import ../rules/fingertip { Fever, max_fever, red_line }
import ../rules/geometry { Point, spacing }
import ../rules/warning
import ./colors
import ./easel { Easel }
import ./frame { Spot, spot_of, stroke_arc }

const reach: F64 = F64(fingertip.radius) / F64(spacing)

// The gauge is far enough out to be seen round a real finger.
const gauge_radius: F64 = reach + 0.45

pub type Ring { center: Spot, fever: Fever, state: State, is_too_hot: Bool = false }

type State = lifted | warming | scorching | cut_out

// The chamber's fingertip, just as it is. `at` is where to draw it, whether or not it's pressed.
pub fn Ring.new(chamber: Chamber, at: Point) -> Ring {
  if chamber.tip.at is none { return Ring.unpressed(chamber, at) }
  Ring {
    center: spot_of(at),
    fever: chamber.tip.fever,
    state: if chamber.tip.is_scorching() { :scorching } else { :warming },
    is_too_hot: warning.is_too_hot(chamber),
  }
}

// The same fingertip while it gives no heat, and so has no glow and no warning.
pub fn Ring.unpressed(chamber: Chamber, at: Point) -> Ring {
  state: State = if chamber.tip.has_cut_out { :cut_out } else { :lifted }
  Ring { center: spot_of(at), fever: chamber.tip.fever, state }
}

pub fn Ring.draw(self, edit easel: Easel) {
  if @state is :warming | :scorching {
    easel.pen.global_composite_operation = :lighter
    easel.pen.global_alpha = if @state == :scorching { 0.9 } else { 0.5 }
    easel.stamp(:glow(colors.warm), @center, 4.0 * reach)
    easel.pen.global_composite_operation = :source_over
  }

  has_cut_out = @state == :cut_out
  easel.pen.global_alpha = if has_cut_out { 0.4 } else { 0.9 }
  easel.pen.stroke_style = if has_cut_out {
    colors.frost.css()
  } else {
    colors.warm.css(lighter: 22)
  }

  easel.pen.line_width = 0.07
  stroke_arc(easel.pen, @center, reach)
  if @fever > 0 { @draw_gauge(easel.pen) }
}

fn Ring.draw_gauge(self, pen: CanvasRenderingContext2D) {
  pen.line_width = 0.28
  pen.global_alpha = 0.45
  pen.stroke_style = colors.danger.css()
  stroke_arc(pen, @center, gauge_radius, from: F64(red_line) / F64(max_fever))

  // The warning ends as the fingertip lifts, so it takes the red line to keep the gauge red while
  // it drains after scorching.
  color = if @state == :cut_out {
    colors.frost
  } else if @is_too_hot or @fever > red_line {
    colors.danger
  } else {
    colors.gauge
  }

  pen.global_alpha = 1
  pen.stroke_style = color.css()
  stroke_arc(pen, @center, gauge_radius, to: F64(@fever) / F64(max_fever))
}
