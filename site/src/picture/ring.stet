// Draws the fingertip: a circle that shows its reach, and round it a gauge of its fever.
import browser
import ../rules/fingertip { Fingertip, max_fever, red_line }
import ../rules/geometry { Point, spacing }
import ./colors
import ./easel { Easel }
import ./frame { spot_of, stroke_arc }

const reach: F64 = F64(fingertip.radius) / F64(spacing)

// The gauge is far enough out to be seen round a real finger.
const gauge_radius: F64 = reach + 0.45

// `hover` is where to draw it, whether or not it's pressed.
pub fn draw(edit easel: Easel, tip: Fingertip, hover: Point, is_too_hot: Bool) {
  center = spot_of(hover)
  if tip.at is not none {
    easel.pen.global_composite_operation = :lighter
    easel.pen.global_alpha = if tip.is_scorching() { 0.9 } else { 0.5 }
    easel.stamp(:glow(colors.warm), center, 4.0 * reach)
    easel.pen.global_composite_operation = :source_over
  }

  easel.pen.global_alpha = if tip.has_cut_out { 0.4 } else { 0.9 }
  easel.pen.stroke_style = if tip.has_cut_out {
    colors.frost.css()
  } else {
    colors.warm.css(lighter: 22)
  }

  easel.pen.line_width = 0.07
  stroke_arc(easel.pen, center, reach)
  if tip.fever > 0 { draw_gauge(easel.pen, tip, center, is_too_hot) }
}

fn draw_gauge(pen: CanvasRenderingContext2D, tip: Fingertip, center: frame.Spot, is_too_hot: Bool) {
  pen.line_width = 0.28
  pen.global_alpha = 0.45
  pen.stroke_style = colors.danger.css()
  stroke_arc(pen, center, gauge_radius, from: F64(red_line) / F64(max_fever))

  color = if tip.has_cut_out {
    colors.frost
  } else if is_too_hot or tip.fever > red_line {
    colors.danger
  } else {
    colors.gauge
  }

  pen.global_alpha = 1
  pen.stroke_style = color.css()
  stroke_arc(pen, center, gauge_radius, to: F64(tip.fever) / F64(max_fever))
}
