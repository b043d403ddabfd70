// Draws a finished slice, colored by grain. The largest grain lights up atom by atom as it's
// counted.
import browser
import math { tau }
import ../rules/crystal { Crystal }
import ../rules/geometry { Point, steps }
import ../rules/slice { Slice }
import ./colors { Color }
import ./easel { Easel }
import ./frame { Spot, gem_width, spot_of, stroke_arc }

// How long the count takes.
const counting_seconds = 1.8

// A moment at which the count is over and the outline is drawn, for a picture that doesn't move.
pub const still_seconds = 3.0

// `seconds` is how long the slice has been on show.
pub fn draw(edit easel: Easel, crystal: Crystal, seconds: F64) {
  slice = crystal.slice
  easel.clear()
  draw_leftovers(edit easel, slice)
  for rank, grain in slice.other_grains {
    color = colors.of_grain(slice.shades[rank])
    for id in grain { stamp_atom(edit easel, slice, id, color.mottled(id)) }
  }

  counted =
    (F64(slice.survey.score()) * seconds / counting_seconds).to_int_clamped(0, slice.survey.score())
  draw_largest(edit easel, slice, counted, seconds)
  easel.pen.global_alpha = ((seconds - counting_seconds) * 2.0).clamp(0.0, 1.0)
  draw_outline(easel.pen, slice)
  draw_caption(easel.pen, crystal, counted)
}

fn draw_leftovers(edit easel: Easel, slice: Slice) {
  for atom in slice.atoms {
    if atom.lattice_tilt() is not none { continue }
    color = if atom.kind == :impurity { colors.impurity } else { colors.frost }
    easel.stamp(:bead(color), spot_of(atom.at), if atom.is_settled() { 0.9 } else { 0.7 })
  }

  easel.pen.stroke_style = colors.white.css(opacity: 0.35)
  easel.pen.line_width = 0.08
  for hole in slice.survey.flaws.holes { stroke_arc(easel.pen, spot_of(hole), 0.24) }
}

fn stamp_atom(edit easel: Easel, slice: Slice, id: Size, color: Color) {
  atom = slice.atoms[id]
  tilt = atom.lattice_tilt() else panic("a grain has only atoms of a lattice")
  easel.stamp(:gem(color, tilt), spot_of(atom.at), gem_width)
}

fn draw_largest(edit easel: Easel, slice: Slice, counted: Int, seconds: F64) {
  color = colors.of_mineral(slice.mineral)
  for order, id in slice.survey.grain {
    easel.pen.global_alpha = if order < counted { 1.0 } else { 0.35 }
    stamp_atom(edit easel, slice, id, color.mottled(id))
    shine = sheen(spot_of(slice.atoms[id].at), seconds)
    if order < counted and shine > 0.02 {
      easel.pen.global_alpha = shine
      stamp_atom(edit easel, slice, id, colors.white)
    }
  }
}

// A band of light drifts across the grain, as it would if the slice were being turned in the hand.
fn sheen(spot: Spot, seconds: F64) -> F64 {
  wave = ((spot.x + 0.6 * spot.y) / 7.0 - 0.9 * seconds).sin()
  0.42 * max(0.0, wave).powi(14)
}

// Traces each face of the largest grain that has no bond on it.
fn draw_outline(pen: CanvasRenderingContext2D, slice: Slice) {
  members = Set.of(slice.survey.grain.map(id => slice.atoms[id].at))
  pen.begin_path()
  for id in slice.survey.grain {
    atom = slice.atoms[id]
    for step in steps(atom.lattice_tilt() else continue) {
      if not members.has(atom.at.plus(step)) { trace_face(pen, atom.at, atom.at.plus(step)) }
    }
  }

  pen.stroke_style = "white"
  pen.line_width = 0.1
  pen.line_cap = :round
  pen.stroke()
}

// Adds the side that hexagons at these two sites would share.
fn trace_face(pen: CanvasRenderingContext2D, inside: Point, outside: Point) {
  across = spot_of(outside) - spot_of(inside)
  middle = spot_of(inside) + across / 2.0
  half_side = Spot { x: -across.y, y: across.x } * ((tau / 12.0).tan() / 2.0)
  pen.move_to(middle.x - half_side.x, middle.y - half_side.y)
  pen.line_to(middle.x + half_side.x, middle.y + half_side.y)
}

fn caption_of(crystal: Crystal, counted: Int) -> Text {
  caption = "{counted} atoms of {crystal.slice.mineral.name} in one grain"
  if crystal.recording.is_practice { "{caption} (practice)" } else { caption }
}

// Browsers won't set type that's one unit high, so the caption is drawn large and scaled down.
fn draw_caption(pen: CanvasRenderingContext2D, crystal: Crystal, counted: Int) {
  pen.save()
  pen.translate(frame.width / 2.0, 3.0)
  pen.scale(0.04, 0.04)
  pen.global_alpha = 1
  pen.text_align = :center
  pen.font = "italic 40px 'Iowan Old Style', 'Palatino Linotype', Palatino, Georgia, serif"
  pen.fill_style = colors.of_mineral(crystal.slice.mineral).css(lighter: 25)
  (caption, widest) = (caption_of(crystal, counted), (frame.width - 2.0) / 0.04)

  // A dark edge keeps it readable where a tall crystal reaches up behind it.
  pen.stroke_style = frame.backdrop
  pen.line_width = 8
  pen.line_join = :round
  pen.stroke_text(caption, 0, 0, widest)
  pen.fill_text(caption, 0, 0, widest)
  pen.restore()
}
