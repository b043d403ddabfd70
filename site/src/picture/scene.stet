// Draws the chamber while the crystal grows.
import browser
import ../rules/atom { Atom }
import ../rules/chamber { Chamber }
import ../rules/flaws { Flaws }
import ../rules/heat { Heat, boiling_heat, exposure }
import ../rules/skyline { Skyline }
import ./colors { Color }
import ./easel { Easel }
import ./frame { Spot, gem_width, spot_of, stroke_arc }
import ./ring { Ring }

// An atom jumps to its site in one tick. Its sprite glides after it, and glints as it locks in.
data Sprite { spot: Spot, glint: F64 = 0.0 }

const glide_seconds = 0.05
const glint_seconds = 0.45

pub type Scene { sprites: List<Sprite> = [] }

pub fn Scene.new() -> Scene { Scene {} }

// The next frame has every atom just where it is, with nothing left of the moment before.
pub fn Scene.forget_motion(edit self) { @sprites.clear() }

// Draws a frame, `seconds` after the last.
pub fn Scene.show(
  edit self,
  edit easel: Easel,
  chamber: Chamber,
  flaws: Flaws,
  fingertip: Ring?,
  seconds: F64,
) {
  @follow(chamber, seconds)
  @draw(edit easel, chamber, flaws)
  if fingertip is some(shown) { shown.draw(edit easel) }
}

fn Scene.follow(edit self, chamber: Chamber, seconds: F64) {
  if chamber.field.atoms.size < @sprites.size { @sprites.clear() }
  closing = 1.0 - (-seconds / glide_seconds).exp()
  for id, atom in chamber.field.atoms {
    if id == @sprites.size { @sprites.push(Sprite { spot: spot_of(atom.at) }) }
    edit sprite = @sprites[id]
    sprite.spot += (spot_of(atom.at) - sprite.spot) * closing
    sprite.glint = if atom.is_moving() {
      1.0
    } else {
      max(0.0, sprite.glint - seconds / glint_seconds)
    }
  }
}

fn Scene.draw(self, edit easel: Easel, chamber: Chamber, flaws: Flaws) {
  easel.clear()
  draw_lid(easel.pen)
  skyline = Skyline(chamber.field.atoms)
  for id, atom in chamber.field.atoms {
    if not atom.is_settled() { continue }
    easel.pen.global_alpha = brightness(skyline.depth_of(atom.at))
    draw_settled(edit easel, chamber, id, @sprites[id])
  }

  @mark_flaws(edit easel, chamber, flaws, skyline)
  for id, atom in chamber.field.atoms {
    if not atom.is_settled() { draw_loose(edit easel, chamber, id, @sprites[id].spot) }
  }

  @draw_glow(edit easel, chamber.heats)
}

// The crystal dims just as the fingertip's heat fades, so what's bright can still be mended.
fn brightness(depth: Int) -> F64 { 0.52 + 0.48 * F64(exposure(depth)) / 100.0 }

fn draw_lid(pen: CanvasRenderingContext2D) {
  mist = pen.create_linear_gradient(0, 0, 0, 5)
  mist.add_color_stop(0, "#22345c")
  mist.add_color_stop(0.2, "#121d3a")
  mist.add_color_stop(1, frame.backdrop)
  pen.fill_style = mist
  pen.fill_rect(0, 0, frame.width, 5)
}

fn draw_settled(edit easel: Easel, chamber: Chamber, id: Size, sprite: Sprite) {
  tilt = chamber.field.atoms[id].lattice_tilt()
    else return easel.stamp(:bead(colors.impurity), sprite.spot, 0.98)

  color = colors.of_tilt(chamber.mineral, tilt)
  easel.stamp(:gem(color.mottled(id), tilt), sprite.spot, gem_width)

  // A crooked atom keeps some of its color when it's hot, so that it can still be picked out.
  blush = min(1.0, 1.8 * hotness(chamber.heats[id])) * if tilt == 0 { 0.9 } else { 0.5 }
  for (tint, strength) in [(colors.warm, blush), (colors.white, 0.55 * sprite.glint)] {
    if strength < 0.02 { continue }
    easel.pen.global_alpha = strength
    easel.stamp(:gem(tint, tilt), sprite.spot, gem_width)
  }
}

fn hotness(heat: Heat) -> F64 { min(1.0, F64(heat) / F64(boiling_heat)) }

fn Scene.mark_flaws(self, edit easel: Easel, chamber: Chamber, flaws: Flaws, skyline: Skyline) {
  easel.pen.stroke_style = "white"
  easel.pen.line_width = 0.1
  for hole in flaws.holes {
    easel.pen.global_alpha = brightness(skyline.depth_of(hole)).powi(2)
    stroke_arc(easel.pen, spot_of(hole), 0.28)
  }

  for id in flaws.mismatches {
    easel.pen.global_alpha = brightness(skyline.depth_of(chamber.field.atoms[id].at)).powi(2)
    easel.stamp(:bead(colors.white), @sprites[id].spot, 0.24)
  }
}

fn draw_loose(edit easel: Easel, chamber: Chamber, id: Size, spot: Spot) {
  atom = chamber.field.atoms[id]
  color = loose_color(chamber, atom, chamber.heats[id])
  if atom.state == :falling {
    easel.pen.global_alpha = 1
    easel.stamp(:streak(color), spot - Spot { x: 0.0, y: 1.2 }, 2.4)
  }

  easel.pen.global_alpha = 1
  if atom.is_drop() and atom.kind == :pure {
    tumble = (id * 7 + chamber.ticks) % 20 * 3
    easel.stamp(:gem(color, tumble), spot, 0.72)
  } else {
    easel.stamp(:bead(color), spot, if atom.state == :molten { 0.9 } else { 0.7 })
  }
}

fn loose_color(chamber: Chamber, atom: Atom, heat: Heat) -> Color {
  if atom.kind == :impurity { return colors.impurity }
  match atom.state {
    :molten => colors.of_melt(hotness(heat))
    :rising if heat > 200 => colors.scorched
    :rising | :caught => colors.frost
    else => colors.of_mineral(chamber.mineral)
  }
}

fn Scene.draw_glow(self, edit easel: Easel, heats: [Heat]) {
  easel.pen.global_composite_operation = :lighter
  for id, heat in heats {
    if heat < 100 { continue }
    easel.pen.global_alpha = 0.16 * hotness(heat)
    easel.stamp(:glow(colors.warm), @sprites[id].spot, 3.2)
  }

  easel.pen.global_composite_operation = :source_over
}
