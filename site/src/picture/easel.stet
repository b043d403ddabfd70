// A canvas to draw on. Each look that an atom can have is painted once, and then stamped wherever
// it's needed.
import browser
import ./frame { Spot }
import ./gems { Look }

pub type Easel {
  pub readonly pen: CanvasRenderingContext2D,
  avoids_gpu: Bool,
  stamps: Map<Look, HTMLCanvasElement> = Map(),
  stamp_pixels: Int = 0,
}

// Stamps that avoid the GPU outlast a reset of the graphics, but are slower to put on the screen.
pub fn Easel.new(pen: CanvasRenderingContext2D, avoids_gpu: Bool = false) -> Easel {
  Easel { pen, avoids_gpu }
}

// Starts a new picture of an empty chamber, which fills the canvas at whatever size that is now.
pub fn Easel.clear(edit self) {
  // Stamps look sharpest when they're a little larger than they're drawn.
  pixels = 8 + @pen.canvas.width / 24
  if pixels != @stamp_pixels { @drop_stamps() }
  @stamp_pixels = pixels

  scale = F64(@pen.canvas.width) / frame.width
  @pen.set_transform(scale, 0, 0, scale, 0, 0)
  @pen.global_alpha = 1
  @pen.fill_style = frame.backdrop
  @pen.fill_rect(0, 0, frame.width, frame.width)
}

pub fn Easel.stamp(edit self, look: Look, center: Spot, width: F64) {
  if not @stamps.has(look) { @stamps[look] = gems.paint(look, @stamp_pixels, @avoids_gpu) }
  @pen.draw_image(@stamps[look], center.x - width / 2.0, center.y - width / 2.0, width, width)
}

// Each stamp is painted again when it's next needed.
pub fn Easel.drop_stamps(edit self) { @stamps.clear() }
