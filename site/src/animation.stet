// Keeps the canvas ready to draw on, and has it drawn afresh on every frame.
import browser
import ./picture/easel { Easel }
import ./screens { Screens }

// When the browser resets its graphics, every canvas comes back blank, and each stamp is one.
var are_stamps_wiped = false

pub fn animate(canvas: HTMLCanvasElement) {
  pen = canvas.get_context("2d", alpha: false) else return
  canvas.on_contextrestored(_ => @are_stamps_wiped = true)
  var easel = Easel(pen), screens = Screens(), last_frame = 0.0
  loop {
    now = await Window.next_frame()
    fit_to_screen(canvas)
    recover_from_a_reset(edit easel)
    screens.draw(edit easel, (now - last_frame) / 1000.0)
    last_frame = now
  }
}

// More than two pixels for each of the page's would cost time, and nobody could tell.
fn fit_to_screen(canvas: HTMLCanvasElement) {
  pixels = (F64(canvas.client_width) * min(window.device_pixel_ratio, 2.0)).to_int_clamped(1, 4096)
  if canvas.width != pixels or canvas.height != pixels {
    canvas.width = pixels
    canvas.height = pixels
  }
}

fn recover_from_a_reset(edit easel: Easel) {
  if not @are_stamps_wiped { return }
  easel.drop_stamps()
  @are_stamps_wiped = false
}
