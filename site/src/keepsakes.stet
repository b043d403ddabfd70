// Ways to show a finished crystal to someone else.
import browser
import widgets/toasts
import ./picture/easel { Easel }
import ./picture/specimen { still_seconds }
import ./rules/crystal { Crystal }
import ./rules/minerals { Mineral }

const picture_pixels = 1464

// The picture is drawn afresh, so it's whole and sharp whatever is on the screen. A canvas that's
// said to be read often is kept off the GPU, where a reset of the graphics could wipe it.
pub fn save_picture(crystal: Crystal) {
  suffix = if crystal.recording.is_practice { "-practice" } else { "" }
  name = "{crystal.slice.mineral.name}-{crystal.score()}{suffix}.png"
  canvas = document.create_element("canvas")
  canvas.width = picture_pixels
  canvas.height = picture_pixels
  if canvas.get_context("2d", will_read_frequently: true) is some(pen) {
    var easel = Easel(pen, avoids_gpu: true)
    specimen.draw(edit easel, crystal, still_seconds)
  }

  match await canvas.blob("image/png") {
    some(png) => Files.download(File([png], name, type: "image/png"))
    none => toasts.show("This browser couldn't make the picture.", kind: :error)
  }
}

pub fn copy_link(mineral: Mineral, rain_number: Int) {
  page = "{window.location.origin}{window.location.pathname}"
  link = "{page}?mineral={mineral.name}&rain={rain_number}"
  if await Clipboard.write(link) {
    toasts.show("Link copied. Whoever opens it gets this same rain.", kind: :success)
  } else {
    toasts.show("This browser wouldn't copy the link, which is {link}", kind: :error, duration: 0s)
  }
}
