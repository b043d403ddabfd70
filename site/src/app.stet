import browser
import ./picture/gems { Stamps }
import ./picture/scene
import ./rules/chamber { Chamber, ticks_per_second }

var chamber = Chamber(:ice, Random.below(1_000_000))

fn animate(canvas: HTMLCanvasElement) {
  pen = canvas.get_context("2d") else return
  var stamps = Stamps()
  var ticked_until = await Window.next_frame()
  loop {
    now = await Window.next_frame()

    // A hidden tab gets no frames, so a long gap counts as a short one.
    ticked_until = max(ticked_until, now - 250.0)
    while ticked_until < now {
      @chamber.tick(none)
      ticked_until += 1000.0 / F64(ticks_per_second)
    }

    scene.draw(pen, edit stamps, @chamber)
  }
}

view Page() {
  <main>
    <canvas
      width="732"
      height="732"
      role="img"
      aria-label="The chamber"
      on.mount={await animate(element)}
    ></canvas>
  </main>
}
