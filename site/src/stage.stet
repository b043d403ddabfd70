// The canvas, which shows the chamber and hears the fingertip.
import browser
import ./coach { Advice, advice_for }
import ./demo { prefers_stillness }
import ./game
import ./hand
import ./marks { PatchPins, RootMark }
import ./picture/easel { Easel }
import ./picture/ring
import ./picture/scene { Scene }
import ./picture/specimen { still_seconds }
import ./playback
import ./rules/fingertip { Fingertip }

live advice: Advice? = match game.phase {
  :menu => :demo
  :playing if game.count > 0 => none
  :playing => advice_for(game.round.chamber())
  :paused | :finished | :watching => none
}

pub view Stage() {
  <div class="stage">
    <canvas
      id="chamber"
      role="application"
      tabindex="0"
      autofocus={game.phase == :playing}
      aria-label="The chamber"
      class.playing={game.phase == :playing}
      on.mount={await animate(element)}
      on.pointerdown={hand.pointer_down(event)}
      on.pointermove={hand.pointer_move(event)}
      on.pointerup={hand.pointer_up(event)}
      on.pointercancel={hand.pointer_up(event)}
      on.pointerleave={hand.pointer_leave(event)}
      on.keydown={if game.phase == :playing { hand.key_down(event) }}
      on.keyup={hand.key_up(event)}
      on.blur={hand.release_keys()}
      on.contextmenu={if game.phase == :playing { event.prevent_default() }}
    ></canvas>
    if game.phase == :menu {
      <button
        class="plain cover"
        aria-label="Play"
        on.click={game.start(game.rain_number)}
      ></button>
    }
    if game.phase == :finished and game.outcome is some(outcome) {
      <PatchPins crystal={outcome.crystal(game.showing)}/>
    }
    if game.phase == :watching {
      <p class="corner">"Replay: {game.showing.title}"</p>
      if playback.mark is some(root) { <RootMark at={root}/> }
    }
    if game.is_practicing { <p class="corner">"Practice"</p> }
    <div class="advice" role="status">
      if game.phase == :playing and game.count > 0 { <p class="count">{game.count}</p> }
      if @advice is some(shown) { <p class.hot={shown.is_warning}>{shown.text}</p> }
    </div>
  </div>
}

// When the browser resets its graphics, every canvas comes back blank, and each stamp is one.
var are_stamps_wiped = false

fn animate(canvas: HTMLCanvasElement) {
  pen = canvas.get_context("2d", alpha: false) else return
  canvas.on_contextrestored(_ => @are_stamps_wiped = true)
  var easel = Easel(pen), scene = Scene(), last_frame = 0.0, seconds_on_show = 0.0, rounds_seen = 0
  loop {
    now = await Window.next_frame()
    seconds = (now - last_frame) / 1000.0
    last_frame = now
    fit_to_screen(canvas)
    if @are_stamps_wiped { (easel, @are_stamps_wiped) = (Easel(pen), false) }

    // A slice is counted up when it's new, and not on coming back to it.
    if rounds_seen != game.rounds_finished {
      (rounds_seen, seconds_on_show) = (game.rounds_finished, 0.0)
    }

    match game.phase {
      :menu => {
        flaws = demo.round.survey.flaws
        scene.show(edit easel, demo.round.chamber(), flaws, demo.pilot.at, seconds)
      }
      :playing | :paused if game.count > 0 => {
        scene = Scene()
        chamber = game.round.chamber()
        scene.show(edit easel, chamber, game.round.survey.flaws, none, seconds)

        // The old round's press is forgotten, and a new one gives no heat yet.
        lifted = Fingertip { ..chamber.tip, at: none }
        if hand.at is some(at) { ring.draw(edit easel, lifted, at, is_too_hot: false) }
      }
      :playing | :paused => {
        flaws = game.round.survey.flaws
        scene.show(edit easel, game.round.chamber(), flaws, hand.at, seconds)
      }
      :finished => if game.outcome is some(outcome) {
        seconds_on_show = if prefers_stillness() {
          still_seconds
        } else {
          seconds_on_show + seconds
        }

        specimen.draw(edit easel, outcome.crystal(game.showing), seconds_on_show)
      }
      :watching => if playback.replay is some(replay) {
        // A new scene has every atom just where it is, with nothing left of the moment before.
        if not playback.is_running { scene = Scene() }
        played = seconds * F64(playback.speed.quarters) / 4.0
        scene.show(edit easel, replay.chamber, replay.survey.flaws, replay.press(), played)
      }
    }
  }
}

// More than two pixels for each of the page's would cost time, and nobody could tell.
fn fit_to_screen(canvas: HTMLCanvasElement) {
  pixels = (F64(canvas.client_width) * min(window.device_pixel_ratio, 2.0)).to_int_clamped(1, 4096)
  if canvas.width != pixels or canvas.height != pixels {
    canvas.width = pixels
    canvas.height = pixels
  }
}
