// What the canvas shows in each phase of the game.
import ./demo { prefers_stillness }
import ./game
import ./hand
import ./picture/easel { Easel }
import ./picture/ring { Ring }
import ./picture/scene { Scene }
import ./picture/specimen { still_seconds }
import ./playback

// What one frame leaves for the next. `slice_seconds` is how long the slice has been on show, since
// the last of `rounds_seen` finished.
pub type Screens { scene: Scene = Scene(), rounds_seen: Int = 0, slice_seconds: F64 = 0.0 }

pub fn Screens.new() -> Screens { Screens {} }

// Draws a frame, `seconds` after the last.
pub fn Screens.draw(edit self, edit easel: Easel, seconds: F64) {
  match game.phase {
    :menu => @draw_demo(edit easel, seconds)
    :playing | :paused => @draw_round(edit easel, seconds)
    :finished => @draw_slice(edit easel, seconds)
    :watching => @draw_replay(edit easel, seconds)
  }
}

fn Screens.draw_demo(edit self, edit easel: Easel, seconds: F64) {
  chamber = demo.round.chamber()
  @scene.show(edit easel, chamber, demo.round.survey.flaws, Ring(chamber, demo.pilot.at), seconds)
}

fn Screens.draw_round(edit self, edit easel: Easel, seconds: F64) {
  chamber = game.round.chamber()
  is_waiting = game.countdown > 0
  if is_waiting { @scene.forget_motion() }

  // In a practice's countdown, the old round's press is forgotten and a new one gives no heat yet.
  fingertip =
    hand.at.map(at => if is_waiting { Ring.unpressed(chamber, at) } else { Ring(chamber, at) })
  @scene.show(edit easel, chamber, game.round.survey.flaws, fingertip, seconds)
}

fn Screens.draw_slice(edit self, edit easel: Easel, seconds: F64) {
  outcome = game.outcome else return

  // A slice is counted up when it's new, and not on coming back to it.
  if @rounds_seen != game.rounds_finished {
    (@rounds_seen, @slice_seconds) = (game.rounds_finished, 0.0)
  }

  @slice_seconds = if prefers_stillness() { still_seconds } else { @slice_seconds + seconds }
  specimen.draw(edit easel, outcome.crystal(game.showing), @slice_seconds)
}

fn Screens.draw_replay(edit self, edit easel: Easel, seconds: F64) {
  replay = playback.replay else return
  if not playback.is_running { @scene.forget_motion() }
  fingertip = replay.press().map(at => Ring(replay.chamber, at))
  played = seconds * F64(playback.speed.quarters) / 4.0
  @scene.show(edit easel, replay.chamber, replay.survey.flaws, fingertip, played)
}
