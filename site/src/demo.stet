// The round that the autopilot plays behind the menu.
import ./game
import ./rules/autopilot { Autopilot }
import ./rules/round { Pacer, Round }

// It's joined part way through, so that there's a crystal to see at once.
const head_start_ticks = 1100

pub var round = Round(:ice, 0)
pub var pilot = Autopilot()

task play {
  run while game.phase == :menu
  restart on game.mineral

  start_over()
  if prefers_stillness() { return }
  var pacer = Pacer { ticked_until: await Window.next_frame() }
  loop {
    now = await Window.next_frame()
    for _ in 0..pacer.ticks_due(now) { @round.tick(@pilot.steer(@round.chamber())) }
    if @round.chamber().is_finished() { start_over() }
  }
}

fn start_over() {
  var fresh = Round(game.mineral, game.random_rain()), hand = Autopilot()
  for _ in 0..head_start_ticks { fresh.tick(hand.steer(fresh.chamber())) }
  (@round, @pilot) = (fresh, hand)
}

pub fn prefers_stillness() -> Bool { Window.matches_media("(prefers-reduced-motion: reduce)") }
