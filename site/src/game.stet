// The round that's on the screen, and the clock that drives it.
import router
import ./hand
import ./records
import ./rules/chamber { ticks_per_second }
import ./rules/minerals { Mineral }
import ./rules/round { Pacer, Round }
import ./rules/slice { Slice }

pub type Phase = menu | playing | paused | finished

pub var phase = Phase.menu

// A link can name the mineral and the rain, so that two people can try the same round.
pub var mineral = Mineral.from_name(router.query("mineral") else "") else Mineral.ice
pub var rain_number = router.query("rain")?.to_int() else random_rain()

pub var round = Round(:ice, 0)

// This is none until the round has finished.
pub var slice: Slice? = none
pub var has_beaten_record = false

pub live seconds_left = @round.chamber.ticks_left().ceil_div(ticks_per_second)

pub fn random_rain() -> Int { Random.below(1_000_000) }

pub fn choose(chosen: Mineral) { @mineral = chosen }

pub fn start(number: Int) {
  @rain_number = number
  @round = Round(@mineral, number)
  @slice = none
  resume()
}

pub fn pause() {
  if @phase == :playing { @phase = :paused }
}

pub fn resume() {
  hand.let_go()
  @phase = :playing
}

pub fn quit() {
  @rain_number = random_rain()
  @slice = none
  @phase = :menu
}

task keep_time {
  run while @phase == :playing

  var pacer = Pacer { ticked_until: await Window.next_frame() }
  while not @round.chamber.is_finished() {
    now = await Window.next_frame()
    for _ in 0..pacer.ticks_due(now) { @round.tick(hand.press) }
  }

  finish()
}

fn finish() {
  grown = Slice(@round.chamber)
  @has_beaten_record = records.submit(grown.mineral, grown.survey.score())
  @slice = grown
  @phase = :finished
}

// Nobody should come back from another window to find their crystal ruined.
task pause_when_away {
  loop {
    await Window.wait_for(["blur", "visibilitychange"])
    pause()
  }
}
