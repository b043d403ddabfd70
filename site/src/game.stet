// The round that's on the screen, and the clock that drives it.
import router
import ./hand
import ./records
import ./rules/chamber { Chamber, ticks_per_second }
import ./rules/minerals { Mineral }
import ./rules/slice { Slice }
import ./rules/survey { Survey }

pub type Phase = menu | playing | paused | finished

const tick_ms: F64 = 1000.0 / F64(ticks_per_second)

// After a stall, the round catches up by no more than this.
const longest_frame_ms = 250.0

// A survey looks at every atom, so it's only taken ten times a second.
const ticks_per_survey = 6

pub var phase = Phase.menu

// A link can name the mineral and the rain, so that two people can try the same round.
pub var mineral = Mineral.from_name(router.query("mineral") else "") else Mineral.ice
pub var rain_number = router.query("rain")?.to_int() else random_rain()

pub var chamber = Chamber(:ice, 0)
pub var survey = Survey(Chamber(:ice, 0).field)

// This is none until the round has finished.
pub var slice: Slice? = none
pub var has_beaten_record = false

pub live seconds_left = @chamber.ticks_left().ceil_div(ticks_per_second)

pub fn random_rain() -> Int { Random.below(1_000_000) }

pub fn choose(chosen: Mineral) { @mineral = chosen }

pub fn start(number: Int) {
  @rain_number = number
  @chamber = Chamber(@mineral, number)
  @slice = none
  @survey = Survey(@chamber.field)
  resume()
}

pub fn pause() {
  if @phase == :playing { @phase = :paused }
}

pub fn resume() {
  hand.let_go()
  @phase = :playing
}

pub fn quit() {
  @rain_number = random_rain()
  @slice = none
  @phase = :menu
}

task keep_time {
  run while @phase == :playing

  var ticked_until = await Window.next_frame()
  while @phase == :playing {
    now = await Window.next_frame()
    ticked_until = max(ticked_until, now - longest_frame_ms)
    while ticked_until < now and @phase == :playing {
      tick()
      ticked_until += tick_ms
    }
  }
}

fn tick() {
  @chamber.tick(hand.press)
  if @chamber.ticks % ticks_per_survey == 0 { @survey = Survey(@chamber.field) }
  if @chamber.is_finished() { finish() }
}

fn finish() {
  grown = Slice(@chamber)
  @has_beaten_record = records.submit(grown.mineral, grown.survey.score())
  @slice = grown
  @phase = :finished
}

// Nobody should come back from another window to find their crystal ruined.
task pause_when_away {
  loop {
    await Window.wait_for(["blur", "visibilitychange"])
    pause()
  }
}
