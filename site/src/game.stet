// The round that's on the screen, and the clock that drives it.
import browser
import router
import ./cues { cue_between }
import ./hand
import ./playback
import ./records
import ./rules/chamber { ticks_per_second }
import ./rules/crystal { Crystal }
import ./rules/minerals { Mineral }
import ./rules/patches { Patch }
import ./rules/recording { Recording }
import ./rules/round { Pacer, Round }
import ./sound

pub type Phase = menu | playing | paused | finished | watching

pub table Showing | title: Str {
  yours           | "Your crystal"
  untouched       | "Left alone"
  practice        | "Practice"
}

// `practice` is the latest one to finish.
pub data Outcome {
  yours: Crystal,
  untouched: Crystal,
  has_beaten_record: Bool,
  practice: Crystal? = none,
}

pub fn Outcome.tabs(self) -> List<Showing> {
  Showing.all.filter(which => which != :practice or @practice is not none)
}

pub fn Outcome.crystal(self, which: Showing) -> read Crystal {
  match which {
    :yours => @yours
    :untouched => @untouched
    :practice => @practice else panic("there's no such tab until a practice has finished")
  }
}

pub var phase = Phase.menu

// A link can name the mineral and the rain, so that two people can try the same round.
pub var mineral = Mineral.from_name(router.query("mineral") else "") else Mineral.ice
var linked_rain: Int? = router.query("rain")?.to_int()
pub var rain_number = @linked_rain else random_rain()

pub live is_linked_rain = @linked_rain == @rain_number

pub var round = Round(:ice, 0)

// The same rain also falls in a second chamber that nobody touches, to compare with at the end.
var untouched = Recording(:ice, 0)

// This is none until the real round has finished, and lasts through its replays and practices.
pub var outcome: Outcome? = none
pub var showing = Showing.yours
pub var rounds_finished = 0

// Where the verdict was left: the id of the button that was pressed, and how far it was scrolled.
data Bookmark { button: Text = "", scroll: Int = 0 }
var bookmark = Bookmark {}

pub live is_practicing = @phase is :playing | :paused and @round.recording.is_practice
pub live countdown = @round.countdown_ticks.ceil_div(ticks_per_second)
pub live seconds_left = @round.chamber().ticks_left().ceil_div(ticks_per_second)

pub fn random_rain() -> Int { Random.below(1_000_000) }

pub fn choose(chosen: Mineral) { @mineral = chosen }

pub fn show(which: Showing) { @showing = which }

pub fn start(number: Int) {
  @rain_number = number
  @round = Round(@mineral, number)
  @untouched = Recording(@mineral, number)
  @outcome = none
  resume()
}

pub fn pause() {
  if @phase == :playing { @phase = :paused }
  playback.stop()
  hand.let_go()
}

pub fn resume() {
  hand.let_go()
  sound.wake()
  @phase = :playing
}

// A friend's rain is kept for another try, so that the two scores are still of the same round.
pub fn give_up() {
  if @is_practicing { return return_to_verdict() }
  open_menu(if @is_linked_rain { @rain_number } else { random_rain() })
}

pub fn open_menu(next_rain: Int) {
  @rain_number = next_rain
  @outcome = none
  @phase = :menu
}

// Replays the crystal that's showing. `button` is the id of the one that asked.
pub fn watch(button: Str, patch: Patch? = none) {
  finished = @outcome else return
  playback.open(finished.crystal(@showing).recording, patch)
  @bookmark = Bookmark { button, scroll: window.scroll_y.to_int_clamped() }
  Window.scroll("html", 0, 0)
  @phase = :watching
}

pub fn return_to_verdict() {
  playback.close()
  @phase = :finished
  Window.focus(@bookmark.button)
  Window.scroll("html", 0, @bookmark.scroll)
}

// A press that's already held is kept, and works as soon as the countdown ends.
pub fn take_over() {
  playback.stop()
  replay = playback.replay else return
  if not replay.can_be_taken_over() { return }
  @round = Round.practice(replay.recording, replay.chamber.ticks)
  hand.place(@round.recording.latest_press())
  playback.close()
  @phase = :playing
}

task keep_time {
  run while @phase == :playing

  var pacer = Pacer { ticked_until: await Window.next_frame() }
  while not @round.chamber().is_finished() {
    now = await Window.next_frame()
    for _ in 0..pacer.ticks_due(now) {
      hand.follow_keys()
      @round.tick(hand.press)
      @untouched.tick(none)
    }
  }

  finish()
}

fn finish() {
  crystal = Crystal(@round.recording)
  if crystal.recording.is_practice { keep_practice(crystal) } else { judge(crystal) }
  @rounds_finished += 1
  @phase = :finished
  sound.play(:finished)
}

fn judge(take yours: Crystal) {
  proved require not yours.recording.is_practice

  while not @untouched.chamber.is_finished() { @untouched.tick(none) }
  has_beaten_record = records.submit(yours)
  @outcome = Outcome { yours, untouched: Crystal(@untouched), has_beaten_record }
  @showing = :yours
}

fn keep_practice(take practice: Crystal) {
  edit verdict = @outcome else panic("a practice comes from a verdict")
  verdict.practice = practice
  @showing = :practice
}

task play_sounds {
  run while @phase == :playing

  loop {
    before = copy @round.survey
    await sleep(150ms)
    is_heating = @round.chamber().tip.at is not none
    if cue_between(before, @round.survey, is_heating) is some(cue) { sound.play(cue) }
  }
}

// Nobody should come back from another window to find their crystal ruined.
task pause_when_away {
  loop {
    await Window.wait_for(["blur", "visibilitychange"])
    pause()
  }
}
