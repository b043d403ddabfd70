// The replay that's on the screen, and the clock that drives it.
import ./rules/geometry { Point }
import ./rules/patches { Patch }
import ./rules/recording { Recording }
import ./rules/replay { Replay }
import ./rules/round { Pacer }

pub table Speed | label: Str | title: Str          | quarters: Size {
  quarter       | "¼×"       | "Quarter speed"     | 1
  normal        | "1×"       | "Normal speed"      | 4
  fast          | "4×"       | "Four times faster" | 16
}

pub var replay: Replay? = none
pub var is_running = false
pub var speed = Speed.normal

// Where the root of the patch that was chosen settles.
pub var mark: Point? = none

// It plays from the start, or with a patch it waits shortly before that began.
pub fn open(take recording: Recording, patch: Patch?) {
  @replay = Replay(recording, patch?.replay_start() else 0)
  @mark = patch?.root.at
  @speed = :normal
  @is_running = patch is none
}

pub fn close() {
  @replay = none
  @is_running = false
}

pub fn set_speed(chosen: Speed) { @speed = chosen }

pub fn play() {
  if @replay?.is_over() == true { go_to(0) }
  @is_running = true
}

// It settles on the time that the panel gives, so that a time always stands for the same moment.
pub fn stop() {
  if @replay?.tenths() is some(tenths) { go_to(tenths) }
}

pub fn go_to(tenths: Size) {
  @is_running = false
  if edit @replay is some(replay) { replay.go_to(tenths) }
}

task keep_time {
  run while @is_running

  var pacer = Pacer { ticked_until: await Window.next_frame() }, quarters = 0
  while @replay?.is_over() == false {
    now = await Window.next_frame()
    quarters += pacer.ticks_due(now) * @speed.quarters
    if edit @replay is some(replay) {
      for _ in 0..quarters / 4 { replay.tick() }
    }

    quarters %= 4
  }

  @is_running = false
}
