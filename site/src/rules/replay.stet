// A recording, and the moment of it that's on show.
import ./chamber { Chamber }
import ./geometry { Point }
import ./recording { Recording }
import ./survey { Survey }
import ./tenths { tenth_after, ticks_per_tenth }

pub type Replay {
  pub readonly recording: Recording,
  pub readonly chamber: Chamber,
  pub readonly survey: Survey,
}

pub fn Replay.new(take recording: Recording, tenths: Size) -> Replay {
  chamber = recording.at(tick_of(recording, tenths))
  Replay { survey: Survey(chamber.field), recording, chamber }
}

// A round may end part way through its last tenth.
fn tick_of(recording: Recording, tenths: Size) -> Size {
  min(tenths * ticks_per_tenth, recording.presses.size)
}

pub fn Replay.go_to(edit self, tenths: Size) {
  @chamber = @recording.at(tick_of(@recording, tenths))
  @survey = Survey(@chamber.field)
}

// Plays one more tick, unless it's over.
pub fn Replay.tick(edit self) {
  if @is_over() { return }
  @chamber.tick(@recording.presses[@chamber.ticks])
  if @chamber.ticks % ticks_per_tenth == 0 or @is_over() { @survey = Survey(@chamber.field) }
}

pub fn Replay.is_over(self) -> Bool { @chamber.ticks == @recording.presses.size }

pub fn Replay.can_be_taken_over(self) -> Bool { @chamber.ticks_left() > 0 }

pub fn Replay.length(self) -> Size { tenth_after(@recording.presses.size) }

// The time that the survey is of.
pub fn Replay.tenths(self) -> Size {
  if @is_over() { @length() } else { @chamber.ticks / ticks_per_tenth }
}

// Where the fingertip was pressed on the tick that led to this moment.
pub fn Replay.press(self) -> Point? {
  if @chamber.ticks == 0 { none } else { @recording.presses[@chamber.ticks - 1] }
}
