// A recording, and the moment of it that's on show.
import ./chamber { Chamber }
import ./geometry { Point }
import ./recording { Recording }
import ./survey { Survey }
import ./tenths { tenth_after, ticks_per_tenth }

pub type Replay {
  pub readonly recording: Recording,
  pub readonly chamber: Chamber,
  pub readonly survey: Survey,
}
  // However it got here, it has the very chamber that there was at this moment.
  claim @chamber.ticks <= @recording.presses.size
    and identical(@chamber, @recording.moments[@chamber.ticks])
  // On each tenth of a second and at the end, the figures are that moment's.
  claim if @chamber.ticks % 6 == 0 or @chamber.ticks == @recording.presses.size {
    @survey == Survey(@chamber.field)
  }

pub fn Replay.new(take recording: Recording, tenths: Size) -> Replay {
  claim identical(result.recording, recording)
  claim result.chamber.ticks == min(6 * tenths, recording.presses.size)

  chamber = recording.at(tick_of(recording, tenths))
  Replay { survey: Survey(chamber.field), recording, chamber }
}

// A round may end part way through its last tenth.
fn tick_of(recording: Recording, tenths: Size) -> Size {
  min(tenths * ticks_per_tenth, recording.presses.size)
}

pub fn Replay.go_to(edit self, tenths: Size) {
  claim identical(@recording, old @recording)
  claim @chamber.ticks == min(6 * tenths, @recording.presses.size)

  @chamber = @recording.at(tick_of(@recording, tenths))
  @survey = Survey(@chamber.field)
}

// Plays one more tick, unless it's over.
pub fn Replay.tick(edit self) {
  claim identical(@recording, old @recording)
  claim @chamber.ticks == min(old @chamber.ticks + 1, @recording.presses.size)

  if @is_over() { return }
  @chamber.tick(@recording.presses[@chamber.ticks])
  is_last = @chamber.ticks == @recording.presses.size
  if @chamber.ticks % ticks_per_tenth == 0 or is_last { @survey = Survey(@chamber.field) }
}

pub fn Replay.is_over(self) -> Bool { @chamber.ticks == @recording.presses.size }

pub fn Replay.can_be_taken_over(self) -> Bool { @chamber.ticks_left() > 0 }

pub fn Replay.length(self) -> Size { tenth_after(@recording.presses.size) }

// The time that the survey is of.
pub fn Replay.tenths(self) -> Size {
  if @is_over() { @length() } else { @chamber.ticks / ticks_per_tenth }
}

// Where the fingertip was pressed on the tick that led to this moment.
pub fn Replay.press(self) -> Point? {
  if @chamber.ticks == 0 { none } else { @recording.presses[@chamber.ticks - 1] }
}
