// A chamber that runs in real time, with its recording and a recent survey of it.
import ./chamber { Chamber, ticks_per_second }
import ./geometry { Point }
import ./minerals { Mineral }
import ./recording { Recording }
import ./survey { Survey }
import ./tenths { ticks_per_tenth }

// A survey looks at every atom, so it's only taken ten times a second.
pub type Round {
  pub readonly recording: Recording,
  pub readonly survey: Survey,
  // What's left of the countdown that a practice begins with.
  pub readonly countdown_ticks: Size = 0,
}

pub fn Round.new(mineral: Mineral, rain_number: Int) -> Round {
  recording = Recording(mineral, rain_number)
  Round { survey: Survey(recording.chamber.field), recording }
}

// A practice that goes on from this moment of an earlier round, after a countdown from three.
pub fn Round.practice(earlier: Recording, ticks: Size) -> Round {
  claim identical(result.recording, earlier.taken_over(ticks)) and result.countdown_ticks == 180

  recording = earlier.taken_over(ticks)
  Round {
    survey: Survey(recording.chamber.field),
    recording,
    countdown_ticks: 3 * ticks_per_second,
  }
}

pub fn Round.chamber(self) -> read Chamber { @recording.chamber }

pub fn Round.tick(edit self, press: Point?) {
  // The countdown changes nothing in the chamber, and a practice never turns into a real round.
  claim if old @countdown_ticks > 0 {
    @countdown_ticks == old @countdown_ticks - 1 and identical(@recording, old @recording)
  }

  claim @recording.is_practice == old @recording.is_practice

  // After the countdown, each tick moves the chamber on and records its press.
  claim if old @countdown_ticks == 0 and not (old self).chamber().is_finished() {
    @countdown_ticks == 0
      and @chamber().ticks == (old self).chamber().ticks + 1
      and @recording.presses == old @recording.presses + [press]
  }

  // The figures are never more than five ticks old.
  claim if @chamber().ticks % 6 == 0 { @survey == Survey(@chamber().field) }

  if @countdown_ticks > 0 { @countdown_ticks -= 1 } else { @recording.tick(press) }
  if @chamber().ticks % ticks_per_tenth == 0 { @survey = Survey(@chamber().field) }
}

const tick_ms: F64 = 1000.0 / F64(ticks_per_second)

// After a stall, a round catches up by no more than this.
const longest_frame_ms = 250.0

// Turns the times of frames into ticks, so that a round runs at one speed on any screen.
pub data Pacer { ticked_until: F64 }

pub fn Pacer.ticks_due(edit self, now: F64) -> Int {
  @ticked_until = max(@ticked_until, now - longest_frame_ms)
  due = ((now - @ticked_until) / tick_ms).round()
  @ticked_until += due * tick_ms
  due.to_int_clamped()
}
