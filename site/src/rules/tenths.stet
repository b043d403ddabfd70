// The times that a player sees, which are in whole tenths of a second.
import ./chamber { ticks_per_second }

pub const ticks_per_tenth: Int = ticks_per_second / 10

// The first tenth that isn't before this tick.
pub fn tenth_after(tick: Size) -> Size {
  claim 6 * (result - 1) < tick <= 6 * result

  tick.ceil_div(ticks_per_tenth)
}

pub fn in_seconds(tenths: Size) -> Text { "{tenths / 10}.{tenths % 10}" }

test in_seconds {
  0   => "0.0"
  7   => "0.7"
  660 => "66.0"
}
