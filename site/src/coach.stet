// The line of advice that floats over the chamber.
import ./rules/chamber { Chamber, ticks_per_second }
import ./rules/heat { exposure }
import ./rules/skyline { Skyline }
import ./rules/warning { is_too_hot, is_warning_due }

pub table Advice | text: Str                                     | is_warning: Bool {
  demo           | "This is a demo. Click or tap to play."       | false
  begin          | "Press and hold on a flaw to warm it."        | false
  too_hot        | "Too hot! Lift your finger."                  | true
  cut_out        | "Overheated. Wait for the ring to drain."     | true
  too_deep       | "That's buried. Only the bright layers melt." | false
  last_touches   | "The rain has stopped. Last touches!"         | false
  cooling        | "Cooling…"                                    | false
}

// The fingertip is too deep when less than this percentage of its heat gets through.
const useful_exposure = 25

pub fn advice_for(chamber: Chamber) -> Advice? {
  // No other advice ever takes the warning's place.
  claim (result == :too_hot) == is_warning_due(chamber)

  if is_too_hot(chamber) { return :too_hot }
  if chamber.ticks_left() == 0 { return :cooling }
  if chamber.tip.has_cut_out { return :cut_out }
  if chamber.tip.at is some(at)
      and exposure(Skyline(chamber.field.atoms).depth_of(at)) < useful_exposure {
    return :too_deep
  }

  if chamber.ticks_left() < 5 * ticks_per_second { return :last_touches }
  if chamber.ticks < 7 * ticks_per_second { :begin } else { none }
}
