// The player's heat source. It runs hotter the longer that it's held down, so it has to be lifted
// now and then.
import ./geometry { Point, spacing }

pub const radius: Int = spacing * 5 / 2

// Fever builds while the fingertip is pressed. Past the red line it scorches, and at the top it
// cuts out until it has cooled right down.
pub const max_fever = 1000
pub const red_line = 650
pub type Fever = Int where 0 <= it <= max_fever

const fever_gain = 5
const fever_relief = 8
const cut_out_relief = 4

// The heat that an atom right under the fingertip gains on each tick.
const usual_power = 38
const scorching_power = 100

// `at` is none while it's lifted or has cut out.
pub data Fingertip { at: Point? = none, fever: Fever = 0, has_cut_out: Bool = false }

// The same fingertip one tick later. `press` is none while it's lifted.
pub fn Fingertip.next(self, press: Point?) -> Fingertip {
  has_cut_out = @fever == max_fever or (@has_cut_out and @fever > 0)
  at = if has_cut_out { none } else { press }
  relief = if has_cut_out { cut_out_relief } else { fever_relief }
  change = if at is none { -relief } else { fever_gain }
  Fingertip { at, fever: (@fever + change).clamp(0, max_fever), has_cut_out }
}

pub fn Fingertip.is_scorching(self) -> Bool { @at is not none and @fever > red_line }

// The heat that it gives this point on one tick.
pub fn Fingertip.warmth_at(self, point: Point) -> Int {
  claim 0 <= result <= 100
  claim result == 0 or (@at is some(center) and center.is_within(radius, point))

  center = @at else return 0
  excess = max(0, @fever - red_line)
  power = usual_power + (scorching_power - usual_power) * excess / (max_fever - red_line)
  power * max(0, radius * radius - center.squared_distance(point)) / (radius * radius)
}
