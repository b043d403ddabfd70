// A quick, steady hand that plays by itself. It shows newcomers what to do, and lets the tests
// check that skill pays. It knows only what's on the screen, and takes time to react and to move.
import ./chamber { Chamber }
import ./flaws { find_flaws }
import ./geometry { Point, side, spacing }
import ./heat { boiling_heat }
import ./skyline { Skyline }

// These are in ticks, and lengths a tick.
const reaction_time = 6
const longest_dab = 50
const top_speed = 550

const deepest_target: Int = spacing * 7 / 2

type Plan = resting(ticks: Int) | dabbing(target: Point, ticks: Int)

pub type Autopilot { pub readonly at: Point, plan: Plan }

pub fn Autopilot.new() -> Autopilot {
  Autopilot { at: Point { x: side / 2, y: side / 4 }, plan: :resting(0) }
}

// Moves on by one tick, and returns where it presses, if anywhere.
pub fn Autopilot.steer(edit self, chamber: Chamber) -> Point? {
  match copy @plan {
    :resting(ticks) if ticks > 0 => @plan = :resting(ticks - 1)
    :resting(_) => @plan = match worst_flaw(chamber, @at) {
      some(target) => :dabbing(target, longest_dab)
      none => :resting(reaction_time)
    }
    :dabbing(target, ticks) => {
      @at = toward(@at, target)
      if not @at.is_within(2 * spacing, target) { return none }
      is_done = ticks == 0 or should_lift(chamber, @at)
      @plan = if is_done { :resting(reaction_time) } else { :dabbing(target, ticks - 1) }
      return @at
    }
  }

  none
}

fn toward(from: Point, to: Point) -> Point {
  way = to.minus(from)
  from.plus(Point {
    x: (way.x / 3).clamp(-top_speed, top_speed),
    y: (way.y / 3).clamp(-top_speed, top_speed),
  })
}

// This is later than the player's warning, and looks only at the atoms near the press. Making the
// two alike would change how the demo plays.
fn should_lift(chamber: Chamber, at: Point) -> Bool {
  chamber.tip.is_scorching()
    or chamber.field.near(at, 2 * spacing).any(id => chamber.heats[id] > boiling_heat)
}

// Crooked patches come first, since they spread. After that, it's whatever is deepest and nearest.
fn worst_flaw(chamber: Chamber, from: Point) -> Point? {
  (atoms, flaws) = (chamber.field.atoms, find_flaws(chamber.field))
  skyline = Skyline(atoms)
  crooked = flaws.mismatches.filter(id => atoms[id].is_crooked()).map(id => atoms[id].at)
  (crooked + flaws.holes + flaws.impurities.map(id => atoms[id].at))
    .filter(at => skyline.depth_of(at) < deepest_target)
    .min_by(at => (at.x - from.x).abs() / 4 + at.y - if crooked.has(at) { 3 * spacing } else { 0 })
}
