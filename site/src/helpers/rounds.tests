// Plays whole rounds, away from the page.
import ../rules/autopilot { Autopilot }
import ../rules/chamber { Chamber, ticks_per_second }
import ../rules/geometry { Point, side }
import ../rules/grains { all_grains }
import ../rules/minerals { Mineral }
import ../rules/recording { Recording }
import ../rules/skyline { Skyline }

pub type Player =
  // It never presses.
  | idle
  // This is the demo's player.
  | careful
  // So is this, but it looks away from 10 to 20 seconds.
  | lapsing
  // It holds a press on the surface, and sweeps from wall to wall, starting at the left.
  | sweeping(ticks_each_way: Int)
  // It presses as `eventful_press` says.
  | eventful

// Plays a round to its end, which has to come within five seconds of the clock's.
pub fn recorded(mineral: Mineral, rain_number: Int, player: Player = :idle) -> Recording {
  var recording = Recording(mineral, rain_number), pilot = Autopilot()
  for _ in 0..recording.chamber.ticks_left() + 5 * ticks_per_second {
    if recording.chamber.is_finished() { break }
    recording.tick(next_press(player, edit pilot, recording.chamber))
  }

  expect recording.chamber.is_finished()
  recording
}

// The chamber that such a round ends with.
pub fn grown(mineral: Mineral, rain_number: Int, player: Player = :idle) -> Chamber {
  recorded(mineral, rain_number, player: player).chamber
}

fn next_press(player: Player, edit pilot: Autopilot, chamber: Chamber) -> Point? {
  match player {
    :idle => none
    :careful => pilot.steer(chamber)
    :lapsing => if chamber.ticks is 600..=1199 { none } else { pilot.steer(chamber) }
    :sweeping(ticks_each_way) => {
      swing = chamber.ticks % (2 * ticks_each_way)
      surface_at(chamber, side * min(swing, 2 * ticks_each_way - swing) / ticks_each_way)
    }
    :eventful => eventful_press(chamber.ticks)
  }
}

// A generated press is at some depth under the surface, or just above it, and lasts up to two
// seconds.
pub type Across = Int where 0 <= it <= side
pub type Depth = Int where -1000 <= it <= 6000
pub type Ticks = Int where 0 <= it <= 120

pub fn surface_at(chamber: Chamber, x: Int, depth: Int = 0) -> Point {
  Point { x, y: Skyline(chamber.field.atoms).height_at(x) - depth }
}

// In Sapphire with rain 63, this cuts off a crooked patch, which falls. It begins six seconds in,
// where the keys' fingertip starts, and is held for `length` ticks.
pub fn undercutting_press(ticks: Int, length: Int = 60) -> Point? {
  if 360 <= ticks < 360 + length { Point { x: side / 2, y: side / 8 } } else { none }
}

// After cutting off that patch, this boils some atoms, overheats, and is still down as the clock
// runs out.
pub fn eventful_press(ticks: Int) -> Point? {
  match ticks {
    600..=899 => Point { x: 4000 + 10 * (ticks - 600), y: 7000 }
    2940..=3100 => Point { x: side / 2, y: 24_000 }
    else => undercutting_press(ticks)
  }
}

pub fn eventful() -> Recording { recorded(:sapphire, 63, player: :eventful) }

// How many pure atoms have left for the lid.
pub fn boiled(chamber: Chamber) -> Int {
  chamber.field.atoms.count(atom => atom.kind == :pure and atom.state is :rising | :caught)
}

pub fn atoms_in_grains(chamber: Chamber) -> Int {
  all_grains(chamber.field).sum(grain => grain.size)
}

// Dice can't be compared, but different ones would soon show in the atoms.
pub fn are_alike(a: Chamber, b: Chamber) -> Bool {
  (a.ticks, a.tip) == (b.ticks, b.tip)
    and a.field.atoms == b.field.atoms
    and a.heats == b.heats
    and a.settlings == b.settlings
}
