// How the fingertip warms atoms, and what it takes to shake one loose.
import ./field { Field }
import ./fingertip { Fingertip }
import ./geometry { Point, spacing }

pub const max_heat = 1000
pub type Heat = Int where 0 <= it <= max_heat

// A loose atom that's hotter than this may boil away to the lid.
pub const boiling_heat = 800

// The cold plate draws heat out through the solid, so the fingertip fades between these depths.
pub const shallow_depth: Int = spacing * 5 / 2
pub const buried_depth: Int = spacing * 6

// An atom's roll of the dice on one tick, where lower is luckier.
pub const luck_range = 1000
pub type Luck = Int where 0 <= it < luck_range

// The most heat that an atom with this many bonds can always stand.
pub table grip(bonds: Size) -> Heat {
  0    => 140
  1    => 200
  2    => 260
  3    => 330
  4    => 430
  5    => 560
  else => 720
}

// Every bond counts.
claim every bonds in 0..6 { grip(bonds) < grip(bonds + 1) }

// Whether a settled atom comes loose on this tick. Its kind and its tilt matter only through the
// bonds that it has.
pub fn shakes_loose(field: Field, id: Size, heat: Heat, luck: Luck) -> Bool {
  require id < field.atoms.size

  // A cold atom stays put, and at full heat anything can be moved.
  claim if heat == 0 { not result }
  claim if heat == max_heat and luck == 0 { result }

  // Some roll frees it just if it's hotter than its bonds can stand.
  spec is_too_hot = heat > grip(field.bonded_to(id).size)
  claim if luck == 0 { result == is_too_hot } else { is_too_hot or not result }

  luck < heat - grip(field.bonded_to(id).size)
}

// Given the same heat and the same luck, whatever frees an atom frees any that has no more bonds.
pub proof fn more_bonds_are_never_easier(
  field: Field,
  strong: Size,
  weak: Size,
  heat: Heat,
  luck: Luck,
) {
  require strong < field.atoms.size and weak < field.atoms.size
  require field.bonded_to(strong).size >= field.bonded_to(weak).size
  claim if shakes_loose(field, strong, heat, luck) { shakes_loose(field, weak, heat, luck) }
}

// The percentage of the fingertip's heat that gets this far below the surface.
pub fn exposure(depth: Int) -> Int {
  claim 0 <= result <= 100
  claim if depth >= buried_depth { result == 0 }

  (100 * (buried_depth - depth) / (buried_depth - shallow_depth)).clamp(0, 100)
}

// An atom's heat one tick later.
pub fn next_heat(heat: Heat, at: Point, depth: Int, tip: Fingertip) -> Heat {
  // An atom cools unless it's under a pressed fingertip and not yet buried.
  spec is_under = tip.at is some(center) and center.is_within(fingertip.radius, at)
  claim (is_under and depth < buried_depth) or result < heat or result == 0

  gain = tip.warmth_at(at) * exposure(depth) / 100
  (heat + gain - heat / 36 - 1).clamp(0, max_heat)
}

// Whether a molten atom boils away on this tick.
pub fn boils(heat: Heat, luck: Luck) -> Bool { luck < (heat - boiling_heat) / 3 }
