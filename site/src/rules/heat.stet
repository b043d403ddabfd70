// How the fingertip warms atoms, and what it takes to shake one loose.
import ./atom { Atom }
import ./field { Field }
import ./fingertip { Fingertip }
import ./geometry { Point, spacing }

pub const max_heat = 1000
pub type Heat = Int where 0 <= it <= max_heat

// A loose atom that's hotter than this may boil away to the lid.
pub const boiling_heat = 800

// The cold plate draws heat out through the solid, so the fingertip fades between these depths.
pub const shallow_depth: Int = spacing * 5 / 2
pub const buried_depth: Int = spacing * 6

// An atom's roll of the dice on one tick, where lower is luckier.
pub const luck_range = 1000
pub type Luck = Int where 0 <= it < luck_range

// The most heat that an atom with this many bonds can always stand, unless it's crooked.
pub table grip(bonds: Size) -> Heat {
  0    => 140
  1    => 200
  2    => 260
  3    => 330
  4    => 430
  5    => 560
  else => 720
}

const crooked_cap = 350

// The same for a crooked atom. The cap gives way where it would make an atom easier to shake loose
// than one with fewer bonds, which is at five bonds and six.
fn crooked_grip(bonds: Size) -> Heat {
  capped = min(grip(bonds), crooked_cap)
  if bonds == 0 { capped } else { max(capped, grip(bonds - 1)) }
}

// Every bond counts.
claim every bonds in 0..6 {
  grip(bonds) < grip(bonds + 1) and crooked_grip(bonds) < crooked_grip(bonds + 1)
}

// Whether a settled atom comes loose on this tick. That depends on nothing about it but its bonds,
// and whether it's crooked.
pub fn shakes_loose(field: Field, id: Size, heat: Heat, luck: Luck) -> Bool {
  require id < field.atoms.size

  // One more roll frees it for each degree that it's hotter than it can stand.
  claim result == (luck < heat - heat_withstood(field.atoms[id], field.bonded_to(id).size))

  bonds = field.bonded_to(id).size
  luck < heat - if field.atoms[id].is_crooked() { crooked_grip(bonds) } else { grip(bonds) }
}

// The table in README.md.
spec fn heat_withstood(atom: Atom, bonds: Int) -> Int {
  is_turned = atom.kind == :pure and atom.state is :settled(tilt) and tilt != 0
  match bonds {
    0 => 140
    1 => 200
    2 => 260
    3 => 330
    4 => if is_turned { 350 } else { 430 }
    5 => if is_turned { 430 } else { 560 }
    6 => if is_turned { 560 } else { 720 }
    else => 720
  }
}

// Of two atoms with as many bonds, four or more, a crooked one comes loose before one that isn't.
pub spec fn is_crooked_in_a_tie(field: Field, id: Size, other: Size) -> Bool {
  field.bonded_to(id).size == field.bonded_to(other).size
    and field.bonded_to(id).size >= 4
    and field.atoms[id].is_crooked()
    and not field.atoms[other].is_crooked()
}

// Given the same heat and the same luck, whatever frees an atom frees any that has fewer bonds. It
// frees any with just as many too, unless that's four or more and only the first is crooked.
pub proof fn more_bonds_are_never_easier(
  field: Field,
  strong: Size,
  weak: Size,
  heat: Heat,
  luck: Luck,
) {
  require strong < field.atoms.size and weak < field.atoms.size
  require field.bonded_to(strong).size >= field.bonded_to(weak).size
  require not is_crooked_in_a_tie(field, strong, weak)
  claim if shakes_loose(field, strong, heat, luck) { shakes_loose(field, weak, heat, luck) }
}

// The percentage of the fingertip's heat that gets this far below the surface.
pub fn exposure(depth: Int) -> Int {
  claim 0 <= result <= 100
  claim if depth >= buried_depth { result == 0 }

  (100 * (buried_depth - depth) / (buried_depth - shallow_depth)).clamp(0, 100)
}

// An atom's heat one tick later.
pub fn next_heat(heat: Heat, at: Point, depth: Int, tip: Fingertip) -> Heat {
  // An atom cools unless it's under a pressed fingertip and not yet buried.
  spec is_under = tip.at is some(center) and center.is_within(fingertip.radius, at)
  claim (is_under and depth < buried_depth) or result < heat or result == 0

  // It never leaps past the 100 degrees between a warning and boiling.
  claim result <= heat + 100

  gain = tip.warmth_at(at) * exposure(depth) / 100
  (heat + gain - heat / 36 - 1).clamp(0, max_heat)
}

// Whether a molten atom boils away on this tick.
pub fn boils(heat: Heat, luck: Luck) -> Bool { luck < (heat - boiling_heat) / 3 }
