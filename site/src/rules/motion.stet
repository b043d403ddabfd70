// How one atom moves on one tick. These functions only propose a move, and the chamber makes it.
import random { Rng }
import ./atom { Atom, State }
import ./field { Field }
import ./geometry { Point, spacing }
import ./heat { Heat, Luck, boils, grip, is_crooked_in_a_tie, luck_range, shakes_loose }
import ./pieces { touches_the_solid }
import ./rain { Drop, falling_speed }
import ./sites {
  Site, cold_site, hasty_site, is_strained, longest_reach, nearest_reachable_site, open_sites,
  rolling_reach, warm_site,
}

// Speeds are in lengths a tick.
const sinking_speed = 45
const rising_speed = 170
const seeking_speed = 90

// A drop that has been warmed this much lands gently, whatever its temper.
const gentle_heat = 100

// The percentage of cold atoms that land askew on a strained site.
const strained_twists = 22

pub data Move { to: Point, state: State }

fn settle_at(site: Site) -> Move { Move { to: site.at, state: :settled(site.tilt) } }

// Returns none if the atom stays as it is. The seed's atoms were never drops.
pub fn next_move(field: Field, id: Size, heat: Heat, drop: Drop?, edit rng: Rng) -> Move? {
  require id < field.atoms.size

  // A settled atom melts where it stands if the very next roll of the dice shakes it loose, and
  // otherwise it stays as it is.
  spec this = field.atoms[id]
  claim if this.is_settled() {
    if shakes_loose(field, id, heat, next_luck(old rng)) {
      result == Move { to: this.at, state: :molten }
    } else {
      result is none
    }
  }

  claim if result is some(move) and move.state is :settled(_) {
    field.has_room(move.to) and touches_the_solid(field.atoms, move.to)
  }

  claim if result is some(move) and this.at.is_inside() { move.to.is_inside() }

  // A molten atom only goes down where it's clear of the solid. While it's warm, one that's clear
  // of the solid stays clear, and so keeps to its pool or the surface.
  claim if this.state == :molten and result is some(move) and not field.has_room(move.to) {
    move.to.y >= this.at.y and (heat == 0 or not field.has_room(this.at))
  }

  // Nor does a drop go down into the solid on its way to a site.
  claim if result is some(move) and move.state == :traveling {
    move.to.y >= this.at.y or field.has_room(move.to)
  }

  // No atom jumps through the solid as it settles, unless there's no site that it can travel to.
  claim if result is some(move) and move.state is :settled(_) {
    this.at.lies_within(1800, move.to) or nearest_reachable_site(field, this.at) is none
  }

  // Only heat melts an atom, and only a melted one leaves for the lid.
  claim if this.state != :molten and result is some(move) {
    (move.state != :molten or heat >= 100)
      and (move.state is not (:rising | :caught) or this.has_departed())
  }

  atom = field.atoms[id]
  match atom.state {
    :falling => fall(field, atom.at, heat, try drop, edit rng)
    :traveling => land(field, atom.at, heat, try drop, edit rng)
    :settled(_) => shake(field, id, heat, edit rng)
    :molten => jostle(field, atom, heat, edit rng)
    :rising => rise(atom.at, edit rng)
    :caught => none
  }
}

// The roll that these dice will give next. This and `move_with` are only for claims.
pub fn next_luck(rng: Rng) -> Luck {
  var dice = copy rng
  dice.below(luck_range)
}

fn move_with(field: Field, id: Size, heat: Heat, rng: Rng) -> Move? {
  var dice = copy rng
  next_move(field, id, heat, none, edit dice)
}

// Given the same dice, if a settled atom moves then so does any that's as hot and has fewer bonds,
// whatever its kind, tilt or place. So does one with just as many, unless that's four or more and
// only the first is crooked.
pub proof fn more_bonds_never_move_sooner(
  field: Field,
  strong: Size,
  weak: Size,
  strong_heat: Heat,
  weak_heat: Heat,
  rng: Rng,
) {
  require strong < field.atoms.size and field.atoms[strong].is_settled()
  require weak < field.atoms.size and field.atoms[weak].is_settled()
  require field.bonded_to(strong).size >= field.bonded_to(weak).size and strong_heat <= weak_heat
  require not is_crooked_in_a_tie(field, strong, weak)
  claim move_with(field, strong, strong_heat, rng) is none
    or move_with(field, weak, weak_heat, rng) is not none
}

// A drop falls straight down until it meets the solid.
fn fall(field: Field, from: Point, heat: Heat, drop: Drop, edit rng: Rng) -> Move {
  if field.neighbors_of(from).is_empty() {
    return Move { to: Point { ..from, y: from.y - falling_speed }.kept_inside(), state: :falling }
  }

  land(field, from, heat, drop, edit rng)
}

// A cold drop rolls into a site, or else travels until it has one in reach.
fn land(field: Field, from: Point, heat: Heat, drop: Drop, edit rng: Rng) -> Move {
  if heat >= gentle_heat { return Move { to: from, state: :molten } }
  site = landing_site(field, from, drop) else return seek_room(field, from, :traveling)
  is_askew =
    drop.temper == :twisted or (rng.below(100) < strained_twists and is_strained(field, site.at))
  settle_at(if is_askew and site.tilt == 0 { Site { ..site, tilt: drop.tilt } } else { site })
}

fn landing_site(field: Field, from: Point, drop: Drop) -> Site? {
  sites = open_sites(field, from, rolling_reach)
  if drop.temper == :hasty and hasty_site(sites) is some(site) { return site }
  cold_site(field, from, sites) else warm_site(from, sites)
}

fn shake(field: Field, id: Size, heat: Heat, edit rng: Rng) -> Move? {
  // Nearly every atom is cold, and there's no need to count their bonds.
  if heat == 0 or not shakes_loose(field, id, heat, rng.below(luck_range)) { return none }
  Move { to: field.atoms[id].at, state: :molten }
}

// An impurity floats out of the melt. A pure atom stays in it until it finds a site that will hold
// it, unless it boils first.
fn jostle(field: Field, atom: Atom, heat: Heat, edit rng: Rng) -> Move {
  if atom.kind == :impurity or boils(heat, rng.below(luck_range)) {
    return Move { to: atom.at, state: :rising }
  }

  is_trying = rng.below(4) == 0 and not field.neighbors_of(atom.at).is_empty()
  if is_trying and try_settling(field, atom.at, heat) is some(move) { return move }

  // It has stopped trembling, or the crystal has closed around it.
  if heat == 0 or not field.has_room(atom.at) { return seek_room(field, atom.at, :molten) }

  tremble = 20 + heat / 8
  drift = Point {
    x: rng.between(-tremble, tremble),
    y: rng.between(-tremble, tremble) - sinking_speed,
  }

  to = atom.at.plus(drift).plus(shove_on(field, atom.at)).kept_inside()
  Move { to: if field.has_room(to) { to } else { atom.at }, state: :molten }
}

fn try_settling(field: Field, from: Point, heat: Heat) -> Move? {
  site = try warm_site(from, open_sites(field, from, rolling_reach))

  // A crooked patch takes atoms back only when it's nearly cold, so the seed's lattice gets first
  // pick.
  holds = heat < if site.tilt == 0 { grip(site.bonds) } else { gentle_heat }
  if holds { settle_at(site) } else { none }
}

// One step toward the nearest site, which may lead up or across through the solid, but never down.
// The atom is in this state until it settles.
fn seek_room(field: Field, from: Point, state: State) -> Move {
  goal = nearest_reachable_site(field, from) else return slip_under(field, from, state)
  way = goal.at.minus(from)
  to = from.plus(Point {
    x: way.x.clamp(-seeking_speed, seeking_speed),
    y: way.y.clamp(-seeking_speed, seeking_speed),
  })

  is_sinking = to.y < from.y and not field.has_room(to)
  Move { to: if is_sinking { Point { ..to, y: from.y } } else { to }, state }
}

// If the crystal has met the lid from wall to wall, then every site is under it. The atom takes one
// at once, since it must settle somewhere.
fn slip_under(field: Field, from: Point, state: State) -> Move {
  site = open_sites(field, from, longest_reach).min_by(site => from.squared_distance(site.at))
  settle_at(site else return Move { to: from, state })
}

// The push from the atoms that a molten one overlaps.
fn shove_on(field: Field, at: Point) -> Point {
  var shove = Point {}
  for id in field.near(at, spacing) {
    other = field.atoms[id]
    if not (other.is_settled() or other.state == :molten) { continue }
    (away, overlap) = (at.minus(other.at), spacing - at.squared_distance(other.at) / spacing)
    shove =
      shove.plus(Point { x: away.x * overlap / (4 * spacing), y: away.y * overlap / (4 * spacing) })
  }

  shove
}

fn rise(from: Point, edit rng: Rng) -> Move {
  to = from.plus(Point { x: rng.between(-60, 60), y: rising_speed }).kept_inside()
  Move { to, state: if to.y == from.y { :caught } else { :rising } }
}
