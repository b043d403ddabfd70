// One atom, and what it takes for two of them to bond.
import ./geometry { Point, Tilt, is_one_spacing, spacing, steps }

pub type Kind = pure | impurity

pub type State =
  // It's on its way down, and is cold.
  | falling
  // It came down with no site in reach, and is making its way to one, still cold.
  | traveling
  // It has been shaken loose, and is jostling for a new site.
  | molten
  // It's part of the solid, and moves only if its whole piece falls.
  | settled(Tilt)
  // It's floating up to the lid.
  | rising
  // It's stuck to the lid for good.
  | caught

pub data Atom { kind: Kind = :pure, at: Point, state: State }

// Settled atoms this close are neighbors, whether or not they line up.
pub const touching_distance: Int = spacing * 13 / 10

pub fn Atom.is_settled(self) -> Bool { @state is :settled(_) }

pub fn Atom.is_moving(self) -> Bool { @is_drop() or @state is :molten | :rising }

// Whether it's rain that has neither settled nor melted yet.
pub fn Atom.is_drop(self) -> Bool { @state is :falling | :traveling }

// Whether it has left for the lid, and is lost to the crystal.
pub fn Atom.has_departed(self) -> Bool { @state is :rising | :caught }

// The angle of the lattice that this atom is part of. Only a pure, settled atom is part of one.
pub fn Atom.lattice_tilt(self) -> Tilt? {
  if @kind == :pure and @state is :settled(tilt) { tilt } else { none }
}

// Whether it's part of a lattice that's turned away from the seed's.
pub fn Atom.is_crooked(self) -> Bool { @lattice_tilt() is some(tilt) and tilt != 0 }

// Whether it's part of the seed's lattice. An impurity is neither this nor crooked.
pub fn Atom.is_anchor(self) -> Bool { @lattice_tilt() == 0 }

pub fn Atom.touches(self, other: Atom) -> Bool {
  @is_settled() and other.is_settled() and @at.is_within(touching_distance, other.at)
}

// Two pure atoms bond when they're turned the same way and meet exactly face to face.
pub spec fn is_bond(a: Atom, b: Atom) -> Bool {
  a.kind == :pure and b.kind == :pure and a.state == b.state and is_on_a_face(a, b.at)
}

// Whether this place is where an atom of a lattice would have a bond.
pub spec fn is_on_a_face(atom: Atom, site: Point) -> Bool {
  atom.kind == :pure and atom.state is :settled(tilt) and any step in steps(tilt) {
    site.x == atom.at.x + step.x and site.y == atom.at.y + step.y
  }
}

pub fn are_bonded(a: Atom, b: Atom) -> Bool {
  claim result == is_bond(a, b)

  tilt = a.lattice_tilt() else return false
  b.lattice_tilt() == tilt and a.touches(b) and are_one_step_apart(a.at, b.at, tilt)
}

fn are_one_step_apart(a: Point, b: Point, tilt: Tilt) -> Bool {
  steps(tilt).any(step => a.plus(step) == b or b.plus(step) == a)
}

pub proof fn bonds_are_mutual(a: Atom, b: Atom) { claim is_bond(a, b) == is_bond(b, a) }

// No bond reaches across a gap, or joins an atom to itself.
pub proof fn bonds_are_one_spacing(a: Atom, b: Atom) {
  claim if is_bond(a, b) { is_one_spacing(b.at.x - a.at.x, b.at.y - a.at.y) }
}
