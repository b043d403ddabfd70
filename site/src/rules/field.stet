// All the atoms in the chamber, filed by where they are so that neighbors are quick to find. An
// atom's id is its position in the list, and never changes.
import ./atom { Atom, State, are_bonded, is_bond, touching_distance }
import ./counting { lists_each_once }
import ./geometry { Point, side, spacing }

// Two settled atoms are always further apart than this.
pub const clearance: Int = spacing * 4 / 5

const cell_size = 1500
const cells_across: Int = side / cell_size + 1

pub type Field { pub readonly atoms: List<Atom>, cells: List<List<Size>> }
  // No two atoms of the solid overlap.
  claim every i, a in @atoms {
    every j, b in @atoms { i == j or not overlap(a, b) }
  }
  // Each atom is filed once, under the cell that it's in.
  claim @cells.size == cells_across * cells_across
  claim every id, atom in @atoms { @cells[cell_of(atom.at)].has(id) }
  claim every number, cell in @cells {
    every id in cell { id < @atoms.size and cell_of(@atoms[id].at) == number }
  }
  claim every cell in @cells { cell.all_distinct(id => id) }

spec fn overlap(a: Atom, b: Atom) -> Bool {
  a.is_settled() and b.is_settled() and a.at.lies_within(clearance, b.at)
}

fn band_of(coordinate: Int) -> Int { (coordinate / cell_size).clamp(0, cells_across - 1) }

fn cell_of(point: Point) -> Int { band_of(point.y) * cells_across + band_of(point.x) }

pub fn Field.new() -> Field {
  claim result.atoms.is_empty()

  Field { atoms: [], cells: List.filled(cells_across * cells_across, List<Size>()) }
}

// The atoms within `reach` of a point: all of them, once each, and no others.
pub fn Field.near(self, point: Point, reach: Size) -> List<Size> {
  claim every id in result { id < @atoms.size and point.lies_within(reach, @atoms[id].at) }
  claim every id, atom in @atoms {
    if point.lies_within(reach, atom.at) { result.has(id) }
  }

  claim result.all_distinct(id => id)

  (left, right) = (band_of(point.x - reach), band_of(point.x + reach))
  prove every atom in @atoms {
    if point.lies_within(reach, atom.at) {
      point.x - reach <= atom.at.x <= point.x + reach
        and point.y - reach <= atom.at.y <= point.y + reach
    }
  }

  var found = List<Size>()
  for row in band_of(point.y - reach)..band_of(point.y + reach) + 1 {
    invariant lists_all_before(@atoms, point, reach, found, row * cells_across)

    for column in left..right + 1 {
      invariant lists_all_before(@atoms, point, reach, found, row * cells_across + column)

      cell = @cells[row * cells_across + column]
      for at, id in cell {
        invariant found.all_distinct(other => other)
        invariant every other in found {
          other < @atoms.size
            and point.lies_within(reach, @atoms[other].at)
            and (cell_of(@atoms[other].at) < row * cells_across + column or cell[..at].has(other))
        }

        invariant every other, atom in @atoms {
          if point.lies_within(reach, atom.at)
              and (cell_of(atom.at) < row * cells_across + column or cell[..at].has(other)) {
            found.has(other)
          }
        }

        if point.is_within(reach, @atoms[id].at) { found.push(id) }
      }
    }
  }

  found
}

// Whether `found` has exactly the atoms within reach that are in the cells before this one.
spec fn lists_all_before(
  atoms: [Atom],
  point: Point,
  reach: Int,
  found: [Size],
  cell: Int,
) -> Bool {
  found.all_distinct(id => id)
    and (every id in found {
      id < atoms.size and point.lies_within(reach, atoms[id].at) and cell_of(atoms[id].at) < cell
    })
    and every id, atom in atoms {
      if point.lies_within(reach, atom.at) and cell_of(atom.at) < cell { found.has(id) }
    }
}

// The atoms that this one is bonded to: all of them, once each, and no others.
pub fn Field.bonded_to(self, id: Size) -> List<Size> {
  require id < @atoms.size
  claim every other in result { other < @atoms.size and is_bond(@atoms[id], @atoms[other]) }

  claim every other, atom in @atoms {
    if is_bond(@atoms[id], atom) { result.has(other) }
  }

  claim result.all_distinct(other => other)

  atom = @atoms[id]
  @near(atom.at, touching_distance).filter(other => are_bonded(atom, @atoms[other]))
}

// The settled atoms that an atom at this site would touch.
pub fn Field.neighbors_of(self, site: Point) -> List<Size> {
  claim result.size == @atoms.count(atom => is_solid_within(1300, site, atom))
  claim every id in result { id < @atoms.size and is_solid_within(1300, site, @atoms[id]) }
  claim every id, atom in @atoms {
    if is_solid_within(1300, site, atom) { result.has(id) }
  }

  found = @near(site, touching_distance).filter(id => @atoms[id].is_settled())
  proof lists_each_once(@atoms, found, atom => is_solid_within(1300, site, atom))
  found
}

pub spec fn is_solid_within(reach: Size, site: Point, atom: Atom) -> Bool {
  atom.is_settled() and site.lies_within(reach, atom.at)
}

// Whether an atom could settle here without overlapping the solid.
pub fn Field.has_room(self, point: Point) -> Bool {
  claim result == every atom in @atoms {
    not (atom.is_settled() and point.lies_within(clearance, atom.at))
  }

  @near(point, clearance).all(id => not @atoms[id].is_settled())
}

pub fn Field.add(edit self, atom: Atom) {
  require not atom.is_settled() or @has_room(atom.at)
  claim @atoms == old @atoms + [atom]

  @cells[cell_of(atom.at)].push(@atoms.size)
  @atoms.push(atom)
}

// Moves an atom or changes its state. Nothing changes its kind.
pub fn Field.put(edit self, id: Size, at: Point, state: State) {
  require id < @atoms.size
  proved require state is not :settled(_) or @has_room(at)

  // The melt never sinks into the solid.
  proved require @atoms[id].state != :molten or at.y >= @atoms[id].at.y or @has_room(at)
  claim @atoms == (old @atoms).with_item_at(id, Atom { kind: (old @atoms)[id].kind, at, state })

  (from, to) = (cell_of(@atoms[id].at), cell_of(at))
  if from != to {
    @cells[from].retain(other => other != id)
    @cells[to].push(id)
  }

  @atoms[id].at = at
  @atoms[id].state = state
}

// Moves these atoms straight down, all at once, since one may be going where another is now.
pub fn Field.lower(edit self, ids: [Size], distance: Size) {
  // None of them comes down on a settled atom that's staying put.
  proved require every id in ids {
    id < @atoms.size and every other, atom in @atoms {
      ids.has(other) or not atom.is_settled() or is_clear_below(@atoms[id].at, distance, atom.at)
    }
  }

  claim @atoms.size == old @atoms.size
  claim every id, atom in old @atoms {
    is_lowered(atom, if ids.has(id) { distance } else { 0 }, @atoms[id])
  }

  var lowered = Field()
  for id, atom in @atoms {
    invariant lowered.atoms.size == id

    y = if ids.has(id) { atom.at.y - distance } else { atom.at.y }
    lowered.add(Atom { ..atom, at: Point { ..atom.at, y } })
  }

  self = lowered
}

pub spec fn is_lowered(before: Atom, distance: Int, after: Atom) -> Bool {
  after.kind == before.kind
    and after.state == before.state
    and after.at.x == before.at.x
    and after.at.y == before.at.y - distance
}

// Whether an atom that came down this far would still be clear of the other.
pub spec fn is_clear_below(from: Point, distance: Int, other: Point) -> Bool {
  (across, up) = (from.x - other.x, from.y - distance - other.y)
  across * across + up * up > clearance * clearance
}
