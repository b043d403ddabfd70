// Grains, and the score. A grain is all the atoms that can be reached from one by following bonds.
import ./atom { Atom, is_bond }
import ./field { Field }

// Whether these are different atoms of a lattice, each bonded to one that's listed before it.
pub spec fn is_connected(atoms: [Atom], patch: [Size]) -> Bool {
  patch.all_distinct(id => id)
    and (every id in patch { id < atoms.size and atoms[id].lattice_tilt() is not none })
    and every later in 1..patch.size {
      any earlier in 0..later { is_bond(atoms[patch[earlier]], atoms[patch[later]]) }
    }
}

// Whether no bond leads out of the patch.
pub spec fn is_whole(atoms: [Atom], patch: [Size]) -> Bool {
  every id in patch {
    id < atoms.size and every other, atom in atoms {
      if is_bond(atoms[id], atom) { patch.has(other) }
    }
  }
}

// The number of these grains that list an atom.
pub spec fn times_listed(grains: [List<Size>], id: Size) -> Int {
  grains.count(grain => grain.has(id))
}

// The atoms of the largest grain, whose number is the score. Of two that tie, it's the older.
pub fn largest_grain(field: Field) -> List<Size> {
  // The atoms that are counted really are joined up, and none is counted twice.
  claim is_connected(field.atoms, result)

  // There's no way to pick out more atoms that are joined up.
  claim every patch: List<Size> {
    if is_connected(field.atoms, patch) { patch.size <= result.size }
  }

  claim if all_grains(field).is_empty() { result.is_empty() } else { all_grains(field).has(result) }

  grains = all_grains(field)
  largest = grains.max_by(grain => grain.size) else List<Size>()
  prove every patch: List<Size> {
    if is_connected(field.atoms, patch) { patch.size <= largest.size }
  } by {
    if patch.size > 0 and grains.first_where(grain => grain.has(patch[0])) is some(grain) {
      fits_in_its_grain(field.atoms, patch, grain)
    }
  }

  largest
}

// Every grain but the one that scores, largest first.
pub fn other_grains(field: Field, largest: [Size]) -> List<List<Size>> {
  proved require largest == largest_grain(field)
  claim every grain in result {
    grain.size > 0 and is_connected(field.atoms, grain) and is_whole(field.atoms, grain)
  }

  claim every id, atom in field.atoms {
    Int(largest.has(id)) + times_listed(result, id)
      == if atom.lattice_tilt() is none { 0 } else { 1 }
  }

  claim largest.size + result.sum(grain => grain.size)
    == field.atoms.count(atom => atom.lattice_tilt() is not none)
  claim every rank in 1..result.size { result[rank - 1].size >= result[rank].size }

  var grains = all_grains(field)
  if grains.find_where(grain => grain == largest) is some(at) { grains.remove(at) }

  grains.sorted_by(grain => -grain.size)
}

// Every grain, in the order of their oldest atoms.
pub fn all_grains(field: Field) -> List<List<Size>> {
  claim every grain in result {
    grain.size > 0 and is_connected(field.atoms, grain) and is_whole(field.atoms, grain)
  }

  // Each atom of a lattice is in exactly one, so their sizes count it once.
  claim every id, atom in field.atoms {
    times_listed(result, id) == if atom.lattice_tilt() is none { 0 } else { 1 }
  }

  claim result.sum(grain => grain.size)
    == field.atoms.count(atom => atom.lattice_tilt() is not none)

  var grains = List<List<Size>>(), is_placed = List.filled(field.atoms.size, false)
  for id, atom in field.atoms {
    // The atoms that are marked as placed are those that some one grain lists.
    invariant every other, placed in is_placed {
      times_listed(grains, other) == if placed { 1 } else { 0 }
    }

    invariant grains.sum(grain => grain.size) == is_placed.count(placed => placed)
    invariant every grain in grains {
      is_connected(field.atoms, grain) and is_whole(field.atoms, grain)
    }

    if is_placed[id] or atom.lattice_tilt() is none { continue }
    grain = grain_around(field, id)
    prove every earlier in grains {
      every member in grain { not earlier.has(member) }
    } by {
      stays_out_of_other_grains(field.atoms, grain, earlier, grain.size)
    }

    mark(edit is_placed, grain)
    grains.push(grain)
  }

  grains
}

fn mark(edit flags: List<Bool>, ids: [Size]) {
  claim flags.size == old flags.size
  claim every id, flag in flags { flag == ((old flags)[id] or ids.has(id)) }

  claim if ids.all_distinct(id => id)
      and (every id in ids { id < flags.size and not (old flags)[id] }) {
    flags.count(flag => flag) == (old flags).count(flag => flag) + ids.size
  }

  for id in ids { flags[id] = true }
}

// Spreads out from one atom along its bonds. The grain's own list is the queue.
fn grain_around(field: Field, start: Size) -> List<Size> {
  require start < field.atoms.size and field.atoms[start].lattice_tilt() is not none
  claim result.first() == start
    and is_connected(field.atoms, result)
    and is_whole(field.atoms, result)

  var grain: List<Size> = [start], is_reached = List.filled(field.atoms.size, false), next: Size = 0
  is_reached[start] = true
  while next < grain.size {
    invariant next <= grain.size and grain.first() == start and is_connected(field.atoms, grain)
    invariant is_reached.size == field.atoms.size
      and every id, reached in is_reached { reached == grain.has(id) }
    invariant every done in 0..next {
      every other, atom in field.atoms {
        if is_bond(field.atoms[grain[done]], atom) { is_reached[other] }
      }
    }

    fresh = field.bonded_to(grain[next]).filter(other => not is_reached[other])
    mark(edit is_reached, fresh)
    grain.extend(fresh)
    next += 1
  }

  grain
}

// A connected patch can't leave the grain that it starts in, so it's no larger than that grain.
proof fn fits_in_its_grain(atoms: [Atom], patch: [Size], grain: [Size]) {
  require is_connected(atoms, patch) and is_whole(atoms, grain)
  require patch.size > 0 and grain.has(patch[0])
  claim patch.size <= grain.size

  stays_in_its_grain(atoms, patch, grain, patch.size)
  pigeonhole(patch, id => id, grain)
}

proof fn stays_in_its_grain(atoms: [Atom], patch: [Size], grain: [Size], count: Int) {
  require is_connected(atoms, patch) and is_whole(atoms, grain)
  require 1 <= count <= patch.size and grain.has(patch[0])
  claim every i in 0..count { grain.has(patch[i]) }

  if count > 1 { stays_in_its_grain(atoms, patch, grain, count - 1) }
}

// Bonds are mutual, so a connected patch can't enter a grain that it doesn't start in.
proof fn stays_out_of_other_grains(atoms: [Atom], patch: [Size], grain: [Size], count: Int) {
  require is_connected(atoms, patch) and is_whole(atoms, grain)
  require 1 <= count <= patch.size and not grain.has(patch[0])
  claim every i in 0..count { not grain.has(patch[i]) }

  if count > 1 { stays_out_of_other_grains(atoms, patch, grain, count - 1) }
}
