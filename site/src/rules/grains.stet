// Grains, and the score. A grain is all the atoms that can be reached from one by following bonds.
import ./atom { Atom, are_bonded }
import ./field { Field }

// Whether these are different atoms of a lattice, each bonded to one that's listed before it.
pub spec fn is_connected(atoms: [Atom], patch: [Size]) -> Bool {
  patch.all_distinct(id => id)
    and (every id in patch { id < atoms.size and atoms[id].lattice_tilt() is not none })
    and every later in 1..patch.size {
      any earlier in 0..later { are_bonded(atoms[patch[earlier]], atoms[patch[later]]) }
    }
}

// Whether no bond leads out of the patch.
spec fn is_whole(atoms: [Atom], patch: [Size]) -> Bool {
  every id in patch {
    id < atoms.size and every other, atom in atoms {
      if are_bonded(atoms[id], atom) { patch.has(other) }
    }
  }
}

// The atoms of the largest grain, whose number is the score. Of two that tie, it's the older.
pub fn largest_grain(field: Field) -> List<Size> {
  // The atoms that are counted really are joined up, and none is counted twice.
  claim is_connected(field.atoms, result)

  // There's no way to pick out more atoms that are joined up.
  claim every patch: List<Size> {
    if is_connected(field.atoms, patch) { patch.size <= result.size }
  }

  grains = all_grains(field)
  largest = grains.max_by(grain => grain.size) else List<Size>()
  prove every patch: List<Size> {
    if is_connected(field.atoms, patch) { patch.size <= largest.size }
  } by {
    if patch.size > 0 and grains.first_where(grain => grain.has(patch[0])) is some(grain) {
      fits_in_its_grain(field.atoms, patch, grain)
    }
  }

  largest
}

// Every grain, in the order of their oldest atoms.
pub fn all_grains(field: Field) -> List<List<Size>> {
  claim every grain in result {
    is_connected(field.atoms, grain) and is_whole(field.atoms, grain)
  }

  claim every id, atom in field.atoms {
    atom.lattice_tilt() is none or any grain in result { grain.has(id) }
  }

  var grains = List<List<Size>>(), is_placed = List.filled(field.atoms.size, false)
  for id, atom in field.atoms {
    invariant every other, placed in is_placed {
      if placed {
        any grain in grains { grain.has(other) }
      }
    }

    if is_placed[id] or atom.lattice_tilt() is none { continue }
    grain = grain_around(field, id)
    mark(edit is_placed, grain)
    grains.push(grain)
  }

  grains
}

fn mark(edit flags: List<Bool>, ids: [Size]) {
  claim flags.size == old flags.size
  claim every id, flag in flags { flag == ((old flags)[id] or ids.has(id)) }

  for id in ids { flags[id] = true }
}

// Spreads out from one atom along its bonds. The grain's own list is the queue.
fn grain_around(field: Field, start: Size) -> List<Size> {
  require start < field.atoms.size and field.atoms[start].lattice_tilt() is not none
  claim result.has(start) and is_connected(field.atoms, result) and is_whole(field.atoms, result)

  var grain: List<Size> = [start], is_reached = List.filled(field.atoms.size, false), next: Size = 0
  is_reached[start] = true
  while next < grain.size {
    invariant next <= grain.size and grain.has(start) and is_connected(field.atoms, grain)
    invariant is_reached.size == field.atoms.size
      and every id, reached in is_reached { reached == grain.has(id) }
    invariant every done in 0..next {
      every other, atom in field.atoms {
        if are_bonded(field.atoms[grain[done]], atom) { is_reached[other] }
      }
    }

    fresh = field.bonded_to(grain[next]).filter(other => not is_reached[other])
    mark(edit is_reached, fresh)
    grain.extend(fresh)
    next += 1
  }

  grain
}

// A connected patch can't leave the grain that it starts in, so it's no larger than that grain.
proof fn fits_in_its_grain(atoms: [Atom], patch: [Size], grain: [Size]) {
  require is_connected(atoms, patch) and is_whole(atoms, grain)
  require patch.size > 0 and grain.has(patch[0])
  claim patch.size <= grain.size

  stays_in_its_grain(atoms, patch, grain, patch.size)
  pigeonhole(patch, id => id, grain)
}

proof fn stays_in_its_grain(atoms: [Atom], patch: [Size], grain: [Size], count: Int) {
  require is_connected(atoms, patch) and is_whole(atoms, grain)
  require 1 <= count <= patch.size and grain.has(patch[0])
  claim every i in 0..count { grain.has(patch[i]) }

  if count > 1 { stays_in_its_grain(atoms, patch, grain, count - 1) }
}
